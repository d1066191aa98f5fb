// Combines neighboring cells into sectors.

import ./antenna { Sweep }
import ./cells { Cell, Tracks, keeps_cells, keeps_scan_times }
import ./scans { Pattern, sweeps_across }
import ./sky {
  Arc, Elevation, Width, Zone, clockwise_angle, full_turn, is_partly_open, lies_within, open_arcs,
}

pub data SectorRules {
  pattern: Pattern,
  // Swept on each side of a sector's cells, since they move and grow during the scan.
  margin: Width,
  // Cells are neighbors if no more azimuth than this lies between them.
  neighbor_gap: Width,
  // Cells aren't combined into anything wider, before the margins. A wider cell is scanned alone.
  widest: Width,
}

pub data Sector { azimuths: Arc, top: Elevation }

pub const whole_sky = Sector { azimuths: Arc { start: 0, width: full_turn }, top: 9_000 }

// The sector that has just this cell in it.
pub spec fn lone_sector(cell: Cell, margin: Width) -> Sector {
  start = (cell.azimuths.start - margin).floor_mod(full_turn)
  Sector {
    azimuths: Arc { start, width: min(cell.azimuths.width + 2 * margin, full_turn) },
    top: cell.top,
  }
}

spec fn encloses(sector: Sector, cell: Cell) -> Bool {
  sector.azimuths.contains(cell.azimuths) and sector.top >= cell.top
}

// Returns the sector of `cells[first]` alone, then of that cell and its next neighbor clockwise,
// and so on until a gap or the width limit. The cells have to be in order of their starting
// azimuths.
pub fn sectors_from(cells: [Cell], first: Size, rules: SectorRules) -> List<Sector> {
  require first < cells.size
  claim 1 <= result.size <= cells.size
  claim result[0] == lone_sector(cells[first], rules.margin)
  claim every sector in result { encloses(sector, cells[first]) }

  start = cells[first].azimuths.start
  var width: Width = cells[first].azimuths.width, top: Elevation = cells[first].top
  var sectors: List<Sector> = [Sector { azimuths: Arc { start, width }.widened(rules.margin), top }]
  for step in 1..cells.size {
    invariant width >= cells[first].azimuths.width and top >= cells[first].top

    cell = cells[(first + step) % cells.size]
    offset = clockwise_angle(start, cell.azimuths.start)
    reach = max(width, offset + cell.azimuths.width)
    if offset > width + rules.neighbor_gap or reach > rules.widest { break }

    width = reach
    top = max(top, cell.top)
    sectors.push(Sector { azimuths: Arc { start, width }.widened(rules.margin), top })
  }

  sectors
}

// A scan has to go on to `tilts[index]` if none of the tilts before it has reached `top`.
pub spec fn is_needed(tilts: [Elevation], index: Int, top: Int) -> Bool {
  every earlier, tilt in tilts { earlier >= index or tilt < top }
}

// Returns the tilts up to the first that's at or above `top`, or all of them if none is.
pub fn tilts_up_to(tilts: [Elevation], top: Elevation) -> [Elevation] {
  claim result.is_prefix_of(tilts)
  claim every index in 0..tilts.size { (index < result.size) == is_needed(tilts, index, top) }

  highest = tilts.find_where(tilt => tilt >= top) else return tilts
  tilts[..highest + 1]
}

spec fn holds(sector: Sector, cell: Cell, tilts: [Elevation]) -> Bool {
  sector.azimuths.contains(cell.azimuths) and every index in 0..tilts.size {
    if is_needed(tilts, index, cell.top) { is_needed(tilts, index, sector.top) }
  }
}

// Returns whether a scan of the sector takes in the cell's whole width and height, apart from
// what's forbidden.
pub fn Sector.takes_in(self, cell: Cell, tilts: [Elevation]) -> Bool {
  claim result == holds(self, cell, tilts)

  @azimuths.contains(cell.azimuths)
    and tilts_up_to(tilts, cell.top).size <= tilts_up_to(tilts, @top).size
}

// Whether any of the cell can be swept. A tilt that passes over its top doesn't count, unless
// there's none lower.
pub spec fn is_in_view(cell: Cell, tilts: [Elevation], zones: [Zone]) -> Bool {
  any tilt in tilts {
    (tilt <= cell.top or tilt <= tilts[0]) and is_partly_open(cell.azimuths, tilt, zones)
  }
}

pub fn is_visible(cell: Cell, tilts: [Elevation], zones: [Zone]) -> Bool {
  claim result == is_in_view(cell, tilts, zones)

  tilts.any(
    tilt => tilt <= max(cell.top, tilts[0]) and not open_arcs(cell.azimuths, tilt, zones).is_empty()
  )
}

pub spec fn counts_for(sector: Sector, cell: Cell, tilts: [Elevation], zones: [Zone]) -> Bool {
  holds(sector, cell, tilts) and is_in_view(cell, tilts, zones)
}

// Whether the beam passes over every allowed azimuth of the arc, at each tilt up to the first that
// reaches `top`.
pub spec fn is_swept(
  arc: Arc,
  top: Int,
  sweeps: [Sweep],
  tilts: [Elevation],
  zones: [Zone],
) -> Bool {
  every index, tilt in tilts {
    if is_needed(tilts, index, top) { sweeps_across(sweeps, arc, tilt, zones) }
  }
}

pub spec fn are_marked_for(
  sector: Sector,
  tracks: Tracks,
  tilts: [Elevation],
  zones: [Zone],
) -> Bool {
  every _, track in tracks {
    track.is_target == counts_for(sector, track.cell, tilts, zones)
  }
}

// Whether all that a cell has come from was in view, and is swept.
pub spec fn is_scanned_by(
  sweeps: [Sweep],
  origins: [Cell],
  tilts: [Elevation],
  zones: [Zone],
) -> Bool {
  not origins.is_empty() and every cell in origins {
    is_in_view(cell, tilts, zones) and is_swept(cell.azimuths, cell.top, sweeps, tilts, zones)
  }
}

// Notes which cells will count as scanned if a scan of the sector, which is beginning, is finished.
pub fn Sector.mark_targets(self, edit tracks: Tracks, tilts: [Elevation], zones: [Zone]) {
  claim keeps_cells(old tracks, tracks) and keeps_scan_times(old tracks, tracks)
  claim are_marked_for(self, tracks, tilts, zones)
  claim every _, track in tracks { track.origins == [track.cell] }

  for _, edit track in tracks {
    track.is_target = @takes_in(track.cell, tilts) and is_visible(track.cell, tilts, zones)
    track.origins = proof_only([track.cell])
  }
}
