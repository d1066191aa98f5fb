// Combines neighboring cells into sectors.

import ./antenna { Sweep }
import ./cells { Cell, Tracks, is_in_view, keeps_cells, keeps_following, keeps_scan_times }
import ./scans { Pattern, sweeps_across }
import ./sky { Arc, Elevation, Width, Zone, clockwise_angle, full_turn, straight_up }

pub data SectorRules {
  pattern: Pattern,
  // Swept on each side of a sector's cells, since they move and grow during the scan.
  margin: Width,
  // Cells are neighbors if no more azimuth than this lies between them.
  neighbor_gap: Width,
  // Cells aren't combined into anything wider, before the margins. A wider cell only shares its
  // scan with those inside it.
  widest: Width,
}

pub data Sector { azimuths: Arc, top: Elevation }

pub const whole_sky = Sector { azimuths: Arc { start: 0, width: full_turn }, top: straight_up }

pub fn Sector.widened(self, margin: Width) -> Sector {
  Sector { azimuths: @azimuths.widened(margin), top: @top }
}

// The sector that has just this cell in it.
pub spec fn lone_sector(cell: Cell, margin: Width) -> Sector {
  start = (cell.azimuths.start - margin).floor_mod(full_turn)
  Sector {
    azimuths: Arc { start, width: min(cell.azimuths.width + 2 * margin, full_turn) },
    top: cell.top,
  }
}

spec fn encloses(sector: Sector, cell: Cell) -> Bool {
  sector.azimuths.contains(cell.azimuths) and sector.top >= cell.top
}

// A possible sector, and the total weight of the cells that it holds between its margins.
pub data Candidate { sector: Sector, weight: F64 }

// A cell that may join a sector. Its two edges are measured clockwise from where the sector's first
// cell begins, and its height is how many tilts it needs.
data Companion { offset: Width, reach: Width, top: Elevation, height: Size, weight: F64 }

// Returns the sectors that begin with `cells[first]`. That cell comes alone, and then each height
// in turn has its sectors, from the narrowest to the widest. Each cell has a weight, which is what
// the caller's search gains by holding it.
pub fn sectors_from(
  cells: [Cell],
  weights: [F64],
  first: Size,
  rules: SectorRules,
) -> List<Candidate> {
  require first < cells.size, weights.size == cells.size
  claim result.size >= 1 and result[0].sector == lone_sector(cells[first], rules.margin)
  claim every candidate in result { encloses(candidate.sector, cells[first]) }

  // Neighbors take no margin from the first cell, and don't widen it beyond the limit.
  claim every candidate in result {
    azimuths = candidate.sector.azimuths
    least = result[0].sector.azimuths
    azimuths.start == least.start
      and least.width <= azimuths.width <= max(least.width, rules.widest + 2 * rules.margin)
  }

  leader = cells[first]
  leader_height = rules.height_of(leader)
  companions = companions_of(cells, weights, first, rules)
  alone = Sector { azimuths: leader.azimuths.widened(rules.margin), top: leader.top }

  var candidates: List<Candidate> = [Candidate { sector: alone, weight: weights[first] }]
  for ceiling in leader_height..=rules.pattern.tilts.size {
    var width: Width = leader.azimuths.width, top: Elevation = leader.top
    var height = leader_height, weight = weights[first]
    for companion in companions {
      invariant leader.azimuths.width <= width <= max(leader.azimuths.width, rules.widest)
      invariant top >= leader.top

      if companion.height > ceiling { continue }
      (top, height) = (max(top, companion.top), max(height, companion.height))
      weight += companion.weight

      // A cell beyond a gap is inside the next sector, if a wider cell bridges that gap.
      if companion.offset > width + rules.neighbor_gap { continue }
      width = max(width, companion.reach)
      if height == ceiling {
        azimuths = Arc { ..leader.azimuths, width }.widened(rules.margin)
        candidates.push(Candidate { sector: Sector { azimuths, top }, weight })
      }
    }
  }

  candidates
}

// Returns the azimuths of the widest of the sectors that begin with one cell.
pub fn widest_of(candidates: [Candidate]) -> Arc {
  require not candidates.is_empty()

  var widest = candidates[0].sector.azimuths
  for candidate in candidates {
    widest.width = max(widest.width, candidate.sector.azimuths.width)
  }

  widest
}

// Returns the cells that the width limit lets `cells[first]` share a sector with, in order of their
// reach. One that a scan of that cell takes in anyway needs no more room.
fn companions_of(
  cells: [Cell],
  weights: [F64],
  first: Size,
  rules: SectorRules,
) -> List<Companion> {
  require first < cells.size, weights.size == cells.size
  claim every companion in result {
    companion.reach <= max(cells[first].azimuths.width, rules.widest)
  }

  leader = cells[first]
  leader_height = rules.height_of(leader)
  var companions = List<Companion>()
  for index, cell in cells {
    offset = clockwise_angle(leader.azimuths.start, cell.azimuths.start)
    reach = min(offset + cell.azimuths.width, full_turn)
    height = rules.height_of(cell)
    is_inside = reach <= leader.azimuths.width and height <= leader_height
    has_room = max(reach, leader.azimuths.width) <= rules.widest
    if index != first and (is_inside or has_room) {
      companions.push(Companion { offset, reach, top: cell.top, height, weight: weights[index] })
    }
  }

  companions.sort_by_int(companion => companion.reach)
  companions
}

fn SectorRules.height_of(self, cell: Cell) -> Size { tilts_up_to(@pattern.tilts, cell.top).size }

// A scan has to go on to `tilts[index]` if none of the tilts before it has reached `top`.
pub spec fn is_needed(tilts: [Elevation], index: Int, top: Int) -> Bool {
  every earlier, tilt in tilts { earlier >= index or tilt < top }
}

// Returns the tilts up to the first that's at or above `top`, or all of them if none is.
pub fn tilts_up_to(tilts: [Elevation], top: Elevation) -> [Elevation] {
  claim result.is_prefix_of(tilts)
  claim every index in 0..tilts.size { (index < result.size) == is_needed(tilts, index, top) }

  highest = tilts.find_where(tilt => tilt >= top) else return tilts
  tilts[..highest + 1]
}

// Whether a scan of the sector takes in the cell's whole width and height, apart from what's
// forbidden.
pub spec fn holds(sector: Sector, cell: Cell, tilts: [Elevation]) -> Bool {
  sector.azimuths.contains(cell.azimuths) and every index in 0..tilts.size {
    if is_needed(tilts, index, cell.top) { is_needed(tilts, index, sector.top) }
  }
}

// Computes the spec function of the same name.
pub fn Sector.holds(self, cell: Cell, tilts: [Elevation]) -> Bool {
  claim result == holds(self, cell, tilts)

  @azimuths.contains(cell.azimuths)
    and tilts_up_to(tilts, cell.top).size <= tilts_up_to(tilts, @top).size
}

pub spec fn counts_for(sector: Sector, cell: Cell, tilts: [Elevation], zones: [Zone]) -> Bool {
  holds(sector, cell, tilts) and is_in_view(cell, tilts, zones)
}

// Whether the beam passes over every allowed azimuth of the arc, at each tilt up to the first that
// reaches `top`.
pub spec fn is_swept(
  arc: Arc,
  top: Int,
  sweeps: [Sweep],
  tilts: [Elevation],
  zones: [Zone],
) -> Bool {
  every index, tilt in tilts {
    if is_needed(tilts, index, top) { sweeps_across(sweeps, arc, tilt, zones) }
  }
}

pub spec fn are_marked_for(
  sector: Sector,
  tracks: Tracks,
  tilts: [Elevation],
  zones: [Zone],
) -> Bool {
  every _, track in tracks {
    track.is_target == counts_for(sector, track.cell, tilts, zones)
  }
}

// Whether all that a cell has come from was in view, and is swept.
pub spec fn is_scanned_by(
  sweeps: [Sweep],
  origins: [Cell],
  tilts: [Elevation],
  zones: [Zone],
) -> Bool {
  not origins.is_empty() and every cell in origins {
    is_in_view(cell, tilts, zones) and is_swept(cell.azimuths, cell.top, sweeps, tilts, zones)
  }
}

// Notes which cells will count as scanned if a scan of the sector, which is beginning, is finished.
pub fn Sector.mark_targets(self, edit tracks: Tracks, tilts: [Elevation], zones: [Zone]) {
  claim keeps_cells(old tracks, tracks) and keeps_scan_times(old tracks, tracks)
  claim keeps_following(old tracks, tracks)
  claim are_marked_for(self, tracks, tilts, zones)
  claim every _, track in tracks { track.origins == [track.cell] }

  for _, edit track in tracks {
    track.is_target = @holds(track.cell, tilts) and track.cell.is_in_view(tilts, zones)
    track.origins = proof_only([track.cell])
  }
}
