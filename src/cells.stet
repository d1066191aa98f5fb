// Keeps the storm cells that the control program has reported, and when each was last scanned.

import ./following { Following }
import ./sky { Arc, Elevation, Zone, is_partly_open, open_arcs }

// The control program's own number for a cell.
pub type CellId = u64

pub data Cell {
  id: CellId,
  azimuths: Arc,
  top: Elevation,
  // In percent per minute. It's negative for a cell that's decaying.
  growth: Int,
}

// Whether any of the cell can be swept. A tilt that passes over its top doesn't count, unless
// there's none lower.
pub spec fn is_in_view(cell: Cell, tilts: [Elevation], zones: [Zone]) -> Bool {
  any tilt in tilts {
    (tilt <= cell.top or tilt <= tilts[0]) and is_partly_open(cell.azimuths, tilt, zones)
  }
}

// Computes the spec function of the same name.
pub fn Cell.is_in_view(self, tilts: [Elevation], zones: [Zone]) -> Bool {
  claim result == is_in_view(self, tilts, zones)

  tilts.any(
    tilt => tilt <= max(@top, tilts[0]) and not open_arcs(@azimuths, tilt, zones).is_empty()
  )
}

pub data Track {
  cell: Cell,
  last_scan: Moment,
  following: Following? = none,
  // Whether the latest scan took in the cell when it began. It's settled then, since a cell that
  // outgrew every scan of it would otherwise never count as scanned, and would hog the radar.
  // To count, it also has to touch the sector when the scan ends. Giving up a sweep clears this.
  is_target: Bool = false,
  // What the cell was when the latest scan began: itself, or the cells that it has since come from
  // by splits and mergers. For one that appeared after that, it's what was first reported.
  origins: ProofOnly<List<Cell>> = proof_only([]),
}

// Returns whether the latest scan, whose sector has these azimuths, counts for the cell if it ends
// now.
pub fn Track.is_counted_in(self, azimuths: Arc) -> Bool {
  @is_target and azimuths.overlaps(@cell.azimuths)
}

pub type Tracks = Map<CellId, Track>

// Notes that a scan is beginning which will count for no cell.
pub fn mark_no_targets(edit tracks: Tracks) {
  claim keeps_cells(old tracks, tracks) and keeps_scan_times(old tracks, tracks)
  claim keeps_following(old tracks, tracks)
  claim every _, track in tracks { not track.is_target and track.origins == [track.cell] }

  for _, edit track in tracks {
    track.is_target = false
    track.origins = proof_only([track.cell])
  }
}

pub spec fn keeps_others(before: Tracks, after: Tracks, changed: [CellId]) -> Bool {
  every id: CellId { changed.has(id) or identical(after.get(id), before.get(id)) }
}

pub spec fn keeps_cells(before: Tracks, after: Tracks) -> Bool {
  every id: CellId { after.get(id)?.cell == before.get(id)?.cell }
}

pub spec fn keeps_scan_times(before: Tracks, after: Tracks) -> Bool {
  every id: CellId { after.get(id)?.last_scan == before.get(id)?.last_scan }
}

pub spec fn keeps_following(before: Tracks, after: Tracks) -> Bool {
  every id: CellId { after.get(id)?.following == before.get(id)?.following }
}

pub spec fn only_following_differs(before: Tracks, after: Tracks) -> Bool {
  keeps_cells(before, after) and keeps_scan_times(before, after) and every id: CellId {
    after.get(id)?.is_target == before.get(id)?.is_target
      and after.get(id)?.origins == before.get(id)?.origins
  }
}
