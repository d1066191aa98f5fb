// Keeps the storm cells that the control program has reported, and when each was last scanned.

import ./sky { Arc, Elevation }

// The control program's own number for a cell.
pub type CellId = u64

pub data Cell {
  id: CellId,
  azimuths: Arc,
  top: Elevation,
  // In percent per minute. It's negative for a cell that's decaying.
  growth: Int,
}

pub data Track { cell: Cell, last_scan: Moment }

pub type Tracks = Map<CellId, Track>

pub spec fn keeps_others(before: Tracks, after: Tracks, changed: [CellId]) -> Bool {
  every id: CellId { changed.has(id) or after.get(id) == before.get(id) }
}
