// Picks the scan for followed cells that are due, which comes before any ordinary sector scan.

import ./cells { Cell, Track, Tracks, is_in_view, only_following_differs }
import ./following { Following }
import ./planning { Opening, SectorScan, can_be_ordered, plan_sector, takes_too_long }
import ./sectors { Sector, SectorRules, counts_for, holds, sectors_from, widest_of }
import ./settings { Settings }
import ./sieve { Sieve }

// `core` is the part of the scan's sector that's between the margins. The visit holds the cells
// that are inside that.
pub data Visit { scan: SectorScan, core: Sector }

pub spec fn is_due_in_view(track: Track, now: Moment, settings: Settings) -> Bool {
  track.following is some(following)
    and following.due <= now
    and is_in_view(track.cell, settings.sectors.pattern.tilts, settings.forbidden)
}

pub spec fn can_be_visited(track: Track, opening: Opening, settings: Settings) -> Bool {
  is_due_in_view(track, opening.now, settings)
    and not takes_too_long(track.cell, opening, settings, none)
}

// Whether the cell can be visited, and no other that can has an earlier due time, or the same one
// and a lower id.
pub spec fn is_next(track: Track, tracks: Tracks, opening: Opening, settings: Settings) -> Bool {
  mine = track.following else return false
  can_be_visited(track, opening, settings) and every _, other in tracks {
    if can_be_visited(other, opening, settings) and other.following is some(theirs) {
      mine.due < theirs.due or (mine.due == theirs.due and track.cell.id <= other.cell.id)
    }
  }
}

data DueCell { cell: Cell, due: Moment }

// Returns the cell with its due time, if that has come and the cell is in view.
fn due_cell(track: Track, now: Moment, settings: Settings) -> DueCell? {
  claim (result is not none) == is_due_in_view(track, now, settings)

  due = try track.following?.due
  if due > now { return none }
  if not track.cell.is_in_view(settings.sectors.pattern.tilts, settings.forbidden) { return none }
  DueCell { cell: track.cell, due }
}

// Returns a visit to the cell that has been due the longest, among those whose scan alone fits.
pub fn best_visit(tracks: Tracks, opening: Opening, settings: Settings) -> Visit? {
  spec tilts = settings.sectors.pattern.tilts

  claim if result is none {
    every _, track in tracks { not can_be_visited(track, opening, settings) }
  }

  claim if result is some(visit) { can_be_ordered(visit.scan, opening, settings) }
  claim if result is some(Visit { scan, core }) {
    scan.sector == core.widened(settings.sectors.margin) and any _, track in tracks {
      is_next(track, tracks, opening, settings)
        and holds(core, track.cell, tilts)
        and counts_for(scan.sector, track.cell, tilts, settings.forbidden)
    }
  }

  due_cells = tracks.filter_map((_, track) => due_cell(track, opening.now, settings))
  fitting = due_cells.filter(one => fits_alone(one.cell, opening, settings))
  next = try fitting.min_by(one => (one.due, one.cell.id))

  // `next` comes from one of the tracks, and was compared with each that can be visited.
  prove any _, track in tracks {
    track.cell == next.cell and is_next(track, tracks, opening, settings)
  } by {
    prove any _, track in tracks { due_cell(track, opening.now, settings) == next }
    prove every _, track in tracks {
      if can_be_visited(track, opening, settings) {
        due_cell(track, opening.now, settings) is some(one) and fitting.has(one)
      }
    }
  }

  cells = due_cells.map(one => one.cell).sorted_by(cell => (cell.azimuths.start, cell.id))
  visit_to(next.cell, cells, opening, settings)
}

fn fits_alone(cell: Cell, opening: Opening, settings: Settings) -> Bool {
  claim result == not takes_too_long(cell, opening, settings, none)

  opening.fits(lone_visit(cell, opening, settings).scan.sweeps, settings.antenna)
}

// Returns a visit whose sector has just this cell in it, whether or not that fits.
fn lone_visit(cell: Cell, opening: Opening, settings: Settings) -> Visit {
  core = Sector { azimuths: cell.azimuths, top: cell.top }
  sector = core.widened(settings.sectors.margin)
  sweeps = plan_sector(sector, settings, opening.from.azimuth)
  Visit { scan: SectorScan { sector, sweeps }, core }
}

// Of the sectors of `cells` that fit and hold `cell`, takes the one that holds the most of them,
// and then the quickest. Ties go to the one whose first cell comes first.
fn visit_to(cell: Cell, cells: [Cell], opening: Opening, settings: Settings) -> Visit {
  proved require not takes_too_long(cell, opening, settings, none)
  claim can_be_ordered(result.scan, opening, settings)
  claim result.scan.sector == result.core.widened(settings.sectors.margin)
  claim holds(result.core, cell, settings.sectors.pattern.tilts)
  claim holds(result.scan.sector, cell, settings.sectors.pattern.tilts)

  // With no margins, and a weight of 1 for each cell, a candidate is a core and a count of cells.
  rules = SectorRules { ..settings.sectors, margin: 0 }
  ones = List.filled(cells.size, 1.0)

  // The cell's own scan starts with a count of 0, so that it only wins a tie in its proper turn.
  var best = lone_visit(cell, opening, settings), best_count = 0.0, best_time = 0s
  for first in 0..cells.size {
    candidates = sectors_from(cells, ones, first, rules)
    var sieve = Sieve(widest_of(candidates).widened(settings.sectors.margin))
    for candidate in candidates {
      (core, count) = (candidate.sector, candidate.weight)
      if count < best_count or not core.holds(cell, rules.pattern.tilts) { continue }

      sector = core.widened(settings.sectors.margin)
      better = sieve.plan_if(sector, opening, settings, must_plan: false, time => {
        count > best_count or time < best_time
      })

      (scan, time) = better else continue
      (best, best_count, best_time) = (Visit { scan, core }, count, time)
    }
  }

  best
}

// Whether each due cell in view that's inside `core` is next due one interval from now, and every
// other cell is as it was.
pub spec fn are_rescheduled(
  core: Sector,
  before: Tracks,
  after: Tracks,
  now: Moment,
  settings: Settings,
) -> Bool {
  every id, track in before {
    is_visited = is_due_in_view(track, now, settings)
      and holds(core, track.cell, settings.sectors.pattern.tilts)
    if is_visited and track.following is some(was) {
      after.get(id)?.following == Following { ..was, due: now + was.interval }
    } else {
      after.get(id)?.following == track.following
    }
  }
}

// Moves on the due times of the cells that the visit is for, as it's first ordered.
pub fn Visit.reschedule(self, edit tracks: Tracks, now: Moment, settings: Settings) {
  claim only_following_differs(old tracks, tracks)
  claim are_rescheduled(@core, old tracks, tracks, now, settings)

  for _, edit track in tracks {
    if due_cell(track, now, settings) is none { continue }
    if not @core.holds(track.cell, settings.sectors.pattern.tilts) { continue }
    if edit track.following is some(following) { following.due = now + following.interval }
  }
}

pub spec fn is_due_later_in_view(track: Track, now: Moment, settings: Settings) -> Bool {
  track.following is some(following)
    and following.due > now
    and is_in_view(track.cell, settings.sectors.pattern.tilts, settings.forbidden)
}

// Returns the earliest due time that's still ahead, among the followed cells in view.
pub fn next_due_time(tracks: Tracks, now: Moment, settings: Settings) -> Moment? {
  claim every _, track in tracks {
    if is_due_later_in_view(track, now, settings) and track.following is some(following) {
      result is some(time) and time <= following.due
    }
  }

  claim if result is some(time) {
    any _, track in tracks {
      is_due_later_in_view(track, now, settings) and track.following?.due == time
    }
  }

  tilts = settings.sectors.pattern.tilts
  tracks
    .filter_map((_, track) => {
      due = try track.following?.due
      if due > now and track.cell.is_in_view(tilts, settings.forbidden) { due } else { none }
    })
    .min()
}
