// Picks the sector that's most worth the antenna's time, among those that fit before the survey.

import ./cells { Track, Tracks, is_in_view }
import ./planning { Opening, SectorScan, can_be_ordered, ends_by, takes_too_long }
import ./sectors { counts_for, sectors_from, widest_of }
import ./settings { Settings }
import ./sieve { Sieve }

// Whether there's too little time to scan any cell that's in view, even by itself, before the
// survey and `deadline`.
pub spec fn no_cell_fits(
  tracks: Tracks,
  opening: Opening,
  settings: Settings,
  deadline: Moment?,
) -> Bool {
  every _, track in tracks {
    if is_in_view(track.cell, settings.sectors.pattern.tilts, settings.forbidden) {
      takes_too_long(track.cell, opening, settings, deadline)
    }
  }
}

// Returns the scan that relieves the most urgency for each second that it takes, travel included.
// It has to end by `deadline`, if there is one, as well as fit before the survey.
pub fn best_scan(
  tracks: Tracks,
  opening: Opening,
  settings: Settings,
  deadline: Moment?,
) -> SectorScan? {
  claim if result is some(scan) { can_be_ordered(scan, opening, settings) }
  claim if result is some(scan) { ends_by(deadline, opening, scan.sweeps, settings.antenna) }
  claim if result is some(scan) {
    any _, track in tracks {
      counts_for(scan.sector, track.cell, settings.sectors.pattern.tilts, settings.forbidden)
    }
  }

  claim if result is none { no_cell_fits(tracks, opening, settings, deadline) }

  pattern = settings.sectors.pattern
  visible = tracks.values()
    .filter(track => track.cell.is_in_view(pattern.tilts, settings.forbidden))
    .sorted_by(track => (track.cell.azimuths.start, track.cell.id))
  cells = visible.map(track => track.cell)
  urgencies = visible.map(track => urgency(track, opening.now))
  longest = earlier(opening.survey_due, deadline) - opening.now

  var best: SectorScan? = none, best_score = 0.0
  for first in 0..cells.size {
    invariant if best is none {
      every i in 0..first { takes_too_long(cells[i], opening, settings, deadline) }
    }

    candidates = sectors_from(cells, urgencies, first, settings.sectors)
    var sieve = Sieve(widest_of(candidates))
    for step, candidate in candidates {
      invariant if best is none and step > 0 {
        takes_too_long(cells[first], opening, settings, deadline)
      }

      (sector, relieved) = (candidate.sector, candidate.weight)
      prove counts_for(sector, cells[first], pattern.tilts, settings.forbidden)
      prove any _, track in tracks {
        counts_for(sector, track.cell, pattern.tilts, settings.forbidden)
      }

      // A cell's own sector is always planned, so that the radar never waits on the sieve's word.
      better = sieve.plan_if(sector, opening, settings, must_plan: step == 0, time => {
        time <= longest and (best is none or score_of(relieved, time) > best_score)
      })

      (scan, time) = better else continue
      (best, best_score) = (scan, score_of(relieved, time))
    }
  }

  best
}

pub fn earlier(time: Moment, other: Moment?) -> Moment { min(time, other else time) }

// Returns the urgency that a scan relieves per second.
fn score_of(relieved: F64, time: Duration) -> F64 {
  relieved / max(time, least_cost).float_seconds()
}

// No scan is scored as quicker than this. One that takes no time would otherwise win forever.
const least_cost = 100ms

// A cell that grows by this many percent per minute ages twice as fast as a steady one.
const doubling_growth = 10.0

// Added to every cell's wait, so that growth still decides just after a survey has seen them all.
const head_start = 10s

// Returns how badly a cell needs a scan. It's a square because otherwise shallow cells, which are
// quick to scan, would be revisited more often than deep ones that are growing.
fn urgency(track: Track, now: Moment) -> F64 {
  pace = 1.0 + F64(max(track.cell.growth, 0)) / doubling_growth
  (pace * (now - track.last_scan + head_start).float_seconds()).powi(2)
}
