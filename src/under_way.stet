// The scan that's under way, from when its first sweep is ordered until it ends or is dropped.

import ./antenna { Sweep }
import ./cells { Tracks, mark_no_targets }
import ./planning { SectorScan }
import ./scans { Pattern }
import ./sectors { Sector, whole_sky }
import ./settings { Settings }

pub type ScanKind =
  | survey
  | extra_sweep
  // A visit or an ordinary scan, which only differ in how they're chosen.
  | for_cells

pub data ScanUnderWay {
  kind: ScanKind,
  // Margins included. A survey's is the whole sky.
  sector: Sector,
  // When its first sweep was first ordered.
  began: Moment,
  // The sweeps that are still to be finished or given up.
  remaining: List<Sweep>,
  // Those that have been.
  reported: ProofOnly<List<Sweep>> = proof_only([]),
  // Whether any was given up.
  has_gap: ProofOnly<Bool> = proof_only(false),
} where not remaining.is_empty()

pub fn ScanUnderWay.survey(take sweeps: List<Sweep>, now: Moment) -> ScanUnderWay {
  require not sweeps.is_empty()

  ScanUnderWay { kind: :survey, sector: whole_sky, began: now, remaining: sweeps }
}

pub fn ScanUnderWay.extra_sweep(sweep: Sweep, now: Moment) -> ScanUnderWay {
  sector = Sector { azimuths: sweep.azimuths, top: sweep.elevation }
  ScanUnderWay { kind: :extra_sweep, sector, began: now, remaining: [sweep] }
}

pub fn ScanUnderWay.for_cells(take scan: SectorScan, now: Moment) -> ScanUnderWay {
  require not scan.sweeps.is_empty()

  ScanUnderWay { kind: :for_cells, sector: scan.sector, began: now, remaining: scan.sweeps }
}

pub fn ScanUnderWay.next_sweep(self) -> Sweep { @remaining[0] }

// Notes which cells will count as scanned if this scan, which is beginning, is finished.
pub fn ScanUnderWay.mark_targets(self, edit tracks: Tracks, settings: Settings) {
  zones = settings.forbidden
  match @kind {
    :survey => @sector.mark_targets(edit tracks, settings.survey.tilts, zones)
    :extra_sweep => mark_no_targets(edit tracks)
    :for_cells => @sector.mark_targets(edit tracks, settings.sectors.pattern.tilts, zones)
  }
}

// Returns whether the scan began too long ago to count for any cell.
pub fn ScanUnderWay.is_stale(self, now: Moment, settings: Settings) -> Bool {
  now - @began > 2 * settings.survey_period
}

pub spec fn is_within_two_periods(began: Moment, now: Moment, settings: Settings) -> Bool {
  now.micros() - began.micros() <= 2 * settings.survey_period.micros()
}

pub spec fn pattern_of(scan: ScanUnderWay, settings: Settings) -> Pattern {
  if scan.kind is :survey { settings.survey } else { settings.sectors.pattern }
}

pub spec fn is_survey(scan: ScanUnderWay?) -> Bool { scan?.kind == :survey }

// Whether `after` is the same scan with its next sweep reported, or none if that was its last. It
// doesn't say whether there's a gap.
pub spec fn is_one_sweep_on(before: ScanUnderWay?, after: ScanUnderWay?) -> Bool {
  was = before else return false
  scan = after else return was.remaining.size == 1
  (scan.kind, scan.sector, scan.began) == (was.kind, was.sector, was.began)
    and scan.remaining == was.remaining[1..]
    and scan.reported == was.reported + [was.remaining[0]]
}
