// Plans a sector's scan, and judges whether it fits before the survey. The searches for ordinary
// scans and for visits share this.

import ./antenna { Antenna, Pointing, Sweep, scan_micros }
import ./cells { Cell }
import ./scans { is_allowed, plan }
import ./sectors { Sector, is_swept, lone_sector, tilts_up_to }
import ./settings { Settings }
import ./sky { Azimuth, lies_within }

// The time that's free for sector scans. The antenna is at `from` now, and has to be ready at `to`
// when the survey is due.
pub data Opening { now: Moment, from: Pointing, survey_due: Moment, to: Pointing }

pub data SectorScan { sector: Sector, sweeps: List<Sweep> }

pub spec fn ends_in_time(opening: Opening, sweeps: [Sweep], antenna: Antenna) -> Bool {
  last = sweeps.last() else return false
  opening.now.micros()
      + scan_micros(antenna, opening.from, sweeps)
      + antenna.travel_time(last.end(), opening.to).micros()
    < opening.survey_due.micros()
}

// Whether the sweeps are estimated to end no later than `deadline`, if there is one.
pub spec fn ends_by(
  deadline: Moment?,
  opening: Opening,
  sweeps: [Sweep],
  antenna: Antenna,
) -> Bool {
  limit = deadline else return true
  opening.now.micros() + scan_micros(antenna, opening.from, sweeps) <= limit.micros()
}

// Returns how long the sweeps take, or none if there aren't any or they'd hold up the survey.
pub fn Opening.fit(self, sweeps: [Sweep], antenna: Antenna) -> Duration? {
  claim (result is not none) == ends_in_time(self, sweeps, antenna)
  claim if result is some(time) { time.micros() == scan_micros(antenna, @from, sweeps) }

  last = try sweeps.last()
  time = antenna.scan_time(@from, sweeps)
  if time + antenna.travel_time(last.end(), @to) < @survey_due - @now { time } else { none }
}

pub fn Opening.fits(self, sweeps: [Sweep], antenna: Antenna) -> Bool {
  @fit(sweeps, antenna) is not none
}

// Returns the sweeps of a sector's scan, for an antenna that's at `from`.
pub fn plan_sector(sector: Sector, settings: Settings, from: Azimuth) -> List<Sweep> {
  claim is_swept(
    sector.azimuths, sector.top, result, settings.sectors.pattern.tilts, settings.forbidden,
  )

  // No time goes on sky that's beside the sector, or above it.
  claim every sweep in result {
    lies_within(sweep.azimuths, sector.azimuths)
      and tilts_up_to(settings.sectors.pattern.tilts, sector.top).has(sweep.elevation)
  }

  pattern = settings.sectors.pattern
  tilts = tilts_up_to(pattern.tilts, sector.top)
  plan(sector.azimuths, tilts, pattern.speed, settings.forbidden, from)
}

pub spec fn takes_too_long(
  cell: Cell,
  opening: Opening,
  settings: Settings,
  deadline: Moment?,
) -> Bool {
  sector = lone_sector(cell, settings.sectors.margin)
  if plan_sector(sector, settings, opening.from.azimuth) returns sweeps {
    not ends_in_time(opening, sweeps, settings.antenna)
      or not ends_by(deadline, opening, sweeps, settings.antenna)
  }
}

// Whether the scan may be ordered: it's safe, it's in time for the survey, and it sweeps its
// sector.
pub spec fn can_be_ordered(scan: SectorScan, opening: Opening, settings: Settings) -> Bool {
  pattern = settings.sectors.pattern
  ends_in_time(opening, scan.sweeps, settings.antenna)
    and (every sweep in scan.sweeps { is_allowed(sweep, settings.forbidden) })
    and (every sweep in scan.sweeps { sweep.speed == pattern.speed })
    and is_swept(
      scan.sector.azimuths, scan.sector.top, scan.sweeps, pattern.tilts, settings.forbidden,
    )
}
