// Rules out the sectors that can't fit or can't win, without planning them. A crowded sky has
// millions of sectors, and planning one is slow where there are many zones.
//
// No claim relies on its timing, since a sector that passes is still planned and fitted.

import ./antenna { Pointing }
import ./planning { Opening, SectorScan, can_be_ordered, plan_sector }
import ./scans { turn_across }
import ./sectors { Sector, tilts_up_to }
import ./settings { Settings }
import ./sky { Arc, Elevation, Width, clockwise_angle, full_turn, open_arcs }

// Times sectors that have the same start. The zones are cut out of the widest just once for each
// tilt, and the others sweep a first part of that row.
pub type Sieve {
  widest: Arc,
  // One for each tilt that has been needed so far.
  rows: List<List<Piece>> = [],
  latest: Timing? = none,
}

// An open arc that begins `offset` clockwise from the sector's start. `lead` is the time to sweep
// the pieces before it and step over the zones after them, which is the same in either direction.
data Piece { arc: Arc, offset: Width, lead: Duration }

// The time for a scan with the travel to it, and then for the travel on to the survey.
data Trip { scan: Duration, onward: Duration }

// No wider or taller sector beats `least`, since it sweeps, steps, climbs and descends at least as
// much. It may need less turning to, between and from its rows, so `least` only counts the turning
// to and from the nearest part of the widest sector.
data Timing { sector: Sector, exact: Trip, least: Trip }

fn Timing.bounds(self, other: Sector) -> Bool {
  other.azimuths.width >= @sector.azimuths.width and other.top >= @sector.top
}

// Makes a sieve for sectors that start where `widest` does, and are no wider.
pub fn Sieve.new(widest: Arc) -> Sieve { Sieve { widest } }

// Returns the scan of one of those sectors and how long it takes, if it fits before the survey and
// is quick enough. With `must_plan`, the sector isn't ruled out until it has been planned.
// Each call needs the same opening and settings, and less time must never be worse than more.
pub fn Sieve.plan_if(
  edit self,
  sector: Sector,
  opening: Opening,
  settings: Settings,
  must_plan: Bool,
  is_quick_enough: fn(Duration) -> Bool,
) -> (SectorScan, Duration)? {
  claim if result is some((scan, _)) { can_be_ordered(scan, opening, settings) }

  if not must_plan and not @passes(sector, opening, settings, is_quick_enough) { return none }
  sweeps = plan_sector(sector, settings, opening.from.azimuth)
  time = try opening.fit(sweeps, settings.antenna)
  if is_quick_enough(time) { (SectorScan { sector, sweeps }, time) } else { none }
}

// Returns whether the sector's scan fits before the survey, and is quick enough.
fn Sieve.passes(
  edit self,
  sector: Sector,
  opening: Opening,
  settings: Settings,
  is_quick_enough: fn(Duration) -> Bool,
) -> Bool {
  if @latest is some(known) and known.bounds(sector) {
    if not known.least.fits(opening) or not is_quick_enough(known.least.scan) { return false }
  }

  timing = @time(sector, opening, settings)
  @latest = timing
  timing.exact.fits(opening) and is_quick_enough(timing.exact.scan)
}

fn Trip.fits(self, opening: Opening) -> Bool { @scan + @onward < opening.survey_due - opening.now }

fn Sieve.time(edit self, sector: Sector, opening: Opening, settings: Settings) -> Timing {
  antenna = settings.antenna
  pattern = settings.sectors.pattern
  width = sector.azimuths.width
  entry = @widest.nearest_to(opening.from.azimuth)

  var at = opening.from, exact = 0s
  var at_best = opening.from, least = 0s
  for index, tilt in tilts_up_to(pattern.tilts, sector.top) {
    if index == @rows.size { @rows.push(row_across(@widest, tilt, settings)) }
    row = @rows[index]
    last = row.last_where(piece => piece.offset <= width) else continue
    last_arc = Arc { ..last.arc, width: min(last.arc.width, width - last.offset) }
    crossing = last.lead + antenna.run_time(last_arc.width, pattern.speed)

    (left, right) = (row[0].arc.start, last_arc.end())
    (start, end) = match turn_across(left, right, at.azimuth) {
      :clockwise => (left, right)
      :anticlockwise => (right, left)
    }

    exact += antenna.travel_time(at, Pointing { azimuth: start, elevation: tilt }) + crossing
    at = Pointing { azimuth: end, elevation: tilt }

    nearest = Pointing { azimuth: entry, elevation: tilt }
    least += antenna.travel_time(at_best, nearest) + crossing
    at_best = nearest
  }

  exit = Pointing { ..at, azimuth: @widest.nearest_to(opening.to.azimuth) }
  Timing {
    sector,
    exact: Trip { scan: exact, onward: antenna.travel_time(at, opening.to) },
    least: Trip { scan: least, onward: antenna.travel_time(exit, opening.to) },
  }
}

fn row_across(azimuths: Arc, tilt: Elevation, settings: Settings) -> List<Piece> {
  antenna = settings.antenna
  var row = List<Piece>()
  for arc in open_arcs(azimuths, tilt, settings.forbidden) {
    var piece = Piece { arc, offset: clockwise_angle(azimuths.start, arc.start), lead: 0s }
    if row.last() is some(previous) {
      // A full circle has its first azimuth again as its last.
      if piece.offset == 0 { piece.offset = full_turn }

      from = Pointing { azimuth: previous.arc.end(), elevation: tilt }
      piece.lead = previous.lead
        + antenna.run_time(previous.arc.width, settings.sectors.pattern.speed)
        + antenna.travel_time(from, Pointing { ..from, azimuth: arc.start })
    }

    row.push(piece)
  }

  row
}
