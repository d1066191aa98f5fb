// Checks the sieve against planning each sector, to the microsecond.

import ../site { at, site }
import ./antenna { Antenna }
import ./planning { plan_sector }
import ./sky { Azimuth, Zone }

// Whichever sector was timed before it, each has to pass with just enough time, and not with less.
fn check_sieve(sectors: [Sector], from: Pointing, to: Pointing, settings: Settings) {
  widest = sectors.max_by(sector => sector.azimuths.width)?.azimuths else panic("no sectors")
  for sector in sectors {
    sweeps = plan_sector(sector, settings, from.azimuth)
    last = sweeps.last() else continue
    needed = settings.antenna.scan_time(from, sweeps)
    ready = at(needed + settings.antenna.travel_time(last.end(), to))

    for (survey_due, limit) in [
      (ready + 1us, needed),
      (ready + 1us, needed - 1us),
      (ready, needed),
    ] {
      opening = Opening { now: at(0s), from, survey_due, to }
      passes = opening.fit(sweeps, settings.antenna) is some(time) and time <= limit
      for before in sectors {
        var sieve = Sieve(widest)
        _ = sieve.passes(before, opening, settings, _ => true)
        expect sieve.passes(sector, opening, settings, time => time <= limit) == passes
      }
    }
  }
}

test "the sieve agrees with planning, for any angles and motors" (
  start: Azimuth,
  shapes: [(Width, Elevation); 4],
  zones: [Arc; 3],
  antenna: Antenna,
  from: Pointing,
  to: Pointing,
) {
  forbidden = List.filled_by(3, i => Zone { azimuths: zones[i], lowest: i * 100, highest: 300 })
  settings = Settings { ..site, antenna: each(site.antenna, antenna), forbidden }
  sectors = shapes.map(((width, top)) => Sector { azimuths: Arc { start, width }, top })
  check_sieve(sectors, from, to, settings)
}

// These are on a grid of 15°, give or take a step, so that edges meet and leave slivers.
data Bearing { place: Int where 0 <= it < 24, nudge: Int where -1 <= it <= 1 }
type Level = Int where 0 <= it < 5

const tilts: [Elevation; 5] = [50, 300, 550, 3000, 9000]

fn Bearing.azimuth(self) -> Azimuth { (@place * 1500 + @nudge).floor_mod(full_turn) }

test "the sieve agrees with planning where many zones break up its rows, or hide them" (
  start: Bearing,
  shapes: [(Bearing, Level); 5],
  obstacles: [(Bearing, Level, Level, Level); 8],
  ends: [(Bearing, Level); 2],
) {
  var settings = site
  settings.sectors.pattern.tilts = copy tilts[..]
  settings.antenna.elevation.top_speed = each(i32(50), 1000)
  settings.forbidden = obstacles.map(((bearing, width, one, other)) => Zone {
    azimuths: Arc { start: bearing.azimuth(), width: width * 1500 },
    lowest: tilts[min(one, other)],
    highest: tilts[max(one, other)],
  })

  circle = Arc { start: start.azimuth(), width: full_turn }
  sectors = shapes.map(((width, top)) => {
    Sector { azimuths: Arc { ..circle, width: width.azimuth() }, top: tilts[top] }
  })

  pointings =
    ends.map(((bearing, level)) => Pointing { azimuth: bearing.azimuth(), elevation: tilts[level] })
  check_sieve(
    sectors + [Sector { azimuths: circle, top: 9000 }],
    pointings[0],
    pointings[1],
    settings,
  )
}

test "a full circle may end with a sweep of no width, just past a zone" {
  circle = Sector { azimuths: Arc { start: 1001, width: full_turn }, top: 300 }
  narrow = Sector { ..circle, azimuths: Arc { start: 1001, width: 1000 } }
  south = Pointing { azimuth: 18_000, elevation: 50 }
  check_sieve([narrow, circle], south, south, site)
}
