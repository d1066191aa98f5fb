// Runs a radar through several surveys under generated storms and zones, using only the exports.

import ./scanchooser { Chooser }
import ./site { at, site }
import ./src/antenna { Antenna, Axis, Pointing, Sweep }
import ./src/reports { Detection, Position }
import ./src/scans { Pattern }
import ./src/settings { Settings }
import ./src/sky { Arc, Zone, full_turn }

// Everything is on a grid of 10°, so that edges often meet.
type Sixth = Int where 0 <= it <= 5
type Place = Int where 0 <= it < 36

data Storm { place: Place, width: Sixth, top: Sixth, growth: Sixth }

// It stays under the top tilt, so there's always something to survey.
data Obstacle { place: Place, width: Place, is_tall: Bool }

// Either motor may be the slower one, and either may spend most of a move on its ramps.
data Pedestal { speeds: [Sixth; 2], accelerations: [Sixth; 2], settling: Sixth }

fn Pedestal.antenna(self) -> Antenna {
  Antenna {
    azimuth: Axis {
      top_speed: i32(2000 + @speeds[0] * 1300),
      acceleration: i32(400 + @accelerations[0] * 900),
    },
    elevation: Axis {
      top_speed: i32(70 + @speeds[1] * 300),
      acceleration: i32(30 + @accelerations[1] * 400),
    },
    settling: 100ms + @settling * 400ms,
  }
}

fn Storm.detection(self, id: Int) -> Detection {
  Detection {
    id: u64(id),
    start: @place * 1000,
    width: @width * 1000,
    top: @top * 120,
    growth: @growth * 5,
  }
}

fn Obstacle.zone(self) -> Zone {
  azimuths = Arc { start: @place * 1000, width: @width * 1000 }
  Zone { azimuths, lowest: 0, highest: if @is_tall { 300 } else { 50 } }
}

fn is_within(arc: Arc, azimuth: Int) -> Bool {
  (azimuth - arc.start).floor_mod(full_turn) <= arc.width
}

fn is_blocked(zones: [Zone], azimuth: Int, tilt: Int) -> Bool {
  zones.any(zone => zone.lowest <= tilt <= zone.highest and is_within(zone.azimuths, azimuth))
}

// Returns the directions through a cell that may be swept, at every 5° and at each tilt.
fn open_directions(cell: Detection, settings: Settings) -> List<(Int, Int)> {
  var directions = List<(Int, Int)>()
  for tilt in settings.survey.tilts {
    if tilt > max(cell.top, 50) { continue }
    for azimuth in cell.start..=cell.start + cell.width by 500 {
      if not is_blocked(settings.forbidden, azimuth, tilt) { directions.push((azimuth, tilt)) }
    }
  }

  directions
}

// Returns how long a motor really takes. It speeds up, cruises if there's room, and brakes.
fn move_time(angle: Int, speed: Int, acceleration: Int) -> Duration {
  ramp = min(F64(speed * speed) / F64(2 * acceleration), F64(angle) / 2.0)
  seconds = 2.0 * (2.0 * ramp / F64(acceleration)).sqrt() + (F64(angle) - 2.0 * ramp) / F64(speed)
  ((seconds * 1e6).round().to_int() else panic("a move takes forever")) * 1us
}

// A control program whose antenna moves by physics of its own, and not by the library's estimates.
type Radar {
  settings: Settings,
  chooser: Chooser,
  cells: List<Detection>,
  now: Moment = at(0s),
  pointing: Pointing = Pointing { azimuth: 0, elevation: 0 },
  // Each sweep that was finished, and when.
  log: List<(Moment, Sweep)> = [],
  survey_starts: List<Moment> = [],
  is_surveying: Bool = false,
  sector_visits: Set<u64> = Set(),
}

fn Radar.new(storms: [Storm], obstacles: [Obstacle], antenna: Antenna) -> Radar {
  settings = Settings {
    ..site,
    antenna,
    forbidden: obstacles.map(obstacle => obstacle.zone()),
    survey: Pattern { ..site.sectors.pattern, speed: 2000 },
  }

  var radar = Radar { settings, chooser: Chooser.new(settings, at(1m)), cells: [] }
  for id, storm in storms {
    radar.cells.push(storm.detection(id))
    radar.chooser.report_cell(at(0s), storm.detection(id))
  }

  radar
}

// Carries out one order. If the sweep is lost, it takes its time but isn't reported.
fn Radar.obey(edit self, is_lost: Bool = false) {
  order = @chooser.next_order(@now, Position {
    azimuth: @pointing.azimuth,
    elevation: @pointing.elevation,
  })

  sweep = match order {
    :sector(ordered) | :survey(ordered) => ordered
    :wait(until) => {
      expect until > @now
      @now = until
      return
    }
  }

  due = @chooser.survey_due()
  begins_survey = order is :survey(_) and not @is_surveying
  if begins_survey {
    @survey_starts.push(@now + @settings.antenna.travel_time(@pointing, sweep.start()))
  }

  // The antenna gets there as estimated, apart from the estimate's rounding.
  @travel_to(sweep.start())
  if begins_survey { expect due - 2us <= @now <= due }

  @run(sweep)
  if not is_lost { @finish(sweep, order is :sector(_)) }
  @is_surveying = order is :survey(_) and @chooser.survey_due() == due
}

fn Radar.travel_to(edit self, to: Pointing) {
  Antenna { azimuth, elevation, settling } = @settings.antenna
  clockwise = (to.azimuth - @pointing.azimuth).floor_mod(full_turn)
  turning =
    move_time(min(clockwise, full_turn - clockwise), azimuth.top_speed, azimuth.acceleration)
  tilting = move_time(
    (to.elevation - @pointing.elevation).abs(),
    elevation.top_speed,
    elevation.acceleration,
  )
  @now += max(turning, tilting) + settling
  @pointing = to
}

fn Radar.run(edit self, sweep: Sweep) {
  width = sweep.azimuths.width
  @now += move_time(width, sweep.speed, @settings.antenna.azimuth.acceleration)
  turn = if sweep.turn is :clockwise { width } else { -width }
  @pointing.azimuth = (@pointing.azimuth + turn).floor_mod(full_turn)
}

// Reports a sweep, and checks that each cell that now counts as scanned was swept since its last
// scan.
fn Radar.finish(edit self, sweep: Sweep, is_sector: Bool) {
  before = @cells.map(cell => @chooser.last_scan(cell.id) else panic("a cell was lost"))
  @chooser.finish_sweep(@now, sweep)
  @log.push((@now, sweep))

  for i, cell in @cells {
    if @chooser.last_scan(cell.id) == before[i] { continue }
    directions = open_directions(cell, @settings)
    expect not directions.is_empty()

    since = @log.filter(((time, _)) => time > before[i])
    for (azimuth, tilt) in directions {
      expect since.any(((_, done)) => done.elevation == tilt and is_within(done.azimuths, azimuth))
    }

    if is_sector { @sector_visits.add(cell.id) }
  }
}

test "every survey starts on the dot, even if sweeps are lost" (
  storms: [Storm; 6],
  obstacles: [Obstacle; 2],
  losses: [Bool; 4],
  pedestal: Pedestal,
) {
  var radar = Radar.new(storms, obstacles, each(site.antenna, pedestal.antenna()))
  for turn in 0..Int.max_value() {
    if radar.survey_starts.size == 3 { break }
    radar.obey(turn % 3 == 0 and losses[turn % 4])
  }

  expect radar.survey_starts == [at(1m), at(6m), at(11m)]
}

test "each of a few steady cells gets a sector scan, unless it's hidden" (
  storms: [Storm; 3],
  obstacles: [Obstacle; 2],
) {
  var radar = Radar.new(storms.map(storm => Storm { ..storm, growth: 0 }), obstacles, site.antenna)
  while radar.survey_starts.size < 2 { radar.obey() }

  for cell in radar.cells {
    expect radar.sector_visits.has(cell.id) == not open_directions(cell, radar.settings).is_empty()
  }
}
