// Runs a radar through several surveys under generated storms and zones, using only the exports.

import ./scanchooser { Chooser }
import ./site { at, site }
import ./src/antenna { Antenna, Axis, Pointing, Sweep }
import ./src/following { Following }
import ./src/reports { Detection, Position, Request }
import ./src/scans { Pattern }
import ./src/settings { Settings }
import ./src/sky { Arc, Zone, full_turn }

// Everything is on a grid of 10°, so that edges often meet.
type Sixth = Int where 0 <= it <= 5
type Place = Int where 0 <= it < 36

data Storm { place: Place, width: Sixth, top: Sixth, growth: Sixth }

// It stays under the top tilt, so there's always something to survey.
data Obstacle { place: Place, width: Place, is_tall: Bool }

data Errand { place: Place, width: Place, height: Sixth }

// Either motor may be the slower one, and either may spend most of a move on its ramps.
data Pedestal { speeds: [Sixth; 2], accelerations: [Sixth; 2], settling: Sixth }

// What happens while an order is being carried out. A number picks one of the living cells.
type Event =
  | calm
  | appears(Storm)
  | drifts(Sixth)
  | becomes(Sixth, Storm)
  | splits(Sixth, Storm, Storm)
  | merges(Sixth, Sixth, Storm)
  | dies(Sixth)
  // The second number picks the interval.
  | is_followed(Sixth, Sixth)
  | is_let_go(Sixth)
  | requests(Errand)
  | withdraws
  // The sweep takes its time, but isn't reported.
  | sweep_lost
  // The antenna gets to the sweep's start, and the control program gives it up.
  | sweep_given_up
  // The control program hangs, for a moment or for several surveys.
  | stalls(Sixth)

const stalls = [1us, 2s, 20s, 2m, 5m, 17m]
const intervals = [1s, 10s, 30s, 1m, 5m, 1h]

// Half of these are tilts.
const heights = [50, 300, 550, -100, 175, 2000]

fn Pedestal.antenna(self) -> Antenna {
  Antenna {
    azimuth: Axis {
      top_speed: i32(2000 + @speeds[0] * 1300),
      acceleration: i32(400 + @accelerations[0] * 900),
    },
    elevation: Axis {
      top_speed: i32(70 + @speeds[1] * 300),
      acceleration: i32(30 + @accelerations[1] * 400),
    },
    settling: 100ms + @settling * 400ms,
  }
}

fn Storm.detection(self, id: u64) -> Detection {
  Detection { id, start: @place * 1000, width: @width * 1000, top: @top * 120, growth: @growth * 5 }
}

fn Obstacle.zone(self) -> Zone {
  azimuths = Arc { start: @place * 1000, width: @width * 1000 }
  Zone { azimuths, lowest: 0, highest: if @is_tall { 300 } else { 50 } }
}

fn is_within(arc: Arc, azimuth: Int) -> Bool {
  (azimuth - arc.start).floor_mod(full_turn) <= arc.width
}

fn is_blocked(zones: [Zone], azimuth: Int, tilt: Int) -> Bool {
  zones.any(zone => zone.lowest <= tilt <= zone.highest and is_within(zone.azimuths, azimuth))
}

// Two arcs overlap only if one of them has the other's start.
fn is_clear(zones: [Zone], sweep: Sweep) -> Bool {
  not is_blocked(zones, sweep.azimuths.start, sweep.elevation)
    and not zones.any(
      zone => zone.lowest <= sweep.elevation <= zone.highest
        and is_within(sweep.azimuths, zone.azimuths.start)
    )
}

// Only an extra sweep starts on the grid. Any other sector starts at a margin, or just past a zone.
fn is_extra(sweep: Sweep) -> Bool { sweep.azimuths.start % 1000 == 0 }

// Returns the directions through a cell that may be swept, at every 5° and at each tilt.
fn open_directions(cell: Detection, settings: Settings) -> List<(Int, Int)> {
  var directions = List<(Int, Int)>()
  for tilt in settings.survey.tilts {
    if tilt > max(cell.top, 50) { continue }
    for azimuth in cell.start..=cell.start + cell.width by 500 {
      if not is_blocked(settings.forbidden, azimuth, tilt) { directions.push((azimuth, tilt)) }
    }
  }

  directions
}

// Returns how long a motor really takes. It speeds up, cruises if there's room, and brakes.
fn move_time(angle: Int, speed: Int, acceleration: Int) -> Duration {
  ramp = min(F64(speed * speed) / F64(2 * acceleration), F64(angle) / 2.0)
  seconds = 2.0 * (2.0 * ramp / F64(acceleration)).sqrt() + (F64(angle) - 2.0 * ramp) / F64(speed)
  ((seconds * 1e6).round().to_int() else panic("a move takes forever")) * 1us
}

// What a cell was when an order was given: itself, or the cells that it has since come from.
data Glimpse { turn: Int, shapes: List<Detection> }

// The test's own record of a cell. It has a glimpse for each order that may have begun this scan.
data Record {
  detection: Detection,
  last_scan: Moment,
  glimpses: List<Glimpse> = [],
  following: Following? = none,
}

// A control program whose antenna moves by physics of its own, and not by the library's estimates.
type Radar {
  settings: Settings,
  chooser: Chooser,
  cells: List<Record> = [],
  now: Moment = at(0s),
  pointing: Pointing = Pointing { azimuth: 0, elevation: 0 },
  // How many orders have been given.
  turn: Int = 0,
  // The finished sweeps that may be part of this scan, and the turn of each. In a survey, it has
  // those that were given up too.
  log: List<(Int, Sweep)> = [],
  // When this survey was first ordered, or in a sector scan, when this sweep was.
  ordered: Moment = at(0s),
  survey_due: Moment = at(1m),
  survey_starts: List<Moment> = [],
  is_surveying: Bool = false,
  survey_has_gap: Bool = false,
  // Whether the next survey may be late, after a stall or a survey that lost sweeps dragged out.
  is_behind: Bool = false,
  sector_visits: Set<u64> = Set(),
  request: Sweep? = none,
  // The last order, if it was an extra sweep and wasn't reported.
  lost_extra: Sweep? = none,
  extra_sweeps: Int = 0,
}

fn Radar.new(storms: [Storm], obstacles: [Obstacle], antenna: Antenna) -> Radar {
  settings = Settings {
    ..site,
    antenna,
    forbidden: obstacles.map(obstacle => obstacle.zone()),
    survey: Pattern { ..site.sectors.pattern, speed: 2000 },
  }

  var radar = Radar { settings, chooser: Chooser.new(settings, at(1m)) }
  for storm in storms { radar.undergo(:appears(storm)) }
  radar
}

// Carries out one order, and checks that the chooser still agrees with the test's records.
fn Radar.obey(edit self, event: Event = :calm) {
  @turn += 1
  position = Position { azimuth: @pointing.azimuth, elevation: @pointing.elevation }
  order = @chooser.next_order(@now, position)
  if not @is_surveying { @ordered = @now }

  // An extra sweep that was lost and isn't ordered again goes back to waiting, unless another is.
  lost_extra = @lost_extra.take()
  if lost_extra is some(sweep) and order != :sector(sweep) { @request = @request else sweep }

  match order {
    :wait(until) => {
      expect @now < until < @survey_due and not @is_surveying
      expect @chooser.cells_in_scan().is_empty()
      (@now, @is_behind) = (until, false)
      @forget_scan()
      @undergo(event)
    }
    :sector(sweep) if is_extra(sweep) => {
      // Unless it's being ordered again, it uses up the request.
      if sweep != lost_extra { expect sweep == @request.take() }
      @run_extra(sweep, event)
    }
    :sector(sweep) => {
      @note_visited_cells()
      if @log.last() is some((_, last)) and last.elevation > sweep.elevation { @forget_scan() }
      @glimpse_cells()
      @travel_to(sweep.start())
      if event is not :sweep_given_up { @run(sweep) }
      expect @now < @survey_due and not @is_surveying
      @undergo(event)
      @report_sweep(sweep, event)
    }
    :survey(sweep) => {
      if @is_surveying { @travel_to(sweep.start()) } else { @begin_survey(sweep.start()) }
      if event is not :sweep_given_up { @run(sweep) }
      @undergo(event)
      @report_sweep(sweep, event)
    }
  }

  expect @chooser.survey_due() == @survey_due
  expect @chooser.is_request_waiting() == (@request is not none)
  for cell in @cells {
    expect @chooser.last_scan(cell.detection.id) == cell.last_scan
    expect @chooser.following(cell.detection.id) == cell.following
  }

  expect @chooser.last_scan(@free_id()) is none and @chooser.following(@free_id()) is none
}

// An order may only move a due time that has come, and then its scan has to be for that cell.
fn Radar.note_visited_cells(edit self) {
  for edit cell in @cells {
    id = cell.detection.id
    if edit cell.following is some(following) and @chooser.following(id) != following {
      expect following.due <= @now and @chooser.cells_in_scan().has(id)
      following.due = @now + following.interval
    }
  }
}

// This leaves the records of the cells alone, so the chooser has to as well.
fn Radar.run_extra(edit self, sweep: Sweep, event: Event) {
  @extra_sweeps += 1
  @forget_scan()
  @travel_to(sweep.start())
  if event is not :sweep_given_up { @run(sweep) }
  expect @now < @survey_due and not @is_surveying
  @undergo(event)
  expect @chooser.cells_in_scan().is_empty()
  match event {
    :sweep_lost => @lost_extra = sweep
    :sweep_given_up => @chooser.give_up_sweep(@now, sweep)
    else => @chooser.finish_sweep(@now, sweep)
  }
}

fn Radar.begin_survey(edit self, start: Pointing) {
  (@is_surveying, @survey_has_gap) = (true, false)
  @forget_scan()
  @glimpse_cells()
  @survey_starts.push(@now + @settings.antenna.travel_time(@pointing, start))

  // The antenna gets there as estimated, apart from the estimate's rounding.
  @travel_to(start)
  expect @now >= @survey_due - 2us
  expect @now <= @survey_due or @is_behind
}

fn Radar.glimpse_cells(edit self) {
  for edit cell in @cells {
    cell.glimpses.push(Glimpse { turn: @turn, shapes: [cell.detection] })
  }
}

fn Radar.forget_scan(edit self) {
  @log.clear()
  for edit cell in @cells { cell.glimpses.clear() }
}

fn Radar.undergo(edit self, event: Event) {
  match event {
    :calm | :sweep_lost | :sweep_given_up => {}
    :stalls(length) => (@now, @is_behind) = (@now + stalls[length], true)
    :appears(storm) => @report(Record { detection: storm.detection(@free_id()), last_scan: @now })
    :drifts(which) => {
      var cell = @pick(which) else return
      cell.detection.start = (cell.detection.start + 500) % full_turn
      @report(cell)
    }
    :becomes(which, storm) => {
      cell = @pick(which) else return
      @report(Record { ..cell, detection: storm.detection(cell.detection.id) })
    }
    :splits(which, one, other) => {
      parent = @pick(which) else return
      first = one.detection(@free_id())
      @cells.push(Record { ..parent, detection: first })
      second = other.detection(@free_id())
      @cells.push(Record { ..parent, detection: second })
      @chooser.split_cell(parent.detection.id, first, second)
    }
    :merges(one, other, storm) => {
      first = @pick(one) else return
      second = @pick(other) else return @cells.push(first)
      merged = first.merged_with(second, storm.detection(@free_id()))
      @chooser.merge_cells(first.detection.id, second.detection.id, merged.detection)
      @cells.push(merged)
    }
    :dies(which) => {
      cell = @pick(which) else return
      @chooser.remove_cell(cell.detection.id)
    }
    :is_followed(which, length) => {
      cell = @pick(which) else return
      interval = intervals[length]
      @chooser.follow_cell(@now, cell.detection.id, interval.micros())
      due = min(cell.following?.due else @now, @now + interval)
      @cells.push(Record { ..cell, following: Following { interval, due } })
    }
    :is_let_go(which) => {
      cell = @pick(which) else return
      @chooser.stop_following(cell.detection.id)
      @cells.push(Record { ..cell, following: none })
    }
    :requests(errand) => @ask_for(errand)
    :withdraws => {
      @chooser.withdraw_request()
      @request = none
    }
  }
}

fn Radar.ask_for(edit self, errand: Errand) {
  (start, width, elevation) = (errand.place * 1000, errand.width * 1000, heights[errand.height])
  speed = @settings.sectors.pattern.speed
  sweep = Sweep { azimuths: Arc { start, width }, elevation, turn: :clockwise, speed }
  request = Request { start, width, elevation }
  if is_clear(@settings.forbidden, sweep) {
    @chooser.request_sweep(request)
    @request = sweep
  } else {
    expect @chooser.request_sweep(request) fails :forbidden_direction
  }
}

fn Record.merged_with(self, other: Record, detection: Detection) -> Record {
  glimpses = @glimpses.filter_map(mine => {
    theirs = try other.glimpses.first_where(glimpse => glimpse.turn == mine.turn)
    Glimpse { turn: mine.turn, shapes: mine.shapes + theirs.shapes }
  })

  halves = [@following, other.following].filter_map(half => half)
  following = halves.min_by(half => half.due).map(soonest => {
    Following { ..soonest, interval: halves.map(half => half.interval).sorted()[0] }
  })

  Record { detection, last_scan: min(@last_scan, other.last_scan), glimpses, following }
}

// Takes a cell out of the records, unless the sky is clear.
fn Radar.pick(edit self, which: Sixth) -> Record? {
  if @cells.is_empty() { none } else { @cells.remove(which % @cells.size) }
}

// Ids are used again as soon as they're free, so that a stale record would show.
fn Radar.free_id(self) -> u64 {
  var id: u64 = 0
  while @cells.any(cell => cell.detection.id == id) { id += 1 }
  id
}

fn Radar.report(edit self, take cell: Record) {
  @chooser.report_cell(@now, cell.detection)
  @cells.push(cell)
}

fn Radar.travel_to(edit self, to: Pointing) {
  @now += @time_to_reach(to)
  @pointing = to
}

fn Radar.time_to_reach(self, to: Pointing) -> Duration {
  Antenna { azimuth, elevation, settling } = @settings.antenna
  clockwise = (to.azimuth - @pointing.azimuth).floor_mod(full_turn)
  turning =
    move_time(min(clockwise, full_turn - clockwise), azimuth.top_speed, azimuth.acceleration)
  tilting = move_time(
    (to.elevation - @pointing.elevation).abs(),
    elevation.top_speed,
    elevation.acceleration,
  )
  max(turning, tilting) + settling
}

fn Radar.run(edit self, sweep: Sweep) {
  expect is_clear(@settings.forbidden, sweep)

  width = sweep.azimuths.width
  @now += move_time(width, sweep.speed, @settings.antenna.azimuth.acceleration)
  turn = if sweep.turn is :clockwise { width } else { -width }
  @pointing.azimuth = (@pointing.azimuth + turn).floor_mod(full_turn)
}

fn Radar.report_sweep(edit self, sweep: Sweep, event: Event) {
  match event {
    :sweep_lost => {}
    :sweep_given_up => @give_up(sweep)
    else => @finish(sweep)
  }
}

fn Radar.give_up(edit self, sweep: Sweep) {
  @chooser.give_up_sweep(@now, sweep)
  if not @is_surveying { return @forget_scan() }

  @log.push((@turn, sweep))
  @survey_has_gap = true
  if @has_swept(whole_sky, 0) { @end_survey() }
}

const whole_sky = Detection { id: 0, start: 0, width: full_turn, top: 9000, growth: 0 }

// Finishes a sweep. A cell may count as scanned only if this scan swept it and still reaches it,
// and after a survey with no gap it has to, unless that has gone stale.
fn Radar.finish(edit self, sweep: Sweep) {
  labels = @chooser.cells_in_scan()
  @chooser.finish_sweep(@now, sweep)
  @log.push((@turn, sweep))

  ends_survey = @is_surveying and @has_swept(whole_sky, 0)
  is_stale = @now - @ordered > 2 * @settings.survey_period
  var counted = List<u64>()
  for i in 0..@cells.size {
    id = @cells[i].detection.id
    is_counted = @chooser.last_scan(id) != @cells[i].last_scan
    is_swept = @cells[i].glimpses.any(
      glimpse => glimpse.shapes.all(shape => @has_swept(shape, glimpse.turn))
    )
    if @is_surveying {
      expect is_counted == (ends_survey and is_swept and not @survey_has_gap and not is_stale)
    }

    if not is_counted { continue }

    expect is_swept and not @has_missed(@cells[i].detection)
    @cells[i].last_scan = @now
    counted.push(id)
    if not @is_surveying { @sector_visits.add(id) }
  }

  if is_stale {
    expect counted.is_empty() and @chooser.cells_in_scan().is_empty()
  } else {
    // Either the scan goes on for the same cells, or it has ended and counted for just those.
    expect labels == if counted.is_empty() { @chooser.cells_in_scan() } else { counted.sorted() }
  }

  if ends_survey { @end_survey() } else if not counted.is_empty() { @forget_scan() }
}

fn Radar.end_survey(edit self) {
  @is_surveying = false
  @survey_due += @settings.survey_period
  while @survey_due < @now { @survey_due += @settings.survey_period }
  @is_behind = @now + @time_to_reach(@log[0].1.start()) > @survey_due
  @forget_scan()
}

// Returns whether the cell lies wholly in open sky that no logged sweep has reached.
fn Radar.has_missed(self, cell: Detection) -> Bool {
  for azimuth in cell.start..=cell.start + cell.width by 500 {
    if is_blocked(@settings.forbidden, azimuth, 50) { return false }
    if @log.any(((_, done)) => is_within(done.azimuths, azimuth)) { return false }
  }

  true
}

// Returns whether some of the cell may be swept, and all of that has been since a turn.
fn Radar.has_swept(self, cell: Detection, since: Int) -> Bool {
  directions = open_directions(cell, @settings)
  not directions.is_empty() and directions.all(((azimuth, tilt)) => {
    @log.any(
      ((turn, done)) => turn >= since
        and done.elevation == tilt
        and is_within(done.azimuths, azimuth)
    )
  })
}

test "every survey starts on the dot, even if sweeps are lost or given up" (
  storms: [Storm; 6],
  obstacles: [Obstacle; 2],
  losses: [Bool; 4],
  pedestal: Pedestal,
  lengths: [Sixth; 3],
) {
  var radar = Radar.new(storms, obstacles, each(site.antenna, pedestal.antenna()))
  if each(false, true) {
    for length in lengths { radar.undergo(:is_followed(0, length)) }
  }

  mishap = each(Event.sweep_lost, Event.sweep_given_up)
  for turn in 0..Int.max_value() {
    if radar.survey_starts.size == 3 { break }
    radar.obey(if turn % 3 == 0 and losses[turn % 4] { mishap } else { :calm })
  }

  expect radar.survey_starts == [at(1m), at(6m), at(11m)]
}

test "every survey starts on the dot, even if an extra sweep is requested before each order" (
  storms: [Storm; 4],
  obstacles: [Obstacle; 2],
  errands: [Errand; 4],
  pedestal: Pedestal,
) {
  var radar = Radar.new(storms, obstacles, pedestal.antenna())
  radar.undergo(:is_followed(0, 2))

  // No obstacle reaches this one.
  requests = [Errand { ..errands[0], height: 5 }, errands[1], errands[2], errands[3]]
  mishap = each(Event.calm, Event.sweep_lost, Event.sweep_given_up)
  for turn in 0..Int.max_value() {
    if radar.survey_starts.size == 3 { break }
    radar.undergo(:requests(requests[turn % 4]))
    radar.obey(if turn % 3 == 0 { mishap } else { :calm })
  }

  expect radar.survey_starts == [at(1m), at(6m), at(11m)] and radar.extra_sweeps >= 2
}

test "each of a few steady cells gets a sector scan, unless it's hidden" (
  storms: [Storm; 3],
  obstacles: [Obstacle; 2],
) {
  var radar = Radar.new(storms.map(storm => Storm { ..storm, growth: 0 }), obstacles, site.antenna)
  while radar.survey_starts.size < 2 { radar.obey() }

  for cell in radar.cells.map(record => record.detection) {
    expect radar.sector_visits.has(cell.id) == not open_directions(cell, radar.settings).is_empty()
  }
}

test "among 20 cells, a followed one is visited on the dot until the survey is near" (
  storms: [Storm; 20],
) {
  var radar = Radar.new(storms, [], site.antenna)
  while radar.survey_due == at(1m) { radar.obey() }

  // No scan of one cell takes as long as this interval, with the travel to it and from it.
  radar.undergo(:is_followed(0, 3))
  var due = radar.now
  while due + 1m < radar.survey_due {
    while radar.now < due { radar.obey() }
    radar.obey()
    due += 1m
    expect radar.chooser.following(0) == Following { interval: 1m, due }
  }

  expect due >= at(5m)
}

test "scan times, due times and the schedule stay true as cells move, split, merge and die" (
  storms: [Storm; 5],
  obstacles: [Obstacle; 2],
  events: [Event; 24],
  pedestal: Pedestal,
) {
  // Events that are close together meet in one scan, and those far apart span several surveys.
  lull = each(0, 1, 6)
  var radar = Radar.new(storms, obstacles, pedestal.antenna())
  for event in events {
    radar.obey(event)
    for _ in 0..lull { radar.obey() }
  }

  // Whatever happened, the radar is soon back on schedule.
  surveys = radar.survey_starts.size
  while radar.survey_starts.size < surveys + 2 or radar.is_surveying { radar.obey() }
  due = radar.survey_due
  while radar.survey_starts.size < surveys + 3 { radar.obey() }
  expect radar.survey_starts.last() == due
}
