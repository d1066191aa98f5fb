// Sweeps, and estimates of how long the antenna takes to reach them and run them.

import ./physics { can_run, can_travel, can_turn, long_turn_cruises, ramps_take_time }
import ./sky { Arc, Azimuth, Elevation, Width, clockwise_angle, full_turn }

// In hundredths of a degree per second.
pub type Speed = i32 where it > 0

// In hundredths of a degree per second squared.
pub type Acceleration = i32 where it > 0

// What one of the antenna's motors can do.
pub data Axis { top_speed: Speed, acceleration: Acceleration }

pub data Antenna {
  azimuth: Axis,
  elevation: Axis,
  // Allowed before every sweep, for the dish to steady and for the control program's own delays.
  settling: Duration where it >= 0s,
}

pub data Pointing { azimuth: Azimuth, elevation: Elevation }

pub type Turn = clockwise | anticlockwise

// One pass over some azimuths at a fixed elevation. It's the only time that the radar transmits.
pub data Sweep { azimuths: Arc, elevation: Elevation, turn: Turn, speed: Speed }

// Returns where the antenna has to point for the sweep to begin.
export fn Sweep.start(self) -> Pointing {
  claim result.elevation == @elevation
  claim result.azimuth
    == (@azimuths.start + if @turn is :clockwise { 0 } else { @azimuths.width }) % full_turn

  azimuth = if @turn is :clockwise { @azimuths.start } else { @azimuths.end() }
  Pointing { azimuth, elevation: @elevation }
}

// Returns where the sweep leaves the antenna. A full circle ends where it starts.
export fn Sweep.end(self) -> Pointing {
  claim result.elevation == @elevation
  claim result.azimuth == beam_azimuth(self, @azimuths.width)

  azimuth = if @turn is :clockwise { @azimuths.end() } else { @azimuths.start }
  Pointing { azimuth, elevation: @elevation }
}

// Where the beam points once it has turned through `step` of the sweep.
pub spec fn beam_azimuth(sweep: Sweep, step: Int) -> Int {
  (sweep.start().azimuth + if sweep.turn is :clockwise { step } else { -step }).floor_mod(full_turn)
}

// Returns the angle between two azimuths, the short way round.
pub fn separation(a: Azimuth, b: Azimuth) -> Width {
  min(clockwise_angle(a, b), clockwise_angle(b, a))
}

const micros_per_second = 1_000_000

// A Duration stops at this many microseconds, which is too long to fit before any survey.
const endless = 1 << 60

// Returns the time to turn through `angle` from rest to rest, rounded up.
fn Axis.time_to_turn(self, angle: Width) -> Duration {
  // The motor is never expected to beat its top speed.
  claim result.micros() * @top_speed >= angle * micros_per_second

  // The time is enough, and 2 µs less wouldn't be.
  claim can_turn(self, angle, result.micros())
  claim not can_turn(self, angle, result.micros() - 2)

  speed = Int(@top_speed)
  acceleration = Int(@acceleration)
  if angle * acceleration >= speed * speed {
    cruising = (angle * micros_per_second).ceil_div(speed)
    lost_in_ramps = (speed * micros_per_second).ceil_div(acceleration)
    proof long_turn_cruises(self, angle, cruising + lost_in_ramps - 2)
    return (cruising + lost_in_ramps) * 1us
  }

  // It has to brake before it reaches its top speed.
  squared = (4 * angle * micros_per_second * micros_per_second).ceil_div(acceleration)
  root = squared.isqrt()
  micros = if root * root < squared { root + 1 } else { root }
  proof short_turn_is_slower(angle, speed, acceleration, micros)
  proof ramps_take_time(self, angle, micros - 2)
  micros * 1us
}

proof fn short_turn_is_slower(angle: Int, speed: Int, acceleration: Int, micros: Int) {
  require angle >= 0, speed > 0, acceleration > 0, micros >= 0
  require angle * acceleration < speed * speed
  require micros * micros * acceleration >= 4 * angle * micros_per_second * micros_per_second
  claim micros * speed >= angle * micros_per_second

  prove micros * micros * (speed * speed) >= micros * micros * (angle * acceleration)
}

// Returns the time to get from one pointing to another and settle. Both motors run at once.
pub fn Antenna.travel_time(self, from: Pointing, to: Pointing) -> Duration {
  claim if result.micros() < endless { can_travel(self, from, to, result.micros()) }
  claim not can_travel(self, from, to, result.micros() - 2)

  turning = @azimuth.time_to_turn(separation(from.azimuth, to.azimuth))
  tilting = @elevation.time_to_turn((to.elevation - from.elevation).abs())
  max(turning, tilting) + @settling
}

// Returns the time to run a sweep of this width, once the antenna is ready at its start.
pub fn Antenna.run_time(self, width: Width, speed: Speed) -> Duration {
  Axis { ..@azimuth, top_speed: speed }.time_to_turn(width)
}

// Returns the time to travel to a sweep and run it.
pub fn Antenna.sweep_time(self, from: Pointing, sweep: Sweep) -> Duration {
  spec travel = @travel_time(from, sweep.start()).micros()

  claim if result.micros() < endless { can_run(self, sweep, result.micros() - travel) }
  claim not can_run(self, sweep, result.micros() - travel - 2)

  @travel_time(from, sweep.start()) + @run_time(sweep.azimuths.width, sweep.speed)
}

// Returns the time to run the sweeps in order, with the travel to each.
pub fn Antenna.scan_time(self, from: Pointing, sweeps: [Sweep]) -> Duration {
  claim result.micros() == min(scan_micros(self, from, sweeps), endless)

  var total = 0s, pointing = from
  for done, sweep in sweeps {
    invariant pointing == end_of(from, sweeps[..done])

    total += @sweep_time(pointing, sweep)
    pointing = sweep.end()
  }

  total
}

pub spec fn scan_micros(antenna: Antenna, from: Pointing, sweeps: [Sweep]) -> Int {
  claim result >= 0

  last = sweeps.last() else return 0
  earlier = sweeps[..sweeps.size - 1]
  scan_micros(antenna, from, earlier) + antenna.sweep_time(end_of(from, earlier), last).micros()
}

spec fn end_of(from: Pointing, sweeps: [Sweep]) -> Pointing {
  last = sweeps.last() else return from
  last.end()
}

// A scan takes the travel to its start, and then as long as it would have once settled there.
pub proof fn travel_comes_first(antenna: Antenna, from: Pointing, sweeps: [Sweep]) {
  require not sweeps.is_empty()

  spec start = sweeps[0].start()
  spec once_settled = scan_micros(antenna, start, sweeps) - antenna.settling.micros()

  claim min(scan_micros(antenna, from, sweeps), endless)
    == min(antenna.travel_time(from, start).micros() + once_settled, endless)

  prove antenna.travel_time(start, start) == antenna.settling
  prove antenna.travel_time(from, start) >= antenna.settling
  if sweeps.size > 1 { travel_comes_first(antenna, from, sweeps[..sweeps.size - 1]) }
}
