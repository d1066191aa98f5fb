// Sweeps, and estimates of how long the antenna takes to reach them and run them.

import ./sky { Arc, Azimuth, Elevation, Width, clockwise_angle, full_turn }

// In hundredths of a degree per second.
pub type Speed = i32 where it > 0

// In hundredths of a degree per second squared.
pub type Acceleration = i32 where it > 0

// What one of the antenna's motors can do.
pub data Axis { top_speed: Speed, acceleration: Acceleration }

pub data Antenna {
  azimuth: Axis,
  elevation: Axis,
  // Allowed before every sweep, for the dish to steady and for the control program's own delays.
  settling: Duration where it >= 0s,
}

pub data Pointing { azimuth: Azimuth, elevation: Elevation }

pub type Turn = clockwise | anticlockwise

// One pass over some azimuths at a fixed elevation. It's the only time that the radar transmits.
pub data Sweep { azimuths: Arc, elevation: Elevation, turn: Turn, speed: Speed }

// Returns where the antenna has to point for the sweep to begin.
export fn Sweep.start(self) -> Pointing {
  claim result.elevation == @elevation

  azimuth = if @turn is :clockwise { @azimuths.start } else { @azimuths.end() }
  Pointing { azimuth, elevation: @elevation }
}

// Returns where the sweep leaves the antenna. A full circle ends where it starts.
export fn Sweep.end(self) -> Pointing {
  claim result.elevation == @elevation
  claim result.azimuth == beam_azimuth(self, @azimuths.width)

  azimuth = if @turn is :clockwise { @azimuths.end() } else { @azimuths.start }
  Pointing { azimuth, elevation: @elevation }
}

// Where the beam points once it has turned through `step` of the sweep.
pub spec fn beam_azimuth(sweep: Sweep, step: Int) -> Int {
  (sweep.start().azimuth + if sweep.turn is :clockwise { step } else { -step }).floor_mod(full_turn)
}

// Returns the angle between two azimuths, the short way round.
pub fn separation(a: Azimuth, b: Azimuth) -> Width {
  min(clockwise_angle(a, b), clockwise_angle(b, a))
}

const micros_per_second = 1_000_000

// Returns the time to turn through `angle` from rest to rest, rounded up.
fn Axis.time_to_turn(self, angle: Width) -> Duration {
  // The motor is never expected to beat its top speed.
  claim result.micros() * @top_speed >= angle * micros_per_second

  speed = Int(@top_speed)
  acceleration = Int(@acceleration)
  if angle * acceleration >= speed * speed {
    cruising = (angle * micros_per_second).ceil_div(speed)
    lost_in_ramps = (speed * micros_per_second).ceil_div(acceleration)
    return (cruising + lost_in_ramps) * 1us
  }

  // It has to brake before it reaches its top speed.
  squared = (4 * angle * micros_per_second * micros_per_second).ceil_div(acceleration)
  root = squared.isqrt()
  micros = if root * root < squared { root + 1 } else { root }
  proof short_turn_is_slower(angle, speed, acceleration, micros)
  micros * 1us
}

proof fn short_turn_is_slower(angle: Int, speed: Int, acceleration: Int, micros: Int) {
  require angle >= 0, speed > 0, acceleration > 0, micros >= 0
  require angle * acceleration < speed * speed
  require micros * micros * acceleration >= 4 * angle * micros_per_second * micros_per_second
  claim micros * speed >= angle * micros_per_second

  prove micros * micros * (speed * speed) >= micros * micros * (angle * acceleration)
}

// Returns the time to get from one pointing to another and settle. Both motors run at once.
pub fn Antenna.travel_time(self, from: Pointing, to: Pointing) -> Duration {
  turning = @azimuth.time_to_turn(separation(from.azimuth, to.azimuth))
  tilting = @elevation.time_to_turn((to.elevation - from.elevation).abs())
  max(turning, tilting) + @settling
}

// Returns the time to travel to a sweep and run it.
pub fn Antenna.sweep_time(self, from: Pointing, sweep: Sweep) -> Duration {
  scanning = Axis { ..@azimuth, top_speed: sweep.speed }
  @travel_time(from, sweep.start()) + scanning.time_to_turn(sweep.azimuths.width)
}

// Returns the time to run the sweeps in order, with the travel to each.
pub fn Antenna.scan_time(self, from: Pointing, sweeps: [Sweep]) -> Duration {
  // A Duration stops at its largest value.
  claim result.micros() == min(scan_micros(self, from, sweeps), 1 << 60)

  var total = 0s, pointing = from
  for done, sweep in sweeps {
    invariant pointing == end_of(from, sweeps[..done])

    total += @sweep_time(pointing, sweep)
    pointing = sweep.end()
  }

  total
}

pub spec fn scan_micros(antenna: Antenna, from: Pointing, sweeps: [Sweep]) -> Int {
  claim result >= 0

  last = sweeps.last() else return 0
  earlier = sweeps[..sweeps.size - 1]
  scan_micros(antenna, from, earlier) + antenna.sweep_time(end_of(from, earlier), last).micros()
}

spec fn end_of(from: Pointing, sweeps: [Sweep]) -> Pointing {
  last = sweeps.last() else return from
  last.end()
}
