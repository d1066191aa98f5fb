// What an antenna can do in a given time, which is what its estimates are proved against. They work
// from an angle to a time, and this works the other way, so that the two can't share a mistake.

import ./antenna { Antenna, Axis, Pointing, Sweep }

const second = 1_000_000

// Whether a motor can turn through `angle` in this time, from rest to rest. It gets furthest by
// speeding up as hard as it can, and braking as late as it can.
pub spec fn can_turn(axis: Axis, angle: Int, micros: Int) -> Bool {
  speed = Int(axis.top_speed)
  acceleration = Int(axis.acceleration)
  if micros < 0 { return false }

  if acceleration * micros <= 2 * speed * second {
    // It has to brake at half time, and covers at²/4.
    acceleration * micros * micros >= 4 * angle * second * second
  } else {
    // It cruises between two ramps, and covers vt - v²/a.
    acceleration * speed * micros - speed * speed * second >= acceleration * angle * second
  }
}

// Whether both motors can get there, by either way round, and leave time for the dish to settle.
pub spec fn can_travel(antenna: Antenna, from: Pointing, to: Pointing, micros: Int) -> Bool {
  moving = micros - antenna.settling.micros()
  apart = (to.azimuth - from.azimuth).abs()
  can_turn(antenna.azimuth, min(apart, 36_000 - apart), moving)
    and can_turn(antenna.elevation, (to.elevation - from.elevation).abs(), moving)
}

// Whether the antenna can run a sweep from rest to rest, without going over the sweep's speed.
pub spec fn can_run(antenna: Antenna, sweep: Sweep, micros: Int) -> Bool {
  motor = Axis { top_speed: sweep.speed, acceleration: antenna.azimuth.acceleration }
  can_turn(motor, sweep.azimuths.width, micros)
}

pub proof fn more_time_is_enough(axis: Axis, angle: Int, less: Int, more: Int) {
  about can_turn(axis, angle, less), can_turn(axis, angle, more)
  claim if less <= more and can_turn(axis, angle, less) { can_turn(axis, angle, more) }
}

// No turn is quicker than it would be for a motor with no top speed.
pub proof fn ramps_take_time(axis: Axis, angle: Int, micros: Int) {
  claim if can_turn(axis, angle, micros) {
    axis.acceleration * micros * micros >= 4 * angle * second * second
  }

  spec excess = axis.acceleration * micros - 2 * axis.top_speed * second
  prove excess * excess >= 0
}

// A turn that's long enough to reach top speed can't be made any sooner by braking at half time.
pub proof fn long_turn_cruises(axis: Axis, angle: Int, micros: Int) {
  spec speed = Int(axis.top_speed)
  spec acceleration = Int(axis.acceleration)

  claim if angle * acceleration >= speed * speed and can_turn(axis, angle, micros) {
    acceleration * speed * micros >= (acceleration * angle + speed * speed) * second
  }

  if angle * acceleration >= speed * speed
      and can_turn(axis, angle, micros)
      and acceleration * micros <= 2 * speed * second {
    prove (acceleration * micros) * (acceleration * micros)
      >= 4 * (angle * acceleration) * second * second
  }
}
