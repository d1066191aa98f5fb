// 20°/s and 10°/s² in azimuth, and 10°/s and 10°/s² in elevation.
const dish = Antenna {
  azimuth: Axis { top_speed: 2000, acceleration: 1000 },
  elevation: Axis { top_speed: 1000, acceleration: 1000 },
  settling: 500ms,
}

fn toward(azimuth: Azimuth, elevation: Elevation) -> Pointing { Pointing { azimuth, elevation } }

test "a long turn cruises, and a short one never reaches top speed" {
  expect dish.azimuth.time_to_turn(10_000) == 7s
  expect dish.azimuth.time_to_turn(4000) == 4s
  expect dish.azimuth.time_to_turn(1000) == 2s
  expect dish.azimuth.time_to_turn(0) == 0s
}

test "the antenna goes the short way round, past north" {
  expect dish.travel_time(toward(35_500, 0), toward(500, 0)) == 2.5s
  expect dish.travel_time(toward(500, 0), toward(35_500, 0)) == 2.5s
}

test "the slower of the two motors sets the travel time" {
  expect dish.travel_time(toward(0, 3000), toward(1000, 0)) == 4.5s
  expect dish.travel_time(toward(0, 0), toward(10_000, 3000)) == 7.5s
}

test "a scan's time is that of its sweeps and the travel to each" {
  out = Sweep {
    azimuths: Arc { start: 35_000, width: 3000 },
    elevation: 0,
    turn: :clockwise,
    speed: 1000,
  }

  back = Sweep { ..out, elevation: 250, turn: :anticlockwise }
  expect out.end() == toward(2000, 0) and back.start() == toward(2000, 250)
  expect dish.scan_time(toward(0, 0), [out, back]) == 2.5s + 4s + 1.5s + 4s
}

test "an estimate is what physics gives, rounded up" (axis: Axis, angle: Width) {
  acceleration = F64(axis.acceleration)
  peak = min(F64(axis.top_speed), (F64(angle) * acceleration).sqrt())
  seconds = if angle == 0 { 0.0 } else { F64(angle) / peak + peak / acceleration }
  expect -0.001 < F64(axis.time_to_turn(angle).micros()) - seconds * 1e6 < 2.001
}
