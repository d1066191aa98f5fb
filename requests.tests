// Checks how extra sweeps are requested and run, on the demo's radar.

import ./helpers {
  back_over_cell_1, cell_1, cell_2, clockwise, follow, over_cell_1, over_cell_2, parked, run_sweeps,
  sector_order, survey_from, survey_order, with_cells,
}
import ./scanchooser { Chooser }
import ./site { at, demo_site }
import ./src/antenna { Sweep }
import ./src/reports { Detection, Position, Request }
import ./src/settings { Settings }
import ./src/sky { Arc, Zone, full_turn }

const gauges = Request { start: 10_000, width: 2000, elevation: 300 }
const calibration = Request { start: 36_000, width: 36_000, elevation: 9000 }

test "a request waits until it's withdrawn, and withdrawing again does nothing" {
  var chooser = with_cells([cell_1, cell_2])
  expect not chooser.is_request_waiting()
  chooser.request_sweep(each(gauges, calibration, Request { ..gauges, width: 0, elevation: -8999 }))
  expect chooser.is_request_waiting()
  for _ in 0..2 {
    chooser.withdraw_request()
    expect not chooser.is_request_waiting()
  }
}

test "a request with an angle out of range is refused" {
  var chooser = with_cells([cell_1, cell_2])
  (least, most) = (Int.min_value(), Int.max_value())
  bad = each(
    Request { ..gauges, start: -1 },
    Request { ..gauges, start: 36_001 },
    Request { ..gauges, width: -1 },
    Request { ..gauges, width: 36_001 },
    Request { ..gauges, elevation: -9001 },
    Request { ..gauges, elevation: 9001 },
    Request { start: least, width: least, elevation: least },
    Request { start: most, width: most, elevation: most },
  )
  expect chooser.request_sweep(bad) fails :bad_angle
  expect not chooser.is_request_waiting()
}

// The town is from 350° to 15°, up to 4°. The mast is from 200° to 204°, up to 10°.
test "a request that touches a zone is refused, and one that just misses it isn't" {
  (touching, missing) = each(
    (Request { ..gauges, start: 33_000 }, Request { ..gauges, start: 32_999 }),
    (Request { ..gauges, start: 1500 }, Request { ..gauges, start: 1501 }),
    (Request { ..gauges, start: 20_200, width: 0 }, Request { ..gauges, start: 20_401, width: 0 }),
    (Request { ..gauges, start: 36_000 }, Request { ..gauges, start: 36_000, elevation: 401 }),
    // Both ends are in open sky, on either side of north.
    (
      Request { start: 34_000, width: 4000, elevation: 400 },
      Request { start: 34_000, width: 4000, elevation: 401 },
    ),
    (Request { ..calibration, elevation: 1000 }, Request { ..calibration, elevation: 1001 }),
  )
  var chooser = with_cells([cell_1, cell_2])
  expect chooser.request_sweep(touching) fails :forbidden_direction
  expect not chooser.is_request_waiting()
  chooser.request_sweep(missing)
  expect chooser.is_request_waiting()
}

test "a zone for the ground refuses a request below the horizon, and allows one along it" {
  ground = Zone { azimuths: Arc { start: 0, width: full_turn }, lowest: -9000, highest: -1 }
  settings = Settings { ..demo_site, forbidden: demo_site.forbidden + [ground] }
  var chooser = with_cells([cell_1], settings)
  expect chooser.request_sweep(Request { ..gauges, elevation: -1 }) fails :forbidden_direction
  chooser.request_sweep(Request { ..gauges, elevation: 0 })
  expect sector_order(edit chooser, 0s) == clockwise(10_000, 12_000, 0)
}

const over_gauges = clockwise(10_000, 12_000, 300)

test "the calibration circle comes first, is for no cell, and is run once" {
  var chooser = with_cells([cell_1, cell_2])
  chooser.request_sweep(calibration)
  circle = sector_order(edit chooser, 0s)
  expect circle
    == Sweep { ..over_gauges, azimuths: Arc { start: 0, width: 36_000 }, elevation: 9000 }
  expect not chooser.is_request_waiting() and chooser.cells_in_scan().is_empty()

  chooser.finish_sweep(at(30s), circle)
  expect chooser.finish_sweep(at(30s), circle) fails :not_ordered
  expect sector_order(edit chooser, 30s) == over_cell_1
}

test "an extra sweep doesn't count for a cell that it passes over" {
  var chooser = with_cells([cell_1, cell_2])
  chooser.report_cell(at(0s), Detection { ..cell_1, top: 50 })

  // Nor does it if the scan before it was for that cell.
  if each(false, true) {
    expect sector_order(edit chooser, 0s) == over_cell_1
    chooser.finish_sweep(at(0s), over_cell_1)
  }

  chooser.request_sweep(Request { start: 5000, width: 3000, elevation: 50 })
  sweep = sector_order(edit chooser, 0s)
  expect sweep == clockwise(5000, 8000, 50)
  expect chooser.cells_in_scan().is_empty()
  chooser.finish_sweep(at(7s), sweep)
  expect chooser.last_scan(1) == at(0s)
}

test "a request waits for the scan that's under way, which still counts" {
  var chooser = with_cells([cell_1, cell_2])
  expect sector_order(edit chooser, 0s) == over_cell_1
  chooser.request_sweep(gauges)
  chooser.finish_sweep(at(6s), over_cell_1)

  expect sector_order(edit chooser, 6s) == back_over_cell_1 and chooser.is_request_waiting()
  chooser.finish_sweep(at(9s), back_over_cell_1)
  expect chooser.last_scan(1) == at(9s)
  expect sector_order(edit chooser, 9s) == over_gauges
}

test "an extra sweep comes before a visit, and runs clockwise wherever the antenna is" {
  var chooser = with_cells([cell_1, cell_2])
  follow(edit chooser, 0s, 2, 60s)
  chooser.request_sweep(gauges)
  expect sector_order(edit chooser, 0s, Position { ..parked, azimuth: 12_500 }) == over_gauges
  expect chooser.following(2)?.due == at(0s)

  chooser.finish_sweep(at(8s), over_gauges)
  expect sector_order(edit chooser, 8s) == over_cell_2 and chooser.following(2)?.due == at(68s)
}

test "an extra sweep may run past a due time, where an ordinary scan may not" {
  var chooser = with_cells([cell_1, cell_2])
  follow(edit chooser, 0s, 2, 60s)
  for time in [8s, 11s] {
    chooser.finish_sweep(at(time), sector_order(edit chooser, time))
  }

  expect chooser.next_order(at(67s), parked) == :wait(at(68s))
  chooser.request_sweep(gauges)
  expect sector_order(edit chooser, 67s) == over_gauges and chooser.following(2)?.due == at(68s)
}

test "a new request replaces the one that's waiting, and a withdrawal leaves neither" {
  var chooser = with_cells([cell_1, cell_2])
  chooser.request_sweep(gauges)
  chooser.request_sweep(Request { start: 24_000, width: 1000, elevation: 700 })
  if each(true, false) {
    sweep = sector_order(edit chooser, 0s)
    expect sweep == clockwise(24_000, 25_000, 700)
    chooser.finish_sweep(at(8s), sweep)
    expect sector_order(edit chooser, 8s) == over_cell_1
  } else {
    for _ in 0..2 { chooser.withdraw_request() }
    expect not chooser.is_request_waiting() and sector_order(edit chooser, 0s) == over_cell_1
  }
}

test "an extra sweep is ordered again until it's given up, and then only if it's requested again" {
  var chooser = with_cells([cell_1, cell_2])
  chooser.request_sweep(gauges)
  expect sector_order(edit chooser, 0s) == over_gauges
  if each(false, true) { chooser.withdraw_request() }
  expect sector_order(edit chooser, 2s) == over_gauges

  is_requested_again = each(false, true)
  if is_requested_again { chooser.request_sweep(gauges) }
  chooser.give_up_sweep(at(4s), over_gauges)
  expect sector_order(edit chooser, 4s)
    == if is_requested_again { over_gauges } else { over_cell_1 }
}

test "a new request doesn't replace an extra sweep that's under way" {
  var chooser = with_cells([cell_1, cell_2])
  chooser.request_sweep(gauges)
  expect sector_order(edit chooser, 0s) == over_gauges
  chooser.request_sweep(calibration)
  expect sector_order(edit chooser, 2s) == over_gauges and chooser.is_request_waiting()
  chooser.finish_sweep(at(8s), over_gauges)
  expect sector_order(edit chooser, 8s).elevation == 9000
}

test "a request that's refused leaves the one that's waiting" {
  var chooser = with_cells([cell_1, cell_2])
  chooser.request_sweep(gauges)
  most = Int.max_value()
  for bad in [
    Request { ..gauges, start: 36_001 },
    Request { ..gauges, width: -1 },
    Request { ..gauges, elevation: 9001 },
    Request { start: most, width: most, elevation: most },
  ] {
    expect chooser.request_sweep(bad) fails :bad_angle
  }

  expect chooser.request_sweep(Request { ..gauges, start: 0 }) fails :forbidden_direction
  expect sector_order(edit chooser, 0s) == over_gauges
}

test "a request that doesn't fit holds nothing up, and is run after the survey" {
  var chooser = with_cells([cell_1, cell_2])
  is_following = each(false, true)
  if is_following { follow(edit chooser, 0s, 2, 60s) }
  chooser.request_sweep(calibration)
  expect sector_order(edit chooser, 270s) == if is_following { over_cell_2 } else { over_cell_1 }
  expect chooser.next_order(at(290s), parked) is :wait(_)

  _ = survey_from(edit chooser, 300s)
  expect chooser.is_request_waiting()
  circle = sector_order(edit chooser, 405s)
  expect circle.elevation == 9000
  chooser.finish_sweep(at(440s), circle)
  expect chooser.last_scan(each(u64(1), 2)) == at(405s)
}

test "an extra sweep that falls behind is dropped for the survey, and is run after it" {
  var chooser = with_cells([cell_1, cell_2])
  chooser.request_sweep(gauges)
  expect sector_order(edit chooser, 280s) == over_gauges
  expect chooser.next_order(at(290s), parked) is :wait(_)
  expect chooser.finish_sweep(at(290s), over_gauges) fails :not_ordered

  _ = survey_from(edit chooser, 300s)
  expect chooser.is_request_waiting() and sector_order(edit chooser, 405s) == over_gauges
}

// The circle is ordered at 260 s, and no longer fits at 264 s.
fn with_circle_under_way() -> (Chooser, Sweep) {
  var chooser = with_cells([cell_1])
  chooser.request_sweep(calibration)
  circle = sector_order(edit chooser, 260s)
  expect circle.elevation == 9000
  (chooser, circle)
}

test "an extra sweep waits again from the order that drops it, whatever was withdrawn before" {
  var (chooser, circle) = with_circle_under_way()
  if each(false, true) {
    if each(false, true) { chooser.request_sweep(gauges) }
    chooser.withdraw_request()
  }

  if each(true, false) {
    expect sector_order(edit chooser, 264s) == over_cell_1
  } else {
    expect chooser.next_order(at(300s), parked) is :survey(_)
  }

  expect chooser.is_request_waiting()
  _ = survey_from(edit chooser, 300s)
  expect sector_order(edit chooser, 405s) == circle and not chooser.is_request_waiting()
}

test "a visit takes over from an extra sweep that's dropped, which goes on waiting" {
  var (chooser, _) = with_circle_under_way()
  follow(edit chooser, 262s, 1, 60s)
  expect sector_order(edit chooser, 264s) == over_cell_1
  expect chooser.cells_in_scan() == [1] and chooser.following(1)?.due == at(324s)
  expect chooser.is_request_waiting()

  chooser.finish_sweep(at(270s), over_cell_1)
  run_sweeps(edit chooser, 270s, [273s])
  expect chooser.last_scan(1) == at(273s) and chooser.is_request_waiting()
}

test "an extra sweep that has gone back to waiting can be withdrawn" {
  var (chooser, _) = with_circle_under_way()
  expect sector_order(edit chooser, 264s) == over_cell_1
  chooser.withdraw_request()
  _ = survey_from(edit chooser, 300s)
  expect sector_order(edit chooser, 405s) == over_cell_1
}

test "an extra sweep that's dropped is forgotten if another request is waiting" {
  var (chooser, _) = with_circle_under_way()
  chooser.request_sweep(gauges)
  if each(true, false) {
    expect sector_order(edit chooser, 264s) == over_gauges and not chooser.is_request_waiting()
    chooser.finish_sweep(at(272s), over_gauges)
    _ = survey_from(edit chooser, 300s)
    expect sector_order(edit chooser, 405s) == over_cell_1
  } else {
    _ = survey_from(edit chooser, 300s)
    expect sector_order(edit chooser, 405s) == over_gauges and not chooser.is_request_waiting()
  }
}

test "an extra sweep that's passed back isn't made up, even if it no longer fitted" {
  var (chooser, circle) = with_circle_under_way()
  if each(true, false) {
    chooser.give_up_sweep(at(264s), circle)
  } else {
    chooser.finish_sweep(at(299s), circle)
  }

  _ = survey_from(edit chooser, 300s)
  expect sector_order(edit chooser, 405s) == over_cell_1
}

// Its sector scans turn at 1° a second, so a circle takes longer than the survey's period.
fn slow_site() -> Settings {
  var settings = demo_site
  settings.sectors.pattern.speed = 100
  settings
}

test "a request that can never fit is refused, and leaves the one that's waiting" {
  var chooser = with_cells([cell_1, cell_2], slow_site())
  chooser.request_sweep(gauges)
  width = each(36_000, 29_000, 24_008)
  expect chooser.request_sweep(Request { ..calibration, width }) fails :sweep_too_long
  expect sector_order(edit chooser, 0s) == Sweep { ..over_gauges, speed: 100 }
}

test "whether a request is too long doesn't depend on how far off the next survey is" {
  var chooser = Chooser.new(slow_site(), at(each(0s, 300s, 1h)))
  if each(false, true) { chooser.report_cell(at(0s), cell_1) }
  for width in [36_000, 24_008] {
    expect chooser.request_sweep(Request { ..calibration, width }) fails :sweep_too_long
  }

  chooser.request_sweep(Request { ..calibration, width: 24_007 })
  expect chooser.is_request_waiting()
}

test "the widest request that's accepted only just fits after a survey that's on time" {
  settings = slow_site()
  var chooser = Chooser.new(settings, at(0s))
  first = survey_order(edit chooser, -500ms)

  // Each request that's accepted replaces a narrower one.
  for width in 20_000..=26_000 {
    _ = chooser.request_sweep(Request { ..calibration, width }) catch :sweep_too_long { break }
  }

  // The antenna has settled at the survey's start just as it's due.
  var now = -500ms, pointing = first.start()
  for _ in 0..7 {
    sweep = survey_order(edit chooser, now)
    now += settings.antenna.sweep_time(pointing, sweep)
    pointing = sweep.end()
    chooser.finish_sweep(at(now), sweep)
  }

  // One more step of width would take about 10 ms.
  (delay, fits) = each((0s, true), (11ms, false))
  antenna = Position { azimuth: pointing.azimuth, elevation: pointing.elevation }
  expect chooser.is_request_waiting()
  expect (chooser.next_order(at(now + delay), antenna) is :sector(_)) == fits
}
