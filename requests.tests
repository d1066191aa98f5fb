// Checks how extra sweeps are requested and run, on the demo's radar.

import ./scanchooser { Chooser }
import ./site { at, demo_site }
import ./src/reports { Detection, Request }
import ./src/settings { Settings }

const cell_1 = Detection { id: 1, start: 6000, width: 1000, top: 100, growth: 25 }
const cell_2 = Detection { id: 2, start: 12_000, width: 1000, top: 100, growth: 0 }

const gauges = Request { start: 10_000, width: 2000, elevation: 300 }
const calibration = Request { start: 36_000, width: 36_000, elevation: 9000 }

fn with_two_cells(settings: Settings = demo_site) -> Chooser {
  var chooser = Chooser.new(settings, at(300s))
  for cell in [cell_1, cell_2] { chooser.report_cell(at(0s), cell) }
  chooser
}

test "a request waits until it's withdrawn, and withdrawing again does nothing" {
  var chooser = with_two_cells()
  expect not chooser.is_request_waiting()
  chooser.request_sweep(each(gauges, calibration, Request { ..gauges, width: 0, elevation: -9000 }))
  expect chooser.is_request_waiting()
  for _ in 0..2 {
    chooser.withdraw_request()
    expect not chooser.is_request_waiting()
  }
}

test "a request with an angle out of range is refused" {
  var chooser = with_two_cells()
  (least, most) = (Int.min_value(), Int.max_value())
  bad = each(
    Request { ..gauges, start: -1 },
    Request { ..gauges, start: 36_001 },
    Request { ..gauges, width: -1 },
    Request { ..gauges, width: 36_001 },
    Request { ..gauges, elevation: -9001 },
    Request { ..gauges, elevation: 9001 },
    Request { start: least, width: least, elevation: least },
    Request { start: most, width: most, elevation: most },
  )
  expect chooser.request_sweep(bad) fails :bad_angle
  expect not chooser.is_request_waiting()
}

// The town is from 350° to 15°, up to 4°. The mast is from 200° to 204°, up to 10°.
test "a request that touches a zone is refused, and one that just misses it isn't" {
  (touching, missing) = each(
    (Request { ..gauges, start: 33_000 }, Request { ..gauges, start: 32_999 }),
    (Request { ..gauges, start: 1500 }, Request { ..gauges, start: 1501 }),
    (Request { ..gauges, start: 20_200, width: 0 }, Request { ..gauges, start: 20_401, width: 0 }),
    (Request { ..gauges, start: 36_000 }, Request { ..gauges, start: 36_000, elevation: 401 }),
    // Both ends are in open sky, on either side of north.
    (
      Request { start: 34_000, width: 4000, elevation: 400 },
      Request { start: 34_000, width: 4000, elevation: 401 },
    ),
    (Request { ..calibration, elevation: 1000 }, Request { ..calibration, elevation: 1001 }),
  )
  var chooser = with_two_cells()
  expect chooser.request_sweep(touching) fails :forbidden_direction
  expect not chooser.is_request_waiting()
  chooser.request_sweep(missing)
  expect chooser.is_request_waiting()
}
