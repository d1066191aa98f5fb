// Checks zones that reach straight up or down, on the demo's radar.

import ./helpers { cell_1, over_cell_1, parked, sector_order, survey_order, with_cells }
import ./scanchooser { Chooser }
import ./site { at, demo_site }
import ./src/reports { Detection, Request }
import ./src/settings { Settings }
import ./src/sky { Arc, Zone }

const wall = Zone { azimuths: Arc { start: 35_000, width: 2500 }, lowest: -9000, highest: 9000 }
const walled_site = Settings { ..demo_site, forbidden: [wall] }

test "a request beside a zone is refused straight up or down, and run just short of that" {
  var chooser = with_cells([cell_1], walled_site)
  sign = each(1, -1)
  vertical = Request { start: 1600, width: 33_300, elevation: sign * 9000 }
  expect chooser.request_sweep(vertical) fails :forbidden_direction

  chooser.request_sweep(Request { ..vertical, elevation: sign * 8999 })
  sweep = sector_order(edit chooser, 0s)
  expect sweep.azimuths == Arc { start: 1600, width: 33_300 } and sweep.elevation == sign * 8999
}

test "a zone that stops just short of straight up or down allows the circle there" {
  (zone, elevation) =
    each((Zone { ..wall, highest: 8999 }, 9000), (Zone { ..wall, lowest: -8999 }, -9000))
  var chooser = with_cells([cell_1], Settings { ..demo_site, forbidden: [zone] })
  chooser.request_sweep(Request { start: 0, width: 36_000, elevation })
  expect chooser.is_request_waiting()
}

test "sector scans and surveys leave out a tilt of 90° that a zone reaches, and still count" {
  var settings = walled_site
  (settings.survey.tilts, settings.sectors.pattern.tilts) = ([50, 9000], [50, 9000])
  var chooser = with_cells([cell_1], settings)

  expect sector_order(edit chooser, 0s) == over_cell_1
  chooser.finish_sweep(at(6s), over_cell_1)
  expect chooser.last_scan(1) == at(6s)

  sweep = survey_order(edit chooser, 300s)
  expect sweep.start().azimuth == 34_999 and sweep.end().azimuth == 1501
  expect sweep.turn is :anticlockwise and sweep.elevation == 50
  chooser.finish_sweep(at(320s), sweep)
  expect chooser.last_scan(1) == at(320s) and chooser.survey_due() == at(660s)
}

test "a survey whose only tilt is straight up or down is wholly forbidden by any zone there" {
  var settings = walled_site
  settings.survey.tilts = [each(9000, -9000)]
  expect Chooser.new(settings, at(300s)) fails :whole_survey_forbidden
}

test "a tilt that's straight up or down, and forbidden, brings no cell into view" {
  // The cell is hidden at 0.5°, and is nowhere near the wall.
  hill = Zone { azimuths: Arc { start: 5000, width: 3000 }, lowest: 0, highest: 100 }
  var settings = Settings { ..demo_site, forbidden: [wall, hill] }
  settings.survey.tilts = [-9000, 50, 9000]
  settings.sectors.pattern.tilts = settings.survey.tilts
  var chooser = with_cells([cell_1], settings)
  chooser.report_cell(at(0s), Detection { ..cell_1, id: 2, top: 9000 })

  expect chooser.next_order(at(0s), parked) is :wait(_)
  expect chooser.next_order(at(300s), parked) is :survey(_)
  expect chooser.cells_in_scan().is_empty()
}
