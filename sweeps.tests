// Checks which sweeps make up an ordinary scan or a survey, on the demo's radar.

import ./helpers {
  anticlockwise, cell_1, clockwise, parked, sector_order, steady_cell, survey_from, with_cells,
}
import ./site { at, demo_site }
import ./src/antenna { Sweep }
import ./src/reports { Detection, Position }
import ./src/settings { Settings }
import ./src/sky { Arc, Zone, full_turn }

test "a tie between sectors goes by azimuth, and not by id" {
  (east, west) = each((u64(1), u64(2)), (2, 1))
  cells = [steady_cell(east, 9000, 10_000), steady_cell(west, 26_000, 27_000)]
  var chooser = with_cells(cells.sorted_by(cell => cell.id))
  south = Position { azimuth: 18_000, elevation: 50 }
  expect sector_order(edit chooser, 0s, south) == anticlockwise(10_200, 8800, 50)
}

test "a cell that's taller than every tilt counts as scanned after the highest" {
  var chooser = with_cells([Detection { ..cell_1, top: 4000 }])
  for index, tilt in [50, 150, 250, 400, 600, 800, 1100, 1400, 1800] {
    expect chooser.last_scan(1) == at(0s)
    sweep = sector_order(edit chooser, index * 5s)
    expect sweep
      == if index % 2 == 0 { clockwise(5800, 7200, tilt) } else { anticlockwise(7200, 5800, tilt) }
    chooser.finish_sweep(at(index * 5s + 5s), sweep)
  }

  expect chooser.last_scan(1) == at(45s)
}

// The town is from 350° to 15°, up to 4°. The next tilt above that is 6°.
const behind_town = Detection { ..cell_1, start: 36_000, top: 600 }

test "a cell that starts at 360°, behind the town, is scanned at the one tilt that's open" {
  var chooser = with_cells([behind_town])
  sweep = sector_order(edit chooser, 0s)
  expect sweep == clockwise(35_800, 1200, 600)
  chooser.finish_sweep(at(6s), sweep)
  expect chooser.last_scan(1) == at(6s)
}

test "a cell behind the town isn't scanned if its top is just under the tilt that's open" {
  var chooser = with_cells([Detection { ..behind_town, top: 599 }])
  expect chooser.next_order(at(0s), parked) == :wait(at(292s + 666_333us))
}

test "of two zones that are as tall, a survey's circles begin at the first from north" {
  (one, other) = each((9000, 27_000), (27_000, 9000))
  forbidden = [one, other].map(start => {
    Zone { azimuths: Arc { start, width: 400 }, lowest: -9000, highest: 1000 }
  })

  var chooser = with_cells([cell_1], Settings { ..demo_site, forbidden })
  sweeps = survey_from(edit chooser, 300s, count: 9)
  expect chooser.survey_due() == at(660s)
  expect sweeps[0] == anticlockwise(8999, 27_401, 50, speed: 2000)

  circle = Arc { start: 9000, width: full_turn }
  expect sweeps[8] == Sweep { azimuths: circle, elevation: 1600, turn: :clockwise, speed: 2000 }
}
