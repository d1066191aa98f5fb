// Checks which cells a scan is labeled with and counts for, on the demo's radar. Its cells may move
// away, its sweeps may be given up, and it may take so long that it's stale.

import ./helpers {
  anticlockwise, back_over_cell_1, cell_1, follow, growing_cell, over_cell_1, parked, run_sweeps,
  sector_order, steady_cell, survey_from, survey_order, with_cells,
}
import ./scanchooser { Chooser }
import ./site { at, demo_site }
import ./src/antenna { Sweep }
import ./src/reports { Detection, Position }
import ./src/settings { Settings }
import ./src/sky { Arc, full_turn }

test "a scan counts for a cell that has moved or grown only if it still touches the sector" {
  (moved, last_scan) = each(
    (growing_cell(1, 7201, 8200), 0s),
    (growing_cell(1, 7200, 8200), 9s),
    (growing_cell(1, 4800, 5799), 0s),
    (growing_cell(1, 4800, 5800), 9s),
    (Detection { ..growing_cell(1, 5000, 10_000), top: 1800 }, 9s),
  )
  var chooser = with_cells([cell_1])
  run_sweeps(edit chooser, 0s, [6s])
  last = sector_order(edit chooser, 6s)
  chooser.report_cell(at(7s), moved)
  chooser.finish_sweep(at(9s), last)
  expect chooser.last_scan(1) == at(last_scan)
}

test "each part of a split has to touch the sector by itself" {
  var chooser = with_cells([cell_1])
  run_sweeps(edit chooser, 0s, [6s])
  chooser.split_cell(1, growing_cell(1, 6000, 6500), growing_cell(2, 18_000, 19_000))
  expect chooser.last_scan(1) == at(0s) and chooser.last_scan(2) == at(0s)
  run_sweeps(edit chooser, 6s, [9s])
  expect chooser.last_scan(1) == at(9s) and chooser.last_scan(2) == at(0s)
}

test "a cell can stay in a sector that crosses north, or leave it" {
  (moved, last_scan) = each((growing_cell(1, 600, 1600), 9s), (growing_cell(1, 34_000, 35_200), 0s))
  var chooser = with_cells([growing_cell(1, 35_500, 500)], Settings { ..demo_site, forbidden: [] })
  expect sector_order(edit chooser, 0s).azimuths == Arc { start: 35_300, width: 1400 }
  run_sweeps(edit chooser, 0s, [6s])
  chooser.report_cell(at(7s), moved)
  run_sweeps(edit chooser, 7s, [9s])
  expect chooser.last_scan(1) == at(last_scan)
}

test "the sector includes the part of it that's forbidden" {
  (moved, last_scan) = each((growing_cell(1, 500, 800), 9s), (growing_cell(1, 500, 799), 0s))
  var chooser = with_cells([growing_cell(1, 1000, 2000)])
  run_sweeps(edit chooser, 0s, [6s])
  chooser.report_cell(at(7s), moved)
  run_sweeps(edit chooser, 7s, [9s])
  expect chooser.last_scan(1) == at(last_scan)
}

// These are on a grid as wide as the margin, so that a cell often just touches a sector.
type Step = Int where 0 <= it < 180
data Span { start: Step, width: Step }

fn Span.cell(self, id: u64) -> Detection { growing_cell(id, @start * 200, (@start + @width) * 200) }

// Steps through the cell, looking for an azimuth that the sweep has too.
fn touches(cell: Detection, sweep: Sweep) -> Bool {
  for azimuth in cell.start..=cell.start + cell.width by 200 {
    if (azimuth - sweep.azimuths.start).floor_mod(full_turn) <= sweep.azimuths.width { return true }
  }

  false
}

test "wherever its cells move, split or merge, a scan counts for just those that end up touching it" (
  spans: [Span; 5],
) {
  var chooser = with_cells([spans[0].cell(1)], Settings { ..demo_site, forbidden: [] })
  run_sweeps(edit chooser, 0s, [6s])
  last = sector_order(edit chooser, 6s)

  // Cell 1 moves, cell 2 splits off, and cell 3 is a merger. On the way, they all take a detour.
  detour = spans[4]
  chooser.split_cell(1, detour.cell(1), detour.cell(3))
  chooser.split_cell(3, spans[2].cell(2), detour.cell(3))
  chooser.split_cell(3, detour.cell(3), detour.cell(4))
  chooser.merge_cells(3, 4, spans[3].cell(3))
  chooser.report_cell(at(7s), spans[1].cell(1))

  cells = [spans[1].cell(1), spans[2].cell(2), spans[3].cell(3)]
  expect chooser.cells_in_scan() == cells.filter(cell => touches(cell, last)).map(cell => cell.id)

  chooser.finish_sweep(at(9s), last)
  for cell in cells {
    expect chooser.last_scan(cell.id) == at(if touches(cell, last) { 9s } else { 0s })
  }
}

test "a scan is for the cells that it took in, in rising order, until it ends or is dropped" {
  var chooser = with_cells([growing_cell(7, 6000, 7000)])
  chooser.report_cell(at(0s), growing_cell(2, 6200, 6800))
  chooser.report_cell(at(0s), steady_cell(5, 12_000, 13_000))
  expect chooser.cells_in_scan().is_empty()

  run_sweeps(edit chooser, 0s, [6s])
  chooser.report_cell(at(6s), growing_cell(3, 6200, 6800))
  expect chooser.cells_in_scan() == [2, 7]

  if each(true, false) {
    run_sweeps(edit chooser, 6s, [9s])
  } else {
    expect chooser.next_order(at(290s), parked) is :wait(_)
  }

  expect chooser.cells_in_scan().is_empty()
}

test "a survey is for every cell in view, and for none once a sweep is given up" {
  var chooser = with_cells([cell_1])
  chooser.report_cell(at(0s), growing_cell(2, 0, 1000))
  chooser.report_cell(at(0s), growing_cell(0, 12_000, 13_000))
  sweep = survey_order(edit chooser, 300s)
  expect chooser.cells_in_scan() == [0, 1]
  chooser.give_up_sweep(at(315s), sweep)
  expect chooser.cells_in_scan().is_empty()
}

test "giving up a survey's last sweep moves the schedule on, and frees the radar for storms" {
  var chooser = with_cells([cell_1])
  expect survey_from(edit chooser, 300s, given_up: 6)[6].elevation == 1600
  expect chooser.survey_due() == at(660s) and chooser.last_scan(1) == at(0s)
  expect sector_order(edit chooser, 405s) == over_cell_1
}

test "a survey goes on past a sweep that's given up, and the next one is whole and counts" {
  var chooser = with_cells([cell_1])
  sweeps = survey_from(edit chooser, 300s, given_up: 2)
  expect sweeps[3].elevation == 200
  expect sweeps[3].start().azimuth == 1501 and sweeps[3].end().azimuth == 19_999
  expect chooser.last_scan(1) == at(0s)

  expect survey_from(edit chooser, 660s) == sweeps
  expect chooser.last_scan(1) == at(765s)
}

test "a survey whose first sweep is given up before it's due goes on at once, for no cell" {
  var chooser = with_cells([cell_1])
  first = survey_order(edit chooser, 293s)
  expect first == anticlockwise(19_999, 1501, 50, speed: 2000)
  chooser.give_up_sweep(at(294s), first)

  antenna = Position { azimuth: 19_999, elevation: 50 }
  expect survey_order(edit chooser, 294s, antenna) == anticlockwise(34_999, 20_401, 50, speed: 2000)
  expect chooser.cells_in_scan().is_empty() and chooser.survey_due() == at(300s)
}

test "a sector scan goes on past a sweep that's given up, and its cell is then scanned again" {
  var chooser = with_cells([cell_1])
  expect sector_order(edit chooser, 0s) == over_cell_1
  chooser.give_up_sweep(at(6s), over_cell_1)
  expect chooser.give_up_sweep(at(6s), over_cell_1) fails :not_ordered
  expect chooser.finish_sweep(at(6s), over_cell_1) fails :not_ordered
  expect sector_order(edit chooser, 6s) == back_over_cell_1
  chooser.finish_sweep(at(9s), back_over_cell_1)
  expect chooser.last_scan(1) == at(0s)

  expect sector_order(edit chooser, 9s) == over_cell_1
  run_sweeps(edit chooser, 9s, [12s, 15s])
  expect chooser.last_scan(1) == at(15s)
}

test "a scan still counts if giving up its sweep was refused" {
  var chooser = with_cells([cell_1])
  run_sweeps(edit chooser, 0s, [6s])
  expect sector_order(edit chooser, 6s) == back_over_cell_1
  expect chooser.give_up_sweep(at(5s), back_over_cell_1) fails :time_went_back
  expect chooser.give_up_sweep(at(7s), over_cell_1) fails :not_ordered
  chooser.finish_sweep(at(9s), back_over_cell_1)
  expect chooser.last_scan(1) == at(9s)
}

test "the rest of a sector scan is dropped if giving up took so long that it no longer fits" {
  var chooser = with_cells([cell_1])
  expect sector_order(edit chooser, 0s) == over_cell_1
  chooser.give_up_sweep(at(290s), over_cell_1)
  expect chooser.next_order(at(290s), parked) is :wait(_)
  _ = survey_from(edit chooser, 300s)
  expect chooser.last_scan(1) == at(405s)
}

// The survey is first ordered at 300 s, so two periods are up at 1,020 s.
fn with_one_survey_sweep_left() -> Chooser {
  var chooser = with_cells([cell_1])
  _ = survey_from(edit chooser, 300s, count: 6)
  expect chooser.cells_in_scan() == [1]
  chooser
}

test "a survey that takes more than two periods is run to its end, but counts for no cell" {
  (ordered, finished, is_for_cell, last_scan, survey_due) = each(
    (3900s, 3921s, false, 0s, 4260s),
    (1000s, 1020s, true, 1020s, 1020s),
    (1000s, 1020s + 1us, true, 0s, 1380s),
  )
  var chooser = with_one_survey_sweep_left()
  sweep = survey_order(edit chooser, ordered)
  expect sweep.elevation == 1600 and chooser.cells_in_scan().has(1) == is_for_cell
  chooser.finish_sweep(at(finished), sweep)
  expect chooser.last_scan(1) == at(last_scan) and chooser.survey_due() == at(survey_due)

  _ = survey_from(edit chooser, survey_due)
  expect chooser.last_scan(1) == at(survey_due + 105s)
}

test "a sector scan or a visit that takes more than two periods counts for no cell" {
  (finished, last_scan) = each((720s, 720s), (720s + 1us, 0s))
  var chooser = with_cells([cell_1])
  is_visit = each(false, true)
  if is_visit { follow(edit chooser, 0s, 1, 60s) }
  expect sector_order(edit chooser, 0s) == over_cell_1

  // Ordering the first sweep again doesn't put off the limit.
  run_sweeps(edit chooser, each(0s, 3s), [6s])
  run_sweeps(edit chooser, 6s, [finished])
  expect chooser.last_scan(1) == at(last_scan)
  if is_visit { expect chooser.following(1)?.due == at(60s) }
}

test "a scan is for no cell as soon as any call gives a time past its limit" {
  var chooser = with_one_survey_sweep_left()
  late = each(0s, 1us)
  now = at(1020s + late)
  match each(0..3) {
    0 => chooser.report_cell(now, growing_cell(2, 12_000, 13_000))
    1 => chooser.follow_cell(now, 1, 60s.micros())
    else => _ = chooser.next_order(now, parked)
  }

  // A call that's refused gives no time.
  expect chooser.finish_sweep(at(1h), over_cell_1) fails :not_ordered
  expect chooser.cells_in_scan().has(1) == (late == 0s)
}
