// Checks scans whose cells move away or whose sweeps are given up, on the demo's radar.

import ./scanchooser { Chooser }
import ./site { at, demo_site }
import ./src/antenna { Sweep }
import ./src/reports { Detection, Position }
import ./src/settings { Settings }
import ./src/sky { Arc, full_turn }

const parked = Position { azimuth: 0, elevation: 0 }

// A low, growing cell that reaches clockwise from `start` to `end`.
fn storm(id: u64, start: Int, end: Int) -> Detection {
  Detection { id, start, width: (end - start).floor_mod(full_turn), top: 100, growth: 25 }
}

// The usual cell's scan goes from 58° to 72° at 0.5°, and back at 1.5°.
fn with_cell(cell: Detection = storm(1, 6000, 7000), settings: Settings = demo_site) -> Chooser {
  var chooser = Chooser.new(settings, at(300s))
  chooser.report_cell(at(0s), cell)
  chooser
}

fn Chooser.sector_order(edit self, now: Duration) -> Sweep {
  :sector(sweep) = @next_order(at(now), parked) else panic("no sector was ordered")
  sweep
}

// Asks for a sector's sweep at one time, and finishes it at another.
fn Chooser.run_sweep(edit self, from: Duration, until: Duration) {
  sweep = @sector_order(from)
  @finish_sweep(at(until), sweep)
}

test "a scan counts for a cell that has moved or grown only if it still touches the sector" {
  (moved, last_scan) = each(
    (storm(1, 7201, 8200), 0s),
    (storm(1, 7200, 8200), 9s),
    (storm(1, 4800, 5799), 0s),
    (storm(1, 4800, 5800), 9s),
    (Detection { ..storm(1, 5000, 10_000), top: 1800 }, 9s),
  )
  var chooser = with_cell()
  chooser.run_sweep(0s, 6s)
  last = chooser.sector_order(6s)
  chooser.report_cell(at(7s), moved)
  chooser.finish_sweep(at(9s), last)
  expect chooser.last_scan(1) == at(last_scan)
}

test "each part of a split has to touch the sector by itself" {
  var chooser = with_cell()
  chooser.run_sweep(0s, 6s)
  chooser.split_cell(1, storm(1, 6000, 6500), storm(2, 18_000, 19_000))
  expect chooser.last_scan(1) == at(0s) and chooser.last_scan(2) == at(0s)
  chooser.run_sweep(6s, 9s)
  expect chooser.last_scan(1) == at(9s) and chooser.last_scan(2) == at(0s)
}

test "a cell can stay in a sector that crosses north, or leave it" {
  (moved, last_scan) = each((storm(1, 600, 1600), 9s), (storm(1, 34_000, 35_200), 0s))
  var chooser = with_cell(storm(1, 35_500, 500), Settings { ..demo_site, forbidden: [] })
  expect chooser.sector_order(0s).azimuths == Arc { start: 35_300, width: 1400 }
  chooser.run_sweep(0s, 6s)
  chooser.report_cell(at(7s), moved)
  chooser.run_sweep(7s, 9s)
  expect chooser.last_scan(1) == at(last_scan)
}

test "the sector includes the part of it that's forbidden" {
  (moved, last_scan) = each((storm(1, 500, 800), 9s), (storm(1, 500, 799), 0s))
  var chooser = with_cell(storm(1, 1000, 2000))
  chooser.run_sweep(0s, 6s)
  chooser.report_cell(at(7s), moved)
  chooser.run_sweep(7s, 9s)
  expect chooser.last_scan(1) == at(last_scan)
}

// These are on a grid as wide as the margin, so that a cell often just touches a sector.
type Step = Int where 0 <= it < 180
data Span { start: Step, width: Step }

fn Span.cell(self, id: u64) -> Detection { storm(id, @start * 200, (@start + @width) * 200) }

// Steps through the cell, looking for an azimuth that the sweep has too.
fn touches(cell: Detection, sweep: Sweep) -> Bool {
  for azimuth in cell.start..=cell.start + cell.width by 200 {
    if (azimuth - sweep.azimuths.start).floor_mod(full_turn) <= sweep.azimuths.width { return true }
  }

  false
}

test "wherever its cells move, split or merge, a scan counts for just those that end up touching it" (
  spans: [Span; 5],
) {
  var chooser = with_cell(spans[0].cell(1), Settings { ..demo_site, forbidden: [] })
  chooser.run_sweep(0s, 6s)
  last = chooser.sector_order(6s)

  // Cell 1 moves, cell 2 splits off, and cell 3 is a merger. On the way, they all take a detour.
  detour = spans[4]
  chooser.split_cell(1, detour.cell(1), detour.cell(3))
  chooser.split_cell(3, spans[2].cell(2), detour.cell(3))
  chooser.split_cell(3, detour.cell(3), detour.cell(4))
  chooser.merge_cells(3, 4, spans[3].cell(3))
  chooser.report_cell(at(7s), spans[1].cell(1))

  cells = [spans[1].cell(1), spans[2].cell(2), spans[3].cell(3)]
  expect chooser.cells_in_scan() == cells.filter(cell => touches(cell, last)).map(cell => cell.id)

  chooser.finish_sweep(at(9s), last)
  for cell in cells {
    expect chooser.last_scan(cell.id) == at(if touches(cell, last) { 9s } else { 0s })
  }
}

test "a scan is for the cells that it took in, in rising order, until it ends or is dropped" {
  var chooser = with_cell(storm(7, 6000, 7000))
  chooser.report_cell(at(0s), storm(2, 6200, 6800))
  chooser.report_cell(at(0s), Detection { ..storm(5, 12_000, 13_000), growth: 0 })
  expect chooser.cells_in_scan().is_empty()

  chooser.run_sweep(0s, 6s)
  chooser.report_cell(at(6s), storm(3, 6200, 6800))
  expect chooser.cells_in_scan() == [2, 7]

  if each(true, false) {
    chooser.run_sweep(6s, 9s)
  } else {
    expect chooser.next_order(at(290s), parked) is :wait(_)
  }

  expect chooser.cells_in_scan().is_empty()
}

test "a survey is for every cell in view, and for none once a sweep is given up" {
  var chooser = with_cell()
  chooser.report_cell(at(0s), storm(2, 0, 1000))
  chooser.report_cell(at(0s), storm(0, 12_000, 13_000))
  :survey(sweep) = chooser.next_order(at(300s), parked) else panic("no survey was ordered")
  expect chooser.cells_in_scan() == [0, 1]
  chooser.give_up_sweep(at(315s), sweep)
  expect chooser.cells_in_scan().is_empty()
}

// Reports a survey's seven sweeps 15 s apart, and returns them. One of them may be given up.
fn Chooser.survey_from(edit self, start: Duration, given_up: Int? = none) -> List<Sweep> {
  var sweeps = List<Sweep>(), now = at(start)
  for index in 0..7 {
    :survey(sweep) = @next_order(now, parked) else panic("no survey was ordered")
    now += 15s
    if index == given_up { @give_up_sweep(now, sweep) } else { @finish_sweep(now, sweep) }
    sweeps.push(sweep)
  }

  sweeps
}

const low_sweep = Sweep {
  azimuths: Arc { start: 5800, width: 1400 },
  elevation: 50,
  turn: :clockwise,
  speed: 1600,
}

const high_sweep = Sweep { ..low_sweep, elevation: 150, turn: :anticlockwise }

test "giving up a survey's last sweep moves the schedule on, and frees the radar for storms" {
  var chooser = with_cell()
  expect chooser.survey_from(300s, given_up: 6)[6].elevation == 1600
  expect chooser.survey_due() == at(660s) and chooser.last_scan(1) == at(0s)
  expect chooser.sector_order(405s) == low_sweep
}

test "a survey goes on past a sweep that's given up, and the next one is whole and counts" {
  var chooser = with_cell()
  sweeps = chooser.survey_from(300s, given_up: 2)
  expect sweeps[3].elevation == 200
  expect sweeps[3].start().azimuth == 1501 and sweeps[3].end().azimuth == 19_999
  expect chooser.last_scan(1) == at(0s)

  expect chooser.survey_from(660s) == sweeps
  expect chooser.last_scan(1) == at(765s)
}

test "a sector scan goes on past a sweep that's given up, and its cell is then scanned again" {
  var chooser = with_cell()
  expect chooser.sector_order(0s) == low_sweep
  chooser.give_up_sweep(at(6s), low_sweep)
  expect chooser.give_up_sweep(at(6s), low_sweep) fails :not_ordered
  expect chooser.finish_sweep(at(6s), low_sweep) fails :not_ordered
  expect chooser.sector_order(6s) == high_sweep
  chooser.finish_sweep(at(9s), high_sweep)
  expect chooser.last_scan(1) == at(0s)

  expect chooser.sector_order(9s) == low_sweep
  chooser.run_sweep(9s, 12s)
  chooser.run_sweep(12s, 15s)
  expect chooser.last_scan(1) == at(15s)
}

test "a scan still counts if giving up its sweep was refused" {
  var chooser = with_cell()
  chooser.run_sweep(0s, 6s)
  expect chooser.sector_order(6s) == high_sweep
  expect chooser.give_up_sweep(at(5s), high_sweep) fails :time_went_back
  expect chooser.give_up_sweep(at(7s), low_sweep) fails :not_ordered
  chooser.finish_sweep(at(9s), high_sweep)
  expect chooser.last_scan(1) == at(9s)
}

test "the rest of a sector scan is dropped if giving up took so long that it no longer fits" {
  var chooser = with_cell()
  expect chooser.sector_order(0s) == low_sweep
  chooser.give_up_sweep(at(290s), low_sweep)
  expect chooser.next_order(at(290s), parked) is :wait(_)
  _ = chooser.survey_from(300s)
  expect chooser.last_scan(1) == at(405s)
}

// The survey is first ordered at 300 s, so two periods are up at 1,020 s.
fn with_one_survey_sweep_left() -> Chooser {
  var chooser = with_cell()
  for index in 0..6 {
    now = at(300s + index * 15s)
    :survey(sweep) = chooser.next_order(now, parked) else panic("no survey was ordered")
    chooser.finish_sweep(now + 15s, sweep)
  }

  expect chooser.cells_in_scan() == [1]
  chooser
}

test "a survey that takes more than two periods is run to its end, but counts for no cell" {
  (ordered, finished, is_for_cell, last_scan, survey_due) = each(
    (3900s, 3921s, false, 0s, 4260s),
    (1000s, 1020s, true, 1020s, 1020s),
    (1000s, 1020s + 1us, true, 0s, 1380s),
  )
  var chooser = with_one_survey_sweep_left()
  :survey(sweep) = chooser.next_order(at(ordered), parked) else panic("no survey was ordered")
  expect sweep.elevation == 1600 and chooser.cells_in_scan().has(1) == is_for_cell
  chooser.finish_sweep(at(finished), sweep)
  expect chooser.last_scan(1) == at(last_scan) and chooser.survey_due() == at(survey_due)

  _ = chooser.survey_from(survey_due)
  expect chooser.last_scan(1) == at(survey_due + 105s)
}

test "a sector scan or a visit that takes more than two periods counts for no cell" {
  (finished, last_scan) = each((720s, 720s), (720s + 1us, 0s))
  var chooser = with_cell()
  is_visit = each(false, true)
  if is_visit { chooser.follow_cell(at(0s), 1, 60s.micros()) }
  expect chooser.sector_order(0s) == low_sweep

  // Ordering the first sweep again doesn't put off the limit.
  chooser.run_sweep(each(0s, 3s), 6s)
  chooser.run_sweep(6s, finished)
  expect chooser.last_scan(1) == at(last_scan)
  if is_visit { expect chooser.following(1)?.due == at(60s) }
}

test "a scan is for no cell as soon as any call gives a time past its limit" {
  var chooser = with_one_survey_sweep_left()
  late = each(0s, 1us)
  now = at(1020s + late)
  match each(0..3) {
    0 => chooser.report_cell(now, storm(2, 12_000, 13_000))
    1 => chooser.follow_cell(now, 1, 60s.micros())
    else => _ = chooser.next_order(now, parked)
  }

  // A call that's refused gives no time.
  expect chooser.finish_sweep(at(1h), low_sweep) fails :not_ordered
  expect chooser.cells_in_scan().has(1) == (late == 0s)
}
