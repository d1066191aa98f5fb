// Checks how chosen storms are followed, on the demo's radar.

import ./helpers {
  anticlockwise, back_over_cell_1, cell_1, cell_2, clockwise, follow, over_cell_1, over_cell_2,
  parked, run_sweeps, sector_order, steady_cell, survey_from, with_cells,
}
import ./scanchooser { Chooser }
import ./site { at, demo_site }
import ./src/following { Following }
import ./src/reports { Detection }

fn followed(interval: Duration, due: Duration) -> Following { Following { interval, due: at(due) } }

test "a cell that's followed is due at once, and a report doesn't change that" {
  var chooser = with_cells([cell_1, cell_2])
  interval = each(1s, 1h)
  follow(edit chooser, 5s, 2, interval)
  expect chooser.report_cell(at(4s), steady_cell(2, 12_500, 14_000)) fails :time_went_back
  chooser.report_cell(at(9s), steady_cell(2, 12_500, 14_000))
  expect chooser.following(2) == followed(interval, due: 5s)
  expect chooser.following(each(u64(1), 9)) is none
}

test "following a cell again doesn't put it off, but stopping forgets its due time" {
  var chooser = with_cells([cell_1, cell_2])
  follow(edit chooser, 5s, 2, 60s)
  follow(edit chooser, 20s, 2, 90s)
  expect chooser.following(2) == followed(90s, due: 5s)
  chooser.stop_following(2)
  follow(edit chooser, 30s, 2, 90s)
  expect chooser.following(2) == followed(90s, due: 30s)
}

test "an interval that's out of range is refused" {
  var chooser = with_cells([cell_1, cell_2])
  micros = each(Int.min_value(), -60_000_000, 0, 999_999, 3_600_000_001, Int.max_value())
  expect chooser.follow_cell(at(0s), 2, micros) fails :bad_interval
  expect chooser.following(2) is none
}

test "both parts of a split are followed, whichever ids they have" {
  var chooser = with_cells([cell_1, cell_2])
  follow(edit chooser, 5s, 2, 60s)
  (first, second) = each((u64(3), u64(4)), (2, 3), (3, 2))
  chooser.split_cell(2, steady_cell(first, 12_000, 12_400), steady_cell(second, 12_600, 13_000))
  expect chooser.following(each(first, second)) == followed(60s, due: 5s)
}

test "a merged cell gets the shorter interval and the earlier due time of its followed halves" {
  var chooser = with_cells([cell_1, cell_2])
  (follows_1, follows_2, merged) = each<(Bool, Bool, Following?)>(
    (false, false, none),
    (true, false, followed(90s, due: 5s)),
    (false, true, followed(60s, due: 7s)),
    (true, true, followed(60s, due: 5s)),
  )
  if follows_1 { follow(edit chooser, 5s, 1, 90s) }
  if follows_2 { follow(edit chooser, 7s, 2, 60s) }

  (first, second) = each((u64(1), u64(2)), (2, 1))
  id = each(u64(1), 2, 3)
  chooser.merge_cells(first, second, steady_cell(id, 6000, 13_000))
  expect chooser.following(id) == merged
}

fn after_first_visit() -> Chooser {
  var chooser = with_cells([cell_1, cell_2])
  follow(edit chooser, 0s, 2, 60s)
  run_sweeps(edit chooser, 0s, [8s, 11s])
  chooser
}

test "with nothing followed, the growing cell is scanned first" {
  var chooser = with_cells([cell_1, cell_2])
  expect sector_order(edit chooser, 0s) == over_cell_1 and chooser.cells_in_scan() == [1]
}

test "a followed cell is visited first, and its due time moves on as the visit is first ordered" {
  var chooser = with_cells([cell_1, cell_2])
  follow(edit chooser, 0s, 2, 60s)
  expect sector_order(edit chooser, 0s) == over_cell_2 and chooser.cells_in_scan() == [2]
  expect chooser.following(2) == followed(60s, due: 60s)

  run_sweeps(edit chooser, 0s, [8s, 11s])
  expect chooser.last_scan(2) == at(11s) and chooser.following(2) == followed(60s, due: 60s)
  expect chooser.cells_in_scan().is_empty()
}

test "a visit's sweep that's ordered again moves no due time, even one that has come" {
  var chooser = with_cells([cell_1, cell_2])
  follow(edit chooser, 0s, 2, 1s)
  expect sector_order(edit chooser, 0s) == over_cell_2
    and sector_order(edit chooser, 5s) == over_cell_2
  expect chooser.following(2) == followed(1s, due: 1s)
}

test "a due cell that doesn't fit holds nothing up, and stays due through the survey" {
  var chooser = with_cells([cell_1, cell_2])
  chooser.report_cell(at(0s), Detection { ..cell_2, top: 1800 })
  follow(edit chooser, 0s, 2, 60s)
  expect sector_order(edit chooser, 280s) == over_cell_1
  run_sweeps(edit chooser, 280s, [286s, 289s])

  expect chooser.next_order(at(300s), parked) is :survey(_)
  expect chooser.cells_in_scan() == [1, 2]
  _ = survey_from(edit chooser, 300s)
  expect chooser.last_scan(2) == at(405s) and chooser.following(2) == followed(60s, due: 0s)
  expect sector_order(edit chooser, 405s) == over_cell_2
  expect chooser.following(2) == followed(60s, due: 465s)
}

test "the parts of a split share a visit if they're neighbors" {
  var chooser = after_first_visit()
  chooser.split_cell(2, steady_cell(2, 12_000, 12_400), steady_cell(3, 12_600, 13_000))
  part = each(u64(2), 3)
  expect chooser.following(part) == followed(60s, due: 60s)
  expect sector_order(edit chooser, 60s) == over_cell_2 and chooser.cells_in_scan() == [2, 3]
  expect chooser.following(part) == followed(60s, due: 120s)
}

test "parts that are far apart are visited in turn, from the lowest id" {
  var chooser = after_first_visit()
  chooser.split_cell(2, steady_cell(2, 12_000, 12_400), steady_cell(3, 25_000, 25_400))
  expect sector_order(edit chooser, 60s) == clockwise(11_800, 12_600, 50)
  expect chooser.following(2) == followed(60s, due: 120s)
  expect chooser.following(3) == followed(60s, due: 60s)

  run_sweeps(edit chooser, 60s, [68s, 71s])
  expect sector_order(edit chooser, 71s) == anticlockwise(25_600, 24_800, 50)
  expect chooser.following(3) == followed(60s, due: 131s)
}

test "a due cell in a visit's margin counts as scanned, but stays due" {
  var settings = demo_site
  settings.sectors.neighbor_gap = 0
  var chooser = with_cells([cell_2, steady_cell(3, 13_100, 13_200)], settings)
  for id in [u64(2), 3] { follow(edit chooser, 0s, id, 60s) }
  expect sector_order(edit chooser, 0s) == over_cell_2 and chooser.cells_in_scan() == [2, 3]
  expect chooser.following(3) == followed(60s, due: 0s)
}

test "a merger keeps a visited cell's interval, and a removal ends its following" {
  var chooser = after_first_visit()
  follows_both = each(true, false)
  if follows_both { follow(edit chooser, 11s, 1, 90s) }
  chooser.merge_cells(1, 2, steady_cell(3, 6000, 13_000))
  expect chooser.following(3) == followed(60s, due: if follows_both { 11s } else { 60s })

  chooser.remove_cell(3)
  chooser.report_cell(at(11s), steady_cell(3, 6000, 13_000))
  expect chooser.following(3) is none
}

test "a visit that's given up counts for no cell, and isn't made up" {
  var chooser = with_cells([cell_1, cell_2])
  follow(edit chooser, 0s, 2, 60s)
  sweep = sector_order(edit chooser, 0s)
  chooser.give_up_sweep(at(8s), sweep)
  expect chooser.cells_in_scan().is_empty()

  run_sweeps(edit chooser, 8s, [11s])
  expect chooser.last_scan(2) == at(0s) and chooser.following(2) == followed(60s, due: 60s)
  expect sector_order(edit chooser, 11s) == over_cell_1
}

test "a visit goes on, and counts, if its cell stops being followed" {
  var chooser = with_cells([cell_1])
  follow(edit chooser, 0s, 1, 60s)
  run_sweeps(edit chooser, 0s, [6s])
  chooser.stop_following(1)
  expect chooser.cells_in_scan() == [1]

  expect sector_order(edit chooser, 6s) == back_over_cell_1
  chooser.finish_sweep(at(9s), back_over_cell_1)
  expect chooser.last_scan(1) == at(9s) and chooser.following(1) is none
}

test "a visit that falls behind is dropped for the survey, and isn't made up" {
  var chooser = with_cells([cell_1, cell_2])
  follow(edit chooser, 0s, 2, 1h)
  run_sweeps(edit chooser, 270s, [290s])
  expect chooser.next_order(at(290s), parked) is :wait(_)
  expect chooser.last_scan(2) == at(0s) and chooser.following(2) == followed(1h, due: 1h + 270s)
}

test "a due cell that's out of view holds nothing up, and a visit interrupts no scan" {
  var chooser = with_cells([cell_1, cell_2])
  chooser.report_cell(at(0s), steady_cell(3, 0, 1000))
  follow(edit chooser, 0s, 3, 60s)
  sweep = sector_order(edit chooser, 0s)
  expect sector_order(edit chooser, 0s) == over_cell_1

  follow(edit chooser, 3s, 2, 60s)
  chooser.finish_sweep(at(6s), sweep)
  expect sector_order(edit chooser, 6s) == back_over_cell_1
  run_sweeps(edit chooser, 6s, [9s])
  expect sector_order(edit chooser, 9s) == over_cell_2
  expect chooser.following(2) == followed(60s, due: 69s)
  expect chooser.following(3) == followed(60s, due: 0s)
}

test "refusals change nothing, and a shorter interval brings the due time forward" {
  var chooser = after_first_visit()
  expect follow(edit chooser, 12s, 9, 60s) fails :unknown_cell
  expect chooser.stop_following(9) fails :unknown_cell
  expect follow(edit chooser, 10s, 2, 60s) fails :time_went_back
  for micros in [999_999, 3_600_000_001, Int.max_value()] {
    expect chooser.follow_cell(at(12s), 2, micros) fails :bad_interval
  }

  expect chooser.following(2) == followed(60s, due: 60s)
  expect sector_order(edit chooser, 11s) == over_cell_1

  follow(edit chooser, 12s, 2, 3600s)
  expect chooser.following(2) == followed(3600s, due: 60s)
  follow(edit chooser, 13s, 2, 1s)
  expect chooser.following(2) == followed(1s, due: 14s)
  for _ in 0..2 { chooser.stop_following(2) }
  expect chooser.following(2) is none
}

test "an ordinary scan may end just as a visit falls due" {
  var chooser = after_first_visit()
  expect sector_order(edit chooser, 51s + 700_268us) == over_cell_1
}

test "the radar waits for a visit if no scan would end in time" {
  var chooser = after_first_visit()
  expect chooser.next_order(at(51s + 700_269us), parked) == :wait(at(60s))
  expect sector_order(edit chooser, 60s) == over_cell_2
  expect chooser.following(2) == followed(60s, due: 120s)
}

test "when the best ordinary scan would run past a due time, a quicker one is chosen" {
  var chooser = after_first_visit()
  chooser.report_cell(at(11s), steady_cell(3, 3000, 3200))
  (now, sweep) = each((51s, over_cell_1), (53s, clockwise(2800, 3400, 50)))
  expect sector_order(edit chooser, now) == sweep
}

test "an ordinary scan that has begun goes on past a due time" {
  var chooser = after_first_visit()
  run_sweeps(edit chooser, 50s, [59s])
  expect sector_order(edit chooser, each(59s, 61s)) == back_over_cell_1
}

test "an ordinary scan of a followed cell doesn't move its due time" {
  var chooser = after_first_visit()
  chooser.remove_cell(1)
  run_sweeps(edit chooser, 11s, [19s, 22s])
  expect chooser.last_scan(2) == at(22s) and chooser.following(2) == followed(60s, due: 60s)
}

test "a due time holds nothing up once its cell is out of view, or no longer followed" {
  var chooser = after_first_visit()
  if each(true, false) {
    chooser.report_cell(at(55s), steady_cell(2, 0, 1000))
  } else {
    chooser.stop_following(2)
  }

  expect sector_order(edit chooser, 55s) == over_cell_1
}

test "a wait ends at the next due time, or when the antenna has to leave for the survey" {
  var unfollowed = with_cells([cell_1, cell_2])
  :wait(departure) = unfollowed.next_order(at(290s), parked) else panic("the radar didn't wait")

  var chooser = with_cells([cell_1, cell_2])
  (interval, until) = each((291s, at(291s)), (299s, departure))
  follow(edit chooser, 0s, 2, interval)
  run_sweeps(edit chooser, 0s, [8s, 11s])
  expect chooser.next_order(at(290s), parked) == :wait(until)
}
