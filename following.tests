// Checks how chosen storms are followed, on the demo's radar.

import ./scanchooser { Chooser }
import ./site { at, demo_site }
import ./src/following { Following }
import ./src/reports { Detection }

// A low, steady cell between two whole degrees.
fn storm(id: u64, start: Int, end: Int) -> Detection {
  Detection { id, start: start * 100, width: (end - start) * 100, top: 100, growth: 0 }
}

// Cell 1 is growing, so it would be scanned before cell 2.
fn with_two_cells() -> Chooser {
  var chooser = Chooser.new(demo_site, at(300s))
  chooser.report_cell(at(0s), Detection { ..storm(1, 60, 70), growth: 25 })
  chooser.report_cell(at(0s), storm(2, 120, 130))
  chooser
}

fn Chooser.follow(edit self, now: Duration, id: u64, interval: Duration) {
  @follow_cell(at(now), id, interval.micros())
}

fn followed(interval: Duration, due: Duration) -> Following { Following { interval, due: at(due) } }

test "a cell that's followed is due at once, and a report doesn't change that" {
  var chooser = with_two_cells()
  interval = each(1s, 1h)
  chooser.follow(5s, 2, interval)
  expect chooser.report_cell(at(4s), storm(2, 125, 140)) fails :time_went_back
  chooser.report_cell(at(9s), storm(2, 125, 140))
  expect chooser.following(2) == followed(interval, due: 5s)
  expect chooser.following(each(u64(1), 9)) is none
}

test "following a cell again doesn't put it off, but stopping forgets its due time" {
  var chooser = with_two_cells()
  chooser.follow(5s, 2, 60s)
  chooser.follow(20s, 2, 90s)
  expect chooser.following(2) == followed(90s, due: 5s)
  chooser.stop_following(2)
  chooser.follow(30s, 2, 90s)
  expect chooser.following(2) == followed(90s, due: 30s)
}

test "an interval that's out of range is refused" {
  var chooser = with_two_cells()
  micros = each(Int.min_value(), -60_000_000, 0, 999_999, 3_600_000_001, Int.max_value())
  expect chooser.follow_cell(at(0s), 2, micros) fails :bad_interval
  expect chooser.following(2) is none
}

test "both parts of a split are followed, whichever ids they have" {
  var chooser = with_two_cells()
  chooser.follow(5s, 2, 60s)
  (first, second) = each((u64(3), u64(4)), (2, 3), (3, 2))
  chooser.split_cell(2, storm(first, 120, 124), storm(second, 126, 130))
  expect chooser.following(each(first, second)) == followed(60s, due: 5s)
}

test "a merged cell gets the shorter interval and the earlier due time of its followed halves" {
  var chooser = with_two_cells()
  (follows_1, follows_2, merged) = each<(Bool, Bool, Following?)>(
    (false, false, none),
    (true, false, followed(90s, due: 5s)),
    (false, true, followed(60s, due: 7s)),
    (true, true, followed(60s, due: 5s)),
  )
  if follows_1 { chooser.follow(5s, 1, 90s) }
  if follows_2 { chooser.follow(7s, 2, 60s) }

  (first, second) = each((u64(1), u64(2)), (2, 1))
  id = each(u64(1), 2, 3)
  chooser.merge_cells(first, second, storm(id, 60, 130))
  expect chooser.following(id) == merged
}
