// Sets up the demo's radar and drives it, for the tests that work through cases on it. Angles are
// in hundredths of a degree, and times count from the clock's zero.

import ./scanchooser { Chooser }
import ./site { at, demo_site }
import ./src/antenna { Speed, Sweep }
import ./src/reports { Detection, Position }
import ./src/settings { Settings }
import ./src/sky { Arc, full_turn }

pub const parked = Position { azimuth: 0, elevation: 0 }

// A cell that reaches clockwise from `start` to `end`, with its top at 1°.
pub fn steady_cell(id: u64, start: Int, end: Int) -> Detection {
  Detection { id, start, width: (end - start).floor_mod(full_turn), top: 100, growth: 0 }
}

pub fn growing_cell(id: u64, start: Int, end: Int) -> Detection {
  Detection { ..steady_cell(id, start, end), growth: 25 }
}

// Cell 1 is growing, so it would be scanned before cell 2.
pub const cell_1 = growing_cell(1, 6000, 7000)
pub const cell_2 = steady_cell(2, 12_000, 13_000)

// A sweep of less than a circle. The default speed is that of the demo's sector scans.
pub fn clockwise(from: Int, to: Int, elevation: Int, speed: Speed = 1600) -> Sweep {
  azimuths = Arc { start: from, width: (to - from).floor_mod(full_turn) }
  Sweep { azimuths, elevation, turn: :clockwise, speed }
}

pub fn anticlockwise(from: Int, to: Int, elevation: Int, speed: Speed = 1600) -> Sweep {
  Sweep { ..clockwise(to, from, elevation, speed), turn: :anticlockwise }
}

// Both sweeps of cell 1's scan, and the first of cell 2's.
pub const over_cell_1 = clockwise(5800, 7200, 50)
pub const back_over_cell_1 = anticlockwise(7200, 5800, 150)
pub const over_cell_2 = clockwise(11_800, 13_200, 50)

// The cells are reported at 0 s, and the first survey is due at 300 s.
pub fn with_cells(cells: [Detection], settings: Settings = demo_site) -> Chooser {
  var chooser = Chooser.new(settings, at(300s))
  for cell in cells { chooser.report_cell(at(0s), cell) }
  chooser
}

pub fn follow(edit chooser: Chooser, now: Duration, id: u64, interval: Duration) {
  chooser.follow_cell(at(now), id, interval.micros())
}

pub fn sector_order(edit chooser: Chooser, now: Duration, antenna: Position = parked) -> Sweep {
  :sector(sweep) = chooser.next_order(at(now), antenna) else panic("no sector was ordered")
  sweep
}

pub fn survey_order(edit chooser: Chooser, now: Duration, antenna: Position = parked) -> Sweep {
  :survey(sweep) = chooser.next_order(at(now), antenna) else panic("no survey was ordered")
  sweep
}

// Asks for a sector's sweep at `from`, and finishes it at the first of the times. Each of the
// others finishes one more, which is asked for as the one before it ends.
pub fn run_sweeps(edit chooser: Chooser, from: Duration, finishes: [Duration]) {
  var now = from
  for time in finishes {
    sweep = sector_order(edit chooser, now)
    chooser.finish_sweep(at(time), sweep)
    now = time
  }
}

// Reports `count` sweeps of a survey 15 s apart, and returns them. The demo's survey has seven. All
// are finished, apart from the one whose index is `given_up`.
pub fn survey_from(
  edit chooser: Chooser,
  start: Duration,
  count: Int = 7,
  given_up: Int? = none,
) -> List<Sweep> {
  var sweeps = List<Sweep>(), now = start
  for index in 0..count {
    sweep = survey_order(edit chooser, now)
    now += 15s
    if index == given_up {
      chooser.give_up_sweep(at(now), sweep)
    } else {
      chooser.finish_sweep(at(now), sweep)
    }

    sweeps.push(sweep)
  }

  sweeps
}
