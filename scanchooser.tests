import ./site { at, north_zone, site }
import ./src/scans { Pattern }
import ./src/sectors { SectorRules }
import ./src/sky { Arc, Zone, full_turn }

// Where the site's surveys begin.
const home = Position { azimuth: 34_999, elevation: 50 }

// Runs the site's survey, reporting both of its sweeps at `now`.
fn Chooser.run_survey(edit self, now: Moment) {
  for _ in 0..2 {
    :survey(sweep) = @next_order(now, home) else panic("no survey was ordered")
    @finish_sweep(now, sweep)
  }
}

test "the antenna waits until it has to leave for the survey" {
  var chooser = Chooser.new(site, at(60s))
  away = Position { azimuth: 24_999, elevation: 50 }
  expect chooser.next_order(at(0s), away) == :wait(at(52.5s))
  expect chooser.next_order(at(52.5s - 1us), away) == :wait(at(52.5s))
  expect chooser.next_order(at(52.5s), away) is :survey(_)
}

test "a survey leaves out a zone, and passes above it" {
  var chooser = Chooser.new(site, at(0s))
  for (elevation, start, width) in [(50, 1001, 33_998), (300, 35_000, 36_000)] {
    :survey(sweep) = chooser.next_order(at(0s), home) else panic("no survey was ordered")
    expect sweep.elevation == elevation and sweep.azimuths == Arc { start, width }
    chooser.finish_sweep(at(0s), sweep)
  }

  expect chooser.next_order(at(50s), home) == :wait(at(5m - 500ms))
}

test "a late survey doesn't shift the schedule, and missed ones aren't made up" {
  var chooser = Chooser.new(site, at(0s))
  chooser.run_survey(at(4m))
  expect chooser.survey_due() == at(5m)
  chooser.run_survey(at(61m))
  expect chooser.survey_due() == at(65m)
  chooser.run_survey(at(70m + 1us))
  expect chooser.survey_due() == at(75m)
}

test "a survey that ends just before the next is due is followed by it at once" {
  var chooser = with_two_cells()
  chooser.run_survey(at(10m - 1us))
  expect chooser.survey_due() == at(10m)
  expect chooser.next_order(at(10m - 1us), home) == :survey(chooser.survey[0])
}

test "the schedule counts from the first survey, even before the clock's zero or long after it" {
  first = at(each(-7s, 7s, 24h * 365 * 10_000 + 7s))
  (ended, next) = each(
    (-1us, 5m),
    (5m - 1us, 5m),
    (5m, 5m),
    (5m + 1us, 10m),
    (10m, 10m),
    (24h * 365 + 1us, 24h * 365 + 5m),
  )
  var chooser = Chooser.new(site, first)
  chooser.run_survey(first + ended)
  expect chooser.survey_due() == first + next
}

test "a sweep that wasn't finished is ordered again" {
  var chooser = Chooser.new(site, at(0s))
  first = chooser.next_order(at(0s), home)
  expect chooser.next_order(at(9s), home) == first
}

test "only the sweep that was ordered can be finished, and only once" {
  var chooser = Chooser.new(site, at(0s))
  expect chooser.finish_sweep(at(0s), chooser.survey[0]) fails :not_ordered
  :survey(sweep) = chooser.next_order(at(0s), home) else panic("no survey was ordered")
  expect chooser.finish_sweep(at(20s), chooser.survey[1]) fails :not_ordered
  chooser.finish_sweep(at(20s), sweep)
  expect chooser.finish_sweep(at(20s), sweep) fails :not_ordered
}

test "a clock that goes back is refused" {
  var chooser = Chooser.new(site, at(0s))
  :survey(sweep) = chooser.next_order(at(10s), home) else panic("no survey was ordered")
  expect chooser.next_order(at(9s), home) fails :time_went_back
  expect chooser.finish_sweep(at(9s), sweep) fails :time_went_back
  expect chooser.report_cell(at(9s), storm(1, 0)) fails :time_went_back
  chooser.finish_sweep(at(30s), sweep)
  expect chooser.next_order(at(29s), home) fails :time_went_back
}

test "an impossible position is refused, and 360° is north" {
  var chooser = Chooser.new(site, at(60s))
  expect chooser.next_order(at(0s), Position { ..home, azimuth: each(-1, 36_001) }) fails :bad_angle
  expect chooser.next_order(at(0s), Position {
    ..home,
    elevation: each(-9001, 9001),
  }) fails :bad_angle

  north = chooser.next_order(at(0s), Position { ..home, azimuth: 0 })
  expect chooser.next_order(at(0s), Position { ..home, azimuth: 36_000 }) == north
}

fn mistake_in(settings: Settings) -> BadSettings? {
  _ = Chooser.new(settings, at(0s)) catch mistake { return mistake }
  none
}

test "settings that can't work are refused" {
  upside_down = Zone { ..north_zone, lowest: 201 }
  everywhere = Zone { azimuths: Arc { start: 0, width: full_turn }, lowest: 0, highest: 300 }
  expect mistake_in(Settings { ..site, forbidden: [north_zone, upside_down] })
    == :zone_upside_down(1)
  expect mistake_in(Settings { ..site, forbidden: [everywhere] }) == :whole_survey_forbidden
  expect mistake_in(Settings { ..site, survey: Pattern { tilts: [], speed: 1 } }) == :no_tilts
  expect mistake_in(Settings { ..site, survey: Pattern { tilts: [5, 5], speed: 1 } })
    == :tilts_not_rising
  expect mistake_in(Settings { ..site, survey: Pattern { tilts: [5], speed: 2001 } }) == :too_fast

  sectors = SectorRules { ..site.sectors, pattern: Pattern { tilts: [300, 50], speed: 1 } }
  expect mistake_in(Settings { ..site, sectors }) == :tilts_not_rising
}

test "a survey has to fit in its period, with the travel back to its start" {
  open = Settings { ..site, forbidden: [], survey_period: 43s }
  expect mistake_in(open) is none
  expect mistake_in(Settings { ..open, survey_period: 43s - 1us }) == :survey_too_long(43s)
}

test "surveys that exactly fill their period run back to back" {
  var settings = Settings { ..site, forbidden: [], survey_period: 20s }
  (settings.antenna.settling, settings.survey.tilts) = (0s, [50])
  north = Position { azimuth: 0, elevation: 50 }

  var chooser = Chooser.new(settings, at(0s))
  for lap in 0..3 {
    expect chooser.next_order(at(lap * 20s), north) == :survey(chooser.survey[0])
    chooser.finish_sweep(at(lap * 20s + 20s), chooser.survey[0])
  }
}

// A steady cell that's 10° wide, with its top at 3°.
fn storm(id: CellId, start: Int) -> Detection {
  Detection { id, start, width: 1000, top: 300, growth: 0 }
}

// Has cell 1 from 10 s, and cell 2 from 20 s.
fn with_two_cells() -> Chooser {
  var chooser = Chooser.new(site, at(5m))
  chooser.report_cell(at(10s), storm(1, 9000))
  chooser.report_cell(at(20s), storm(2, 18_000))
  chooser
}

test "a later report changes a cell, but not its last scan time" {
  var chooser = with_two_cells()
  chooser.report_cell(at(30s), storm(1, 9500))
  expect chooser.last_scan(1) == at(10s) and chooser.tracks[1].cell.azimuths.start == 9500
}

test "both parts of a split inherit the last scan time, whichever ids they have" {
  var chooser = with_two_cells()
  (first, second) = each((u64(3), u64(4)), (1, 3), (3, 1))
  chooser.split_cell(1, storm(first, 8500), storm(second, 9600))
  expect chooser.last_scan(first) == at(10s) and chooser.last_scan(second) == at(10s)
  expect chooser.tracks[first].cell.azimuths.start == 8500
  expect chooser.tracks[second].cell.azimuths.start == 9600
  expect chooser.tracks.size == 3
}

test "a merged cell takes the earlier last scan time" {
  var chooser = with_two_cells()
  (first, second) = each((u64(1), u64(2)), (2, 1))
  id = each(u64(1), 2, 3)
  chooser.merge_cells(first, second, storm(id, 12_000))
  expect chooser.last_scan(id) == at(10s) and chooser.tracks.size == 1
  expect chooser.tracks[id].cell.azimuths.start == 12_000
}

test "a cell that's removed is forgotten" {
  var chooser = with_two_cells()
  chooser.remove_cell(1)
  expect chooser.last_scan(1) is none
  expect chooser.remove_cell(1) fails :unknown_cell
}

test "a split or a merger can't invent a cell, or overwrite another" {
  var chooser = with_two_cells()
  chooser.report_cell(at(20s), storm(3, 0))
  expect chooser.split_cell(9, storm(4, 0), storm(5, 0)) fails :unknown_cell
  expect chooser.split_cell(1, storm(2, 0), storm(5, 0)) fails :id_in_use
  expect chooser.split_cell(1, storm(4, 0), storm(each(u64(2), 4), 0)) fails :id_in_use
  expect chooser.merge_cells(1, 9, storm(4, 0)) fails :unknown_cell
  expect chooser.merge_cells(9, 1, storm(4, 0)) fails :unknown_cell
  expect chooser.merge_cells(1, 1, storm(4, 0)) fails :id_in_use
  expect chooser.merge_cells(1, 2, storm(3, 0)) fails :id_in_use
}

test "a cell with an impossible angle is refused" {
  var chooser = with_two_cells()
  good = storm(3, 0)
  bad = each(
    Detection { ..good, start: -1 },
    Detection { ..good, width: -1 },
    Detection { ..good, width: 36_001 },
    Detection { ..good, top: 9001 },
  )
  expect chooser.report_cell(at(30s), bad) fails :bad_angle
  expect chooser.split_cell(1, storm(4, 0), bad) fails :bad_angle
  expect chooser.split_cell(1, bad, storm(4, 0)) fails :bad_angle
  expect chooser.merge_cells(1, 2, bad) fails :bad_angle
}

// Where the scans of cell 1 begin. Each of their two sweeps then takes 2.2 s.
const beside_cell_1 = Position { azimuth: 8900, elevation: 50 }

// Asks for an order, which has to be a sector's sweep, and reports it as finished at once.
fn Chooser.sweep_sector(edit self, now: Moment, antenna: Position = beside_cell_1) -> Sweep {
  :sector(sweep) = @next_order(now, antenna) else panic("no sector was ordered")
  @finish_sweep(now, sweep)
  sweep
}

test "a sector is scanned up to its top, even if a more urgent cell appears meanwhile" {
  var chooser = with_two_cells()
  low = chooser.sweep_sector(at(30s))
  expect low == Sweep {
    azimuths: Arc { start: 8900, width: 1200 },
    elevation: 50,
    turn: :clockwise,
    speed: 1000,
  }

  chooser.report_cell(at(31s), Detection { ..storm(3, 8000), growth: 900 })
  expect chooser.sweep_sector(at(33s)) == Sweep { ..low, elevation: 300, turn: :anticlockwise }
  expect chooser.sweep_sector(at(36s)).azimuths.start == 7900
}

test "a sector scan repeats a sweep that was lost, and goes on after its cell dies" {
  var chooser = with_two_cells()
  low = chooser.sweep_sector(at(30s))
  high = Sweep { ..low, elevation: 300, turn: :anticlockwise }
  expect chooser.next_order(at(33s), beside_cell_1) == :sector(high)
  chooser.remove_cell(1)
  expect chooser.sweep_sector(at(36s)) == high
}

test "a scan that has fallen behind is dropped, so that the survey is on time" {
  var chooser = with_two_cells()
  _ = chooser.sweep_sector(at(280s))
  expect chooser.next_order(at(290s), beside_cell_1) is :wait(_)
  expect chooser.scan is none
}

test "a survey comes first when it's due, and isn't interrupted" {
  var chooser = with_two_cells()
  chooser.report_cell(at(30s), Detection { ..storm(1, 9000), growth: Int.max_value() })
  _ = chooser.sweep_sector(at(30s))
  chooser.run_survey(at(5m))
  expect chooser.next_order(at(6m), home) is :sector(_)
}

test "a sector across north is swept on each side of a zone" {
  var chooser = Chooser.new(site, at(5m))
  chooser.report_cell(at(0s), Detection { ..storm(1, 34_000), width: 4000 })
  for (elevation, start, width) in [(50, 33_900, 1099), (50, 1001, 1099), (300, 33_900, 4200)] {
    sweep = chooser.sweep_sector(at(0s), home)
    expect sweep.elevation == elevation and sweep.azimuths == Arc { start, width }
  }
}

test "a cell counts as scanned at its scan's last sweep, and then another gets a turn" {
  var chooser = with_two_cells()
  _ = chooser.sweep_sector(at(30s))
  expect chooser.last_scan(1) == at(10s)
  _ = chooser.sweep_sector(at(33s))
  expect chooser.last_scan(1) == at(33s) and chooser.last_scan(2) == at(20s)
  expect chooser.sweep_sector(at(33s)).azimuths.start == 17_900
}

test "a scan that was dropped counts for nothing, even once another is finished" {
  var chooser = with_two_cells()
  _ = chooser.sweep_sector(at(30s))
  expect chooser.next_order(at(290s), beside_cell_1) is :wait(_)

  chooser.report_cell(at(290s), storm(3, 34_000))
  for _ in 0..2 {
    _ = chooser.sweep_sector(at(290.5s), Position { azimuth: 33_900, elevation: 50 })
  }

  expect chooser.last_scan(3) == at(290.5s) and chooser.last_scan(1) == at(10s)
}

test "a survey counts for every cell but a hidden one" {
  var chooser = with_two_cells()
  chooser.report_cell(at(20s), Detection { ..storm(3, 35_500), top: 200 })
  chooser.report_cell(at(20s), Detection { ..storm(4, 35_500), top: 9000 })
  chooser.run_survey(at(5m))
  expect [u64(1), 2, 4].all(id => chooser.last_scan(id) == at(5m))
  expect chooser.last_scan(3) == at(20s)
}

test "a cell that splits or moves within its sector still counts, and a newcomer doesn't" {
  var chooser = with_two_cells()
  _ = chooser.sweep_sector(at(30s))
  chooser.split_cell(1, storm(3, 8500), storm(4, 9600))
  chooser.report_cell(at(31s), storm(4, 9700))
  chooser.report_cell(at(31s), storm(1, 9000))
  _ = chooser.sweep_sector(at(33s))
  expect chooser.last_scan(3) == at(33s) and chooser.last_scan(4) == at(33s)
  expect chooser.last_scan(1) == at(31s)
}

test "a merger during a scan counts only if both cells were in it" {
  var chooser = with_two_cells()
  _ = chooser.sweep_sector(at(30s))
  chooser.split_cell(1, storm(3, 9000), storm(4, 9000))
  chooser.split_cell(4, storm(4, 9000), storm(5, 9000))
  chooser.merge_cells(3, 4, storm(3, 9000))
  (first, second) = each((u64(5), u64(2)), (2, 5))
  chooser.merge_cells(first, second, storm(5, 9000))
  _ = chooser.sweep_sector(at(33s))
  expect chooser.last_scan(3) == at(33s) and chooser.last_scan(5) == at(10s)
}
