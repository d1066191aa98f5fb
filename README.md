# Storm Radar Scan Chooser
A research radar often has more storms in range than it can watch. This library tells the radar's C++
control program where to scan next. It favors growing storms, wastes little time on antenna travel,
keeps the regular survey of the whole sky on schedule, and never orders the radar to transmit in a
forbidden direction. Your program keeps the antenna, the signal processing and the clock.

## Terms
- A **cell** is a storm that your program has detected. It has an id, a range of azimuths, the
  elevation of its top, and a growth rate in percent per minute.
- A **zone** is a range of azimuths and elevations, edges included, where transmitting is forbidden.
- A **sweep** is one pass of the beam across some azimuths, at a fixed elevation.
- A **scan** is a series of sweeps. Its elevations come from a list in the settings, and are called **tilts**.
- A **survey** is a scan of the whole sky, apart from the zones. One is due in each survey period.
- A **sector scan** runs between surveys. Its sector is a cell, or a few neighbors, with a margin on each side.
- A scan **fits** if it, and the travel on to the survey's start, are estimated to end before the survey is due.
- A cell is **in view** if some of it may be swept, at the lowest tilt or at one that's no higher than
  its top. Surveys and sector scans have their own tilts, so a cell can be in view for just one of them.

Angles are in hundredths of a degree, with azimuths clockwise from north. Times are in microseconds,
from a clock that never goes back, such as `std::chrono::steady_clock`.

## Scan a storm
This program, hosts/cpp/example.cpp, reports one cell and runs sweeps until it has been scanned.
```cpp
#include <cstdio>

#include "site.hpp"

int main() {
  radar::Chooser chooser(site_settings(), /* first survey at */ 300 * radar::second);
  radar::Moment now = 0;
  radar::Position antenna = {.azimuth = 0, .elevation = 0};

  // A storm from 60° to 70°, with its top at 2°, which is growing by 25% a minute.
  chooser.report_cell(now, {.id = 1, .start = 60'00, .width = 10'00, .top = 2'00, .growth = 25});

  while (chooser.last_scan(1) == 0) {
    radar::Order order = chooser.next_order(now, antenna);
    if (order.kind != scanchooser_Order_sector) return 1;  // A real program also surveys and waits.

    auto from = radar::start_of(order.sector), to = radar::end_of(order.sector);
    std::printf("Sweep from %g° to %g° at %g°\n", from.azimuth / 100.0, to.azimuth / 100.0,
                to.elevation / 100.0);

    // Pretend that the antenna took 5 s to get there and run it.
    now += 5 * radar::second;
    antenna = {to.azimuth, to.elevation};
    chooser.finish_sweep(now, order.sector);
  }
  std::printf("Cell 1 was scanned at %d s\n", int(*chooser.last_scan(1) / radar::second));
}
```
Build the library and run the example from this folder. You need `stet` and a C++20 compiler.
```sh
stet release scanchooser.stet --lib c -o out
cc -O2 -c out/scanchooser_rt.c -o out/rt.o
cc -O2 -c out/scanchooser_try.c -o out/try.o
c++ -std=c++20 -O2 -Iout hosts/cpp/example.cpp out/rt.o out/try.o out/libscanchooser.a -pthread -o out/example
out/example
```
The last command prints:
```text
Sweep from 58° to 72° at 0.5°
Sweep from 72° to 58° at 1.5°
Sweep from 58° to 72° at 2.5°
Cell 1 was scanned at 15 s
```
For a whole control loop, repeat the last two commands with `monsoon` in place of `example`. That demo
scans simulated storms for half an hour. In your own program, include hosts/cpp/chooser.hpp, and copy
and change the demo's settings in hosts/cpp/site.hpp. out/scanchooser.h explains each field.

## Drive a radar
Call `next_order` whenever the antenna is free. It answers with one sweep of a `sector` scan or a
`survey`, or a time to `wait` until. Travel to a sweep's start **with the transmitter off**, run it, and
pass it back unchanged to `finish_sweep`. If it can't be run, pass it to `give_up_sweep`, and its scan
goes on from the next sweep. A sweep that you don't pass back is ordered again.

Keep the cells up to date with `report_cell`, `split_cell`, `merge_cells` and `remove_cell`. If you were
told to wait, ask again as soon as the cells change, or you follow one or request a sweep. To label your
data, call `cells_in_scan` **before** `finish_sweep`, since there are none once the scan has ended.

Each order comes from the first of these that applies:
1. A survey runs from when the antenna has to leave for it until each of its sweeps is passed back.
2. The sector scan under way goes on if the rest of it still fits. Otherwise it's dropped.
3. An *extra sweep* that you requested begins.
4. A *visit* to a cell that you follow begins.
5. An *ordinary scan* of the most urgent cells begins.
6. The radar waits.

Extra sweeps, visits and ordinary scans are all sector scans. For an ordinary scan, the library tries
each cell and each group of neighbors, whatever other cells lie among them. A sector is swept at each
tilt up to the first that reaches its top, with the zones cut out. Of those that there's time for, the
one that relieves the most urgency per second, travel included, wins. A cell's urgency is

    ((1 + growth / 10) × (seconds since its last scan + 10))²

where a decaying cell's growth counts as 0. NOTES.md has the smaller rules.

### Follow a storm
`follow_cell(now, 1, 60 * radar::second)` asks for a visit to cell 1 every minute, until you call
`stop_following(1)`. The interval can be from 1 s to 1 hour, and `following(1)` returns it with the due time.

- A newly followed cell is due at once. Following it again sets the interval, and makes it due at the
  earlier of its due time and one new interval from now.
- Of the due cells in view whose own scans fit, the visit goes to the one with the earliest due time,
  and then the lowest id.
- Each due cell in view that's between the visit's margins and within its tilts is next due one interval
  after the visit is first ordered. No other order, sweep or call of `report_cell` moves a due time, so a
  visit that's given up or dropped isn't made up.
- No ordinary scan begins if it's estimated to run past the next due time that's still ahead for a
  followed cell in view.
- Both parts of a split inherit the interval and due time. A merged cell gets the shorter interval and
  the earlier due time of its followed halves.

**Surveys, extra sweeps and other visits can make a visit late.** So can a scan that's slower than its
estimate, or had begun before you followed the cell. **Short intervals starve other cells,** which may
then only ever be surveyed. Each split adds a followed cell, so stop those you don't need.

### Run an extra sweep
`request_sweep({.start = 0, .width = 360'00, .elevation = 90'00})` asks for one circle with the dish
straight up, to calibrate in rain. That takes about 40 s on the demo's radar, with the travel up and down.
`is_request_waiting()` is true until it's ordered, and `withdraw_request()` cancels it until then.

- A request is refused if any of its sweep is forbidden, or if it's estimated not to fit between two
  surveys that are on time.
- One request waits at a time, until it's ordered, withdrawn or replaced by another. If it doesn't fit
  yet, other scans go on meanwhile.
- The sweep runs clockwise over just the angles requested, at the speed of sector scans. Its elevation
  needn't be a tilt. It counts for no cell, and pays no heed to due times.
- Once it's finished or given up, it isn't ordered again without a new request. If it's dropped, it goes
  back to waiting, unless another request is.

A request that only just fits goes on waiting for as long as surveys end late.

## Before you set up a radar
- **Widen each zone** by the beam's half-width and the pointing error, since it's compared with where
  the dish points. That's more azimuth the higher the dish points. Straight up, every azimuth is one
  direction, so a zone that includes 90° forbids them all there, and likewise at -90°. At any other
  elevation, even 89.99°, it forbids only its own azimuths.
- **A request may point below the horizon, and only a zone keeps it off the ground.** The demo has no
  such zone. Add a full circle from -90° up to just under the lowest elevation that's safe.
- The antenna has to turn without end. Estimates go the short way round, which a cable wrap may not allow.
- List only tilts that the dish can reach, since a sweep that's given up is planned again in later scans.
  **A cell whose scan is given up stays as urgent, and may be chosen again** until it's reported lower or removed.
- Make `antenna.settling` cover your own delay for each sweep, including the time that `next_order` takes.
- No cell is promised a sector scan. A deep, slowly growing one among many may only ever be surveyed, and
  one that's too big to fit isn't scanned in part. A survey counts as a scan, so `last_scan` won't show this.
- Jumps of the clock aren't limited. After one reading far in the future, true times are refused as
  going back, and you need a new chooser.
- A refused call throws `radar::Refused`, and bad settings throw `std::invalid_argument`. Go through
  chooser.hpp, since the C functions beneath it end the process if a time or a field of a sweep is out of range.

## How long choosing takes
These are the times for one order on one test machine, and **they're no bound.** Time your own site on
your own computer, **with the dish straight up too,** as it is after the calibration circle.

| Site | Cells | Time |
|-|-:|-:|
| The demo's motors and tilts, with two zones | 100 | under 1 ms |
| The same | 1,000 | 20 ms |
| 30 zones, with the dish straight up and tilting at 2° a second | 1,000 | 20 ms |
| A horizon of 360 zones, with 30 tilts | 1,000 | 0.1 s |
| The same | 10,000 | 2.3 s |
| A horizon of 3,600 zones, with 30 tilts | 1,000 | 1.1 s |

A search among skies of 1,000 cells, with up to 360 zones and 30 tilts, slow motors and no limit on a
sector's width, found none that took over 0.7 s, whether or not they were all followed.

## What's proved
`stet prove` checks these for all settings and any sequence of calls, as long as the times stay within
the clock's range.
- **Forbidden directions.** No sweep that's ordered points into a zone anywhere along its path, even
  across north, or straight up or down.
- **Time.** A sector scan's sweep is ordered only if what's left of that scan fits. Each estimate is
  enough for the motors to speed up, turn and brake, and for the dish to settle before a sweep, and
  2 µs less for any move or sweep wouldn't be. No sweep is faster than its motor.
- **Precedence, visits and extra sweeps.** The rules in the three lists under "Drive a radar" hold,
  apart from which cells are the most urgent.
- **Surveys.** Each covers every allowed azimuth at each survey tilt, uses no other tilt, and is estimated
  to take no longer than the period. When it ends, the next is due at the first later time on the
  original schedule that hasn't passed, so missed surveys aren't made up. `survey_due` returns that time.
- **Waiting.** The radar waits only if there's no time for an ordinary scan of any one cell in view. It
  waits until the next due time of a followed cell in view, or until it has to leave for the survey if
  that's sooner.
- **Cells.** A cell is kept as it was last reported, and a report touches no other cell. A new cell's last
  scan time is when it was first reported. Both parts of a split inherit that time, and a merged cell
  gets the earlier of the two.
- **Which cells a scan takes in.** A survey takes in every cell that's in view when it begins. A visit
  or an ordinary scan takes in those that are in view and inside its sector, and there's at least one.
  The parts of a split stay in it, a merged cell only if both halves were, and a new cell doesn't join.
- **Which of those it counts for.** When its last sweep is finished, a scan sets the last scan time of
  those that still share an azimuth with its sector, margins and forbidden parts included. A survey sets
  them all. **A scan counts for no cell if a sweep was given up, or if it took more than two survey
  periods** from its first order. `cells_in_scan` returns, in rising order, the cells that it would count
  for at the latest time given.
- **Coverage.** When a cell counts as scanned, finished sweeps have passed over all its allowed azimuths,
  at each tilt up to the first that reaches its top. That's the cell, or the cells that it came from,
  **as last reported before the scan began**.
- **Refusals.** Bad settings, a bad angle, id, interval or request, a sweep out of turn and a clock that
  goes back are refused. Nothing else is, and a refused call changes nothing. The library never panics on
  arguments that are in range, unless memory runs out.

Whether a scan fits is judged by the sweeps that the library plans for it. They aren't always the
quickest, so a cell may be passed over when another order of sweeps would have fitted.

The proofs stop at the library's edge. Their antenna is the ideal one in src/physics.stet, with the
speeds and accelerations that you give, and nothing here has been compared with a real one. They
believe your reports, and rely on your program to do what it's told.

## What's only tested
`stet test --scripts` runs the tests, including those in C++.
- How neighbors are combined, and which sector wins an ordinary scan or a visit, are compared with models
  that try every group of six generated cells. The shortcut that rules most sectors out is compared with
  planning them.
- Choosing is timed among 1,000 cells, with detailed horizons, slow motors and a dish that's straight up.
- Tests check that a scan zigzags upward, and that among zones that rise from the ground, a survey only
  stops at one or after a whole circle.
- Simulated afternoons check that each survey begins on time, and between surveys, each visit to a lone
  followed cell. They include changing cells, extra sweeps, lost sweeps and a control program that stalls.
- The reason that a refusal gives, and all of the C++ code, are only tested. The ranges of the numbers
  that C++ passes in are checked at run time, on every call.
