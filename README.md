# Storm Radar Scan Chooser
A library that tells a C++ control program which sweep its research radar should run next. It
revisits growing storm cells, follows those you choose at a set interval, runs an extra sweep on
request, wastes little time on antenna travel, and keeps the regular survey of the whole sky on
schedule. The program keeps the antenna, the signal processing and the clock.

## Build it, and run the demo
```sh
stet release scanchooser.stet --lib c -o out
cc -O2 -c out/scanchooser_rt.c -o out/rt.o
cc -O2 -c out/scanchooser_try.c -o out/try.o
c++ -std=c++20 -O2 -Iout hosts/cpp/monsoon.cpp out/rt.o out/try.o out/libscanchooser.a -pthread -o out/monsoon
out/monsoon
```
The demo scans simulated storms for half an hour, follows one every minute, and prints each scan.

| In hosts/cpp/ | What it is |
|-|-|
| chooser.hpp | The class to include in your program |
| site.hpp | A radar's settings, to copy and change. out/scanchooser.h explains each field |
| monsoon.cpp | The demo, with a whole control loop |
| tests.cpp, timing.cpp | Tests of each call and of how long choosing takes, which test/hosts.sh builds and runs with the demo |

## Call it
Angles are in hundredths of a degree, with azimuths clockwise from north. Times are in microseconds,
from a clock that never goes back, such as `std::chrono::steady_clock`.
```cpp
#include <cstdio>
#include "site.hpp"

int main() {
  radar::Chooser chooser(site_settings(), /* first survey at */ 300 * radar::second);
  chooser.report_cell(0, {.id = 1, .start = 60'00, .width = 10'00, .top = 8'00, .growth = 25});

  radar::Order order = chooser.next_order(0, {.azimuth = 0, .elevation = 0});
  if (order.kind == scanchooser_Order_sector) {
    auto start = radar::start_of(order.sector);
    std::printf("From %.0f°, sweep %.0f°\n", start.azimuth / 100.0, order.sector.azimuths.width / 100.0);
    chooser.finish_sweep(6 * radar::second, order.sector);  // From 58°, sweep 14°
  }
}
```
Call `next_order` whenever the antenna is free. It answers with one sweep of a `sector` scan or a
`survey`, or a time to `wait` until. Travel to a sweep's start **with the transmitter off**, turn
through its width in its direction, and pass it back unchanged to `finish_sweep`. Keep the cells up
to date with `report_cell`, `split_cell`, `merge_cells` and `remove_cell`.

If a sweep can't be run, pass it back to `give_up_sweep` instead:
```cpp
chooser.give_up_sweep(6 * radar::second, order.sector);  // Or order.survey
```
Its scan goes on from the next sweep, but counts for no cell. So **a cell whose scan is given up stays
as urgent, and may be chosen again** until it's reported lower or removed. The library never gives a
sweep up by itself. One that you don't pass back is ordered again.

**A scan that takes more than two survey periods counts for no cell,** whatever its kind. That's 12
minutes on the demo's radar, from when its first sweep is first ordered until its last is finished. It's
for no cell as soon as any call gives a later time, though its sweeps and the schedule go on as usual.

## Follow a storm
```cpp
chooser.follow_cell(now, /* cell */ 1, /* every */ 60 * radar::second);  // From 1 s to 1 hour
radar::Order order = chooser.next_order(now, antenna);
auto labels = chooser.cells_in_scan();  // {1}
auto following = chooser.following(1);  // Its interval and due time, or nullopt if it isn't followed
chooser.stop_following(1);
```
The cell is due at once, so if you were told to wait, ask again. A due cell gets a *visit*, which is a
sector scan that comes before any ordinary one. It's next due one interval after that visit is first
ordered. Following it again changes the interval, and never puts off its due time. Both parts of a
split are followed, and so is a merged cell if either half was.

`cells_in_scan` lists the cells that the scan under way, of any kind, would count for if it ended now.
To label your data, ask **before** `finish_sweep`, since there are none once the scan has ended.

- **Surveys, extra sweeps and other visits can make a visit late,** and the visits after it then count
  from the late one. So can a scan that's slower than its estimate, or had begun before you followed
  the cell.
- **Short intervals starve other cells.** If visits take up most of the interval, cells that aren't
  followed may only ever be surveyed. Each split adds a followed cell, so stop those you don't need.
- A visit that's given up or dropped isn't made up.
- A cell that's out of view, or whose scan doesn't fit before the survey, stays due and isn't visited.
- A followed cell can get ordinary scans between its visits. Only a visit moves its due time on, which
  is how monsoon.cpp tells them apart.

## Run an extra sweep
To calibrate in rain, turn one circle with the dish pointing straight up:
```cpp
chooser.request_sweep({.start = 0, .width = 360'00, .elevation = 90'00});
radar::Order order = chooser.next_order(now, antenna);  // The circle, as a `sector` order
bool is_waiting = chooser.is_request_waiting();         // False while it's under way
chooser.withdraw_request();                             // Does nothing if none is waiting
```
The sweep runs clockwise from its start, at the speed of sector scans, with no margins, and its
elevation needn't be a tilt. It comes ahead of any visit or ordinary scan, once the scan under way has
ended, so if you were told to wait, ask again. Finish it or give it up like any other sweep. It's for no
cell, even one that it passes over. Only one request waits at a time, so a new one replaces it.

- **An extra sweep can make a visit late.** It pays no heed to due times, and on the demo's radar the
  circle takes about 40 s with the travel up and down.
- **A request may point below the horizon, and only a zone keeps it off the ground.** The demo has no
  such zone. Add a full circle from -90° up to just under the lowest elevation that's safe.
- It never makes a survey late. A request that doesn't fit before the survey waits until after it, and
  other scans go on meanwhile.
- One that isn't passed back is dropped once it no longer fits, or the survey begins, and goes back to
  waiting at that order. If another request is waiting by then, that stays, and the dropped one is forgotten.
- One that's given up isn't made up. Withdrawing does nothing to one that's under way.
- A request is refused if any of its sweep is forbidden, even an edge. So a zone that reaches 90° rules
  out every sweep at 90°. A refused request leaves the one that's waiting.
- A request that's estimated not to fit between two surveys that are on time is refused too, however far
  off the next one is. One that only just fits goes on waiting for as long as surveys end late.

## Before you set up a radar
- Widen each forbidden zone by the beam's half-width and the pointing error, since it's compared with
  where the dish points. That's more azimuth the higher the dish points. Straight up, every azimuth is
  one direction, so a zone that includes 90° forbids them all there, and likewise at -90°. At any other
  elevation, even 89.99°, it forbids only its own azimuths.
- The antenna has to turn without end. Estimates go the short way round, which a cable wrap may not allow.
- List only tilts that the dish can reach, since a sweep that's given up is planned again in later scans.
- A survey counts as a scan, so a fresh `last_scan` doesn't mean that the cell had a sector scan.
- No cell is promised a sector scan. A deep, slowly growing one among many may only ever be surveyed.
- A cell that's too big to scan between two surveys isn't scanned in part, even if the radar has to wait.
- Jumps of the clock aren't limited. After one reading far in the future, true times are refused as
  going back, and you need a new chooser.
- Make `antenna.settling` cover your own delay for each sweep, including the time that `next_order`
  takes. A sector scan that falls so far behind its estimate that it no longer fits is dropped.
- A bad angle, id, time, interval, request, sweep or order of events throws `radar::Refused`, and the
  constructor throws `std::invalid_argument` for bad settings. Go through chooser.hpp, since the C
  functions beneath it end the process if a time or a field of a sweep is out of range.

## How it chooses
Each cell is a possible sector, and so is each group of neighbors, whatever other cells lie among
them. A sector is swept at each tilt up to the first that tops its cells, with the forbidden parts cut
out. Its time is estimated from the motors' speeds and accelerations. Of those that fit, the one that
relieves the most urgency per second wins. A cell's urgency is

    ((1 + growth / 10) × (seconds since its last scan + 10))²

where growth is in percent per minute, and counts as 0 for a decaying cell. So the radar favors
growing cells. A steady one gains on them as it waits, but the next survey may come before its turn.

A visit goes to the cell that has been due the longest, or of several, the lowest id. Its sectors are
formed from the due cells in view alone. Of those that fit and hold that cell, the one that holds the
most of them wins, and then the quickest. Between visits, an ordinary scan begins only if it's
estimated to end by the next due time of a followed cell in view. If none would, the radar waits.

NOTES.md has the smaller rules.

## How long choosing takes
These are the times for one order on one test machine, and **they're no bound.** Time your own site on
your own computer, **with the dish straight up too,** as it is after the calibration circle.

| Site | Cells | Time |
|-|-:|-:|
| The demo's motors and tilts, with two zones | 100 | under 1 ms |
| The same | 1,000 | 20 ms |
| 30 zones, with the dish straight up and tilting at 2° a second | 1,000 | 20 ms |
| A horizon of 360 zones, with 30 tilts | 1,000 | 0.1 s |
| The same | 10,000 | 2.3 s |
| A horizon of 3,600 zones, with 30 tilts | 1,000 | 1.1 s |

A search among skies of 1,000 cells, with up to 360 zones and 30 tilts, slow motors and no limit on a
sector's width, found none that took over 0.7 s, whether or not they were all followed.

## What's proved
A scan *fits* if it, and the travel on to the survey's start, are estimated to end before the survey is
due. A cell is *in view* if some of it may be swept, at the lowest tilt or at one that's no higher than
its top. Surveys and sector scans have their own tilts, so a cell can be in view for just one of them.

For all settings, and any sequence of calls, as long as the times stay within the clock's range:
- **Forbidden directions.** No sweep that's ordered, of any kind, has an azimuth and elevation inside a
  forbidden zone anywhere along its path, including across north. None points straight up if any zone
  includes 90°, or straight down if any includes -90°.
- **Time.** A sector scan's sweep is ordered only if what's left of that scan fits. Visits and extra
  sweeps are sector scans too.
- **Estimates.** A move's estimate is enough for both motors to speed up, turn and brake, and for the
  dish to settle. A sweep's is enough to run it from rest to rest. In each case 2 µs less wouldn't be.
  No sweep is faster than its motor.
- **Surveys.** One is ordered from the moment that the antenna has to leave for it, and nothing else is
  until you've finished or given up each of its sweeps. They cover every allowed azimuth at each survey
  tilt, use no other tilt, and are estimated to fit in the period. The next is due at the first time on
  the original schedule that hasn't passed, however many were missed, and `survey_due` returns that time.
- **Progress.** Between surveys, a sector scan goes on from its first unreported sweep for as long as
  the rest of it fits.
- **Waiting.** The radar waits only if no cell in view has a scan of its own that fits, and that ends by
  the next due time of a followed cell in view. It waits until that due time, or until it has to leave
  for the survey if that's sooner.
- **Requests.** When a new sector scan is to be chosen, it's the extra sweep if a request is waiting and
  fits. A request waits until then, unless you withdraw or replace it. Any that's waiting is estimated
  to fit between two surveys that are on time. One that's accepted is always waiting or under way, until
  it's finished, given up, withdrawn or replaced.
- **Extra sweeps.** One has the angles that were requested, and runs clockwise at the speed of sector
  scans. It's for no cell, and changes no last scan time or due time. Once it's finished or given up,
  it isn't ordered again without a new request. If it's dropped, it goes back to waiting at that order,
  unless another request is waiting.
- **Visits.** Any other new sector scan is a visit if any due cell is in view and its own scan fits. It
  goes to the one of those with the earliest due time, then the lowest id. Each due cell in view that's
  between the visit's margins and within its tilts is next due one interval after the visit is first
  ordered. No other order, and no sweep, moves a due time.
- **Between visits.** No ordinary scan begins if it's estimated to run past a due time that's still
  ahead for a followed cell in view.
- **Following.** A newly followed cell is due at once. One that's followed again is due at the earlier of
  its due time and one new interval from now. Both parts of a split inherit the interval and due time.
  A merged cell gets the shorter interval and the earlier due time of its followed halves. Reporting a
  cell changes neither.
- **Cells.** A cell is kept with the angles and growth that were last reported. When it splits, both
  parts get its last scan time. A merged cell gets the earlier of the two. No other cell is touched.
- **Which cells a scan takes in.** A survey takes in every cell that's in view when it begins. A visit
  or an ordinary scan takes in those that are in view and inside its sector, and there's at least one.
  The parts of a split stay in it, a merged cell only if both halves were, and a new cell doesn't join.
- **Which of those it counts for.** When a survey ends, it counts for all of them. A sector scan counts
  for just those that, as last reported, still share an azimuth with its sector, margins and forbidden
  parts included. A scan of either kind counts for none if a sweep was given up, or if it ends more than
  two survey periods after it was first ordered. `cells_in_scan` returns just the cells that the scan under
  way would count for at the latest time given, in rising order.
- **Scan times.** A new cell's last scan time is when it was first reported. After that, it counts as
  scanned only at a scan's last sweep. By then, sweeps that were reported as finished have passed over
  all its allowed azimuths, at each tilt up to the first that reaches its top. That's the cell, or the
  cells that it came from, **as last reported before the scan began**.
- **Refusals.** Bad settings, a bad angle, id or interval, a sweep out of turn, a clock that goes back
  and a request that touches a zone or doesn't fit between surveys are refused. Nothing else is. A refused
  call changes nothing. The library never panics on arguments that are in range, unless memory runs out.

Whether a scan fits is judged by the sweeps that the library plans for it. They aren't proved to be the
quickest, so a cell may be passed over when another order of sweeps would have fitted.

The proofs stop at the library's edge. Their antenna is the ideal one in src/physics.stet, with the
speeds and accelerations that you give, and nothing here has been compared with a real one. They
believe your reports, and rely on your program to do what it's told, with the transmitter off between
sweeps.

## What's only tested
- How neighbors are combined, and which of the sectors that fit wins. A model tries every group of six
  generated cells, and the chosen scan has to be its best. The shortcut that rules most sectors out is
  compared with planning them.
- Which due neighbors share a visit. A second model tries every group of the due cells among six.
- That choosing is quick, among 1,000 cells, with none or all of them followed. The sites include
  detailed horizons, slow motors and a dish that's straight up.
- That a scan zigzags upward, and that among zones that rise from the ground, a survey only stops at
  one or after a whole circle. A plan isn't always the quickest possible.
- That a whole run begins each survey on time, and between surveys, each visit to a lone followed cell.
  afternoon.tests moves generated antennas by physics of its own, while cells are followed, move, split,
  merge and die, extra sweeps are requested, sweeps are lost or given up, and the control program stalls.
- Which reason a refusal gives.
- The C++ code.

The ranges of the numbers that C++ passes in are checked at run time, on every call.
