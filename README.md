# Storm Radar Scan Chooser
A library that tells a C++ control program which sweep its research radar should run next. It
revisits growing storm cells, wastes little time on antenna travel, and keeps the regular survey of
the whole sky on schedule. The program keeps the antenna, the signal processing and the clock.

## Build it, and run the demo
```sh
stet release scanchooser.stet --lib c -o out
cc -O2 -c out/scanchooser_rt.c -o out/rt.o
cc -O2 -c out/scanchooser_try.c -o out/try.o
c++ -std=c++20 -O2 -Iout hosts/cpp/monsoon.cpp out/rt.o out/try.o out/libscanchooser.a -pthread -o out/monsoon
out/monsoon
```
The demo follows simulated storms for half an hour, and prints each scan.

| In hosts/cpp/ | What it is |
|-|-|
| chooser.hpp | The class to include in your program |
| site.hpp | A radar's settings, to copy and change. out/scanchooser.h explains each field |
| monsoon.cpp | The demo, with a whole control loop |
| tests.cpp | Tests of each call, which test/hosts.sh builds and runs with the demo |

## Call it
Angles are in hundredths of a degree, with azimuths clockwise from north. Times are in microseconds,
from a clock that never goes back, such as `std::chrono::steady_clock`.
```cpp
#include <cstdio>
#include "site.hpp"

int main() {
  radar::Chooser chooser(site_settings(), /* first survey at */ 300 * radar::second);
  chooser.report_cell(0, {.id = 1, .start = 60'00, .width = 10'00, .top = 8'00, .growth = 25});

  radar::Order order = chooser.next_order(0, {.azimuth = 0, .elevation = 0});
  if (order.kind == scanchooser_Order_sector) {
    auto start = scanchooser_Sweep_start(&order.sector);
    std::printf("From %.0f°, sweep %.0f°\n", start.azimuth / 100.0, order.sector.azimuths.width / 100.0);
    chooser.finish_sweep(6 * radar::second, order.sector);  // From 58°, sweep 14°
  }
}
```
Call `next_order` whenever the antenna is free. It answers with one sweep of a `sector` scan or a
`survey`, or a time to `wait` until. Travel to a sweep's start **with the transmitter off**, turn
through its width in its direction, and pass it back unchanged to `finish_sweep`. Keep the cells up
to date with `report_cell`, `split_cell`, `merge_cells` and `remove_cell`.

- Make each forbidden zone wide enough for the beam, since it's compared with where the dish points.
- Make `antenna.settling` cover your own delay for each sweep. A sector scan that falls so far
  behind its estimate that it no longer fits is dropped.
- A bad angle, id or order of events throws `radar::Refused`, and bad settings throw
  `std::invalid_argument`. Two mistakes end the process: a time more than 18,000 years from the
  clock's zero, as nanoseconds since 1970 would be, and a `Sweep` with a field out of range.

## How it chooses
Each cell is a possible sector, and so is each run of neighbors. A sector is swept at each tilt up to
the first that tops its cells, with the forbidden parts cut out. Its time is estimated from the
motors' speeds and accelerations. Of those that fit, the one that relieves the most urgency per
second wins. A cell's urgency is

    ((1 + growth / 10) × (seconds since its last scan + 10))²

where growth is in percent per minute, and counts as 0 for a decaying cell. So the radar favors
growing cells, but a steady one's turn comes as it waits. Choosing took 3 ms among 100 cells, 30 ms
among 300 and 0.3 s among 1,000. NOTES.md has the smaller rules, and three open questions.

## What's proved
For all settings, and any sequence of calls:
- No sweep that's ordered, in a sector or a survey, points into a forbidden zone anywhere along its
  path, including across north.
- A sector's sweep is ordered only if it, the rest of its scan and the travel to the survey's start
  are estimated to end before the survey is due.
- Once a survey is due, nothing else is ordered until all its sweeps are finished. They cover every
  allowed azimuth at each survey tilt. If it ends within its period, the next is due one period on.
- When a cell splits, both parts get its last scan time. A merged cell gets the earlier of the two.
  No other cell is touched.
- Ordering a scan, dropping one or reporting a known cell changes no last scan time. Finishing a
  sweep changes them only if it was the scan's last.
- A refused call changes nothing, and the library never panics on arguments that are in range, unless
  memory runs out.

## What's only tested
- That the time estimates match the motors' physics. It's proved only that no motor is expected to
  beat its top speed. Nothing here has been compared with a real antenna.
- How cells are combined, which sector wins, and that one is found when one fits.
- Which cells a finished scan counts for, and the schedule after a survey is missed.
- That the antenna is sent off early enough to begin each survey on time.
- That bad settings, and a clock that goes back, are refused.
- The C++ code. Your program has to do what it's told, with the transmitter off between sweeps.
