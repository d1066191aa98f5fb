# Reviews

## 2027-01-07, at 8f0d211
**No bug was found.** Everything was tried from C++, on the library as README.md builds it.

- 7.6 million orders, on about 19,000 generated radars and skies, were compared with a separate model
  of the rules in NOTES.md. Up to six cells moved, split, merged and were followed, often across north
  or with shared edges. Requests were made, replaced and withdrawn, and sweeps were lost, slow or given
  up. Each order, refusal of a request, label, scan time and due time agreed, apart from two waits of
  1 µs that the model had rounded away. 360 runs stopped at a tie too close for the model to judge.
- Also tried: the demo, README.md's first example, extreme settings and times, a sweep passed back
  twice, settings that are overwritten or freed after use, eight choosers on eight threads, 3,000
  cells, and the gaps that README.md and NOTES.md name.

### For the owner to decide
Each of these was seen, and is as README.md or NOTES.md describes. The settings are the demo's unless
given, with the first survey at 300 s and the antenna at azimuth 0°, elevation 0°. Gaps that earlier
tickets settled aren't repeated.

1. **An extra sweep can point straight up when a zone forbids that.** With one zone, 350° to 15° up to
   90°, the calibration circle is refused. But start 16°, width 333°, elevation 90° is accepted and
   ordered, though the beam points the same way. Should any zone that reaches 90° rule out every sweep
   at 90°?
2. **A request can be accepted and never run.** With sector scans at 1° a second, request the gauges
   and then the circle, before any call has given a time. The circle is accepted, replaces the gauges,
   and is still waiting 24 hours later, when the same request is refused as too long. Start 0°, width
   290°, elevation 90°, requested after an order at 0 s, also waits for 24 hours. The ticket refuses a
   request that can't be carried out. Should one that can't fit between two surveys always be refused?
3. **A followed storm over the town is never visited, though surveys see it.** A cell at 355° to 5°
   with top 5° is followed every 60 s. After an hour it has had no visit, yet its last scan time is
   3,285 s. The survey's 4.5° tilt sees it. Of the sector tilts, 4° is forbidden, and 6° is open but
   above its top. Should the first tilt above a cell's top bring it into view?
4. **A calibration can be lost with no signal.** The circle is ordered at 260 s and isn't passed back.
   At 264 s, from the same position, the order is an ordinary sweep and no request is waiting, just as
   if the circle had been run. Should one that's dropped for the survey go back to waiting?
5. **A request can point into the ground.** Start 100°, width 20°, elevation -3°, which is the gauges
   with a wrong sign, is ordered. So is a sweep at -90°. The ticket allows those angles, and the demo
   has no zone for the ground, which only its tilts kept the beam from before. Should site.hpp have one?
6. **Choosing can take longer than README.md's worst of 1.3 s.** With a horizon of 360 zones, each 1°
   wide and up to 3° high, 30 sector tilts, 1,000 cells and 600 s until the survey, one order took 9 to
   10 s. With 100 cells it took under 0.1 s. Is such a site planned?

## 2027-01-08, at 3d721cf
**No bug was found.** This review looked where the last one didn't, again from C++.

- **Crowded skies.** About 155,000 choices among 7 to 45 cells, with up to 14 zones, were compared with
  a model that plans every sector and skips none. Each scan, visit and wait was the model's best.
- **Twins.** In 2,000 runs of two hours, a second chooser had the sky turned, the clock shifted, other
  ids and its reports shuffled. All 2.9 million orders, labels and scan times matched. The antenna was
  up to 0.05° off and 0.2 s slow to start, which `settling` covered. None of 27,000 surveys was late,
  and no sweep touched a zone.
- **A year of running.** Memory stayed under 4 MB through 6.4 million short-lived cells, and then
  900,000 each of bad sweeps and bad settings. Valgrind found no leak in a shorter run.
- **The host.** Also tried: one chooser handed through 40,000 threads, small stacks, a fork, timer
  signals, other rounding modes, floating-point traps, every one-byte change to a sweep that's passed
  back, null lists, a global chooser, sanitizers, and static, shared and link-time optimized builds.

### For the owner to decide
Each of these was seen, and none breaks a rule. The settings are the demo's unless given, with the
first survey at 300 s. The last review's six questions aren't repeated.

1. **A survey that's interrupted for an hour still counts as fresh.** Cell 1 is at 60° to 70° with top
   1°. The first six sweeps of the survey at 300 s are run, and the control program then stalls until
   3,900 s. Only the sweep at 16° is ordered, and the cell's last scan time becomes 3,921 s, though the
   beam last crossed it an hour before. The next survey isn't due until 4,260 s. Should a survey that
   has outlasted its period begin again?
2. **A storm that takes in a new speck loses its visit's label.** The same cell is followed every 60 s.
   Between its visit's two sweeps, a new cell is reported at 69° to 70° and merged into it, leaving its
   shape as it was. All of it is swept, but `cells_in_scan` is empty, its last scan time stays 0 s, and
   it isn't due until 60 s. The tickets ask that both halves were in the scan. Should a new half that's
   inside the sector be enough?
3. **A cell that moves into a zone counts as scanned where no beam went.** A cell at 340° to 350° with
   top 1° is swept from 338° to 349.99°. Between the sweeps it's reported at 351° to 1°, wholly over the
   town, and it still gets a fresh scan time. Should only the part of a sector that's swept count?
4. **Choosing is slower after the calibration circle, if the dish tilts slowly.** With 1,000 cells
   that start within 90°, 30 zones, and 240 s until the survey, an order took 0.4 s with the dish at
   0.5°. With it at 90°, it took 0.7 s on the demo's motors, 2 s if they tilt at 6° a second, and 6 s
   at 2° a second. With 100 cells, each took under 0.1 s. At an unlikely 0.5° a second, with 1,000
   cells, 21 zones and 20 tilts, a search found an order that took 92 s. README.md gives 1.3 s as the
   worst, and `settling` has to cover this time. Should it say to measure with the dish straight up?
