# Reviews

## 2027-01-07, at 8f0d211
**No bug was found.** Everything was tried from C++, on the library as README.md builds it.

- 7.6 million orders, on about 19,000 generated radars and skies, were compared with a separate model
  of the rules in NOTES.md. Up to six cells moved, split, merged and were followed, often across north
  or with shared edges. Requests were made, replaced and withdrawn, and sweeps were lost, slow or given
  up. Each order, refusal of a request, label, scan time and due time agreed, apart from two waits of
  1 µs that the model had rounded away. 360 runs stopped at a tie too close for the model to judge.
- Also tried: the demo, README.md's first example, extreme settings and times, a sweep passed back
  twice, settings that are overwritten or freed after use, eight choosers on eight threads, 3,000
  cells, and the gaps that README.md and NOTES.md name.

### For the owner to decide
Each of these was seen, and is as README.md or NOTES.md describes. The settings are the demo's unless
given, with the first survey at 300 s and the antenna at azimuth 0°, elevation 0°. Gaps that earlier
tickets settled aren't repeated.

1. **An extra sweep can point straight up when a zone forbids that.** With one zone, 350° to 15° up to
   90°, the calibration circle is refused. But start 16°, width 333°, elevation 90° is accepted and
   ordered, though the beam points the same way. Should any zone that reaches 90° rule out every sweep
   at 90°?
2. **A request can be accepted and never run.** With sector scans at 1° a second, request the gauges
   and then the circle, before any call has given a time. The circle is accepted, replaces the gauges,
   and is still waiting 24 hours later, when the same request is refused as too long. Start 0°, width
   290°, elevation 90°, requested after an order at 0 s, also waits for 24 hours. The ticket refuses a
   request that can't be carried out. Should one that can't fit between two surveys always be refused?
3. **A followed storm over the town is never visited, though surveys see it.** A cell at 355° to 5°
   with top 5° is followed every 60 s. After an hour it has had no visit, yet its last scan time is
   3,285 s. The survey's 4.5° tilt sees it. Of the sector tilts, 4° is forbidden, and 6° is open but
   above its top. Should the first tilt above a cell's top bring it into view?
4. **A calibration can be lost with no signal.** The circle is ordered at 260 s and isn't passed back.
   At 264 s, from the same position, the order is an ordinary sweep and no request is waiting, just as
   if the circle had been run. Should one that's dropped for the survey go back to waiting?
5. **A request can point into the ground.** Start 100°, width 20°, elevation -3°, which is the gauges
   with a wrong sign, is ordered. So is a sweep at -90°. The ticket allows those angles, and the demo
   has no zone for the ground, which only its tilts kept the beam from before. Should site.hpp have one?
6. **Choosing can take longer than README.md's worst of 1.3 s.** With a horizon of 360 zones, each 1°
   wide and up to 3° high, 30 sector tilts, 1,000 cells and 600 s until the survey, one order took 9 to
   10 s. With 100 cells it took under 0.1 s. Is such a site planned?
