# Notes

## Open questions
- **Does a forbidden direction include the width of the beam?** It's taken not to. A zone is compared
  with where the antenna points, so whoever writes the settings has to widen each zone by the beam's
  half-width and the pointing error. That's more azimuth the higher the dish points. Straight up,
  every azimuth is one direction, so only a zone that's a full circle keeps the beam off the zenith.
- **Does a survey count as a scan of a cell?** It's taken to, since it gives the scientists a fresh
  look at every cell that it can see.
- **Can the antenna turn without end?** It's taken to have slip rings, so it travels the short way
  round. A pedestal with a cable wrap would need longer estimates.
- **Does a scan count for a cell that leaves its sector meanwhile?** It's taken to, however far the
  cell has moved or grown, since one that outgrew every scan would otherwise hog the radar. It
  could instead have to overlap the sector still.
- **Must every growing cell get a sector scan between surveys?** It's taken not to. Each survey resets
  the waits, so a deep, slowly growing cell among two dozen shallow ones may only ever be surveyed.
  Promising each a turn would mean fewer visits to the fastest.
- **Should a cell that's too big to scan between two surveys be scanned in part?** It isn't, so the
  radar waits if there's no other. It could instead sweep the lower tilts, or every other one.
- **May a survey's sweep be given up?** It can't be. One that keeps failing is ordered again and again,
  and no storm is scanned meanwhile. The survey could instead be dropped when the next is due.
- **Can the clock jump ahead by mistake?** It's taken not to. After one such reading, true times are
  refused as going back, and the program needs a new chooser. A limit on jumps would refuse long pauses.

## What must always hold
1. The radar is never told to transmit in a forbidden direction, in a sector or in a survey, even
   where the sweep or the zone wraps past north.
2. A sector scan never makes the survey late: it's ordered only if its estimated time fits before then.
3. Surveys come on schedule, however many storms there are, and leave out nothing but forbidden sky.
4. When a cell splits, both parts inherit its last scan time.
5. A cell is never counted as scanned when its scan wasn't finished.
6. A report that's refused changes nothing.

## Other rules
- An azimuth of exactly 360° in a report means north.
- Scans run from the lowest tilt up. Each tilt starts at whichever end is nearer to the antenna.
- A survey's circles begin at the zone that cuts the most of its tilts, or of several such, the first
  clockwise from north. With no zones, they begin at north.
- A sector scan runs to its end even if its cells die, or a more urgent one appears.
- If nothing fits before the survey, the radar waits. A survey never starts early.
- A survey that starts late doesn't shift the schedule. The next is due at the first scheduled time
  that hasn't passed when it ends, even if that's at once. Those that were missed aren't made up.
- A new cell's last scan time is when it was first reported.
- A scan counts for the cells that it took in when it began, at the time its last sweep is finished.
  The parts of a cell that splits meanwhile count too. A merged cell counts only if both halves did.
- A cell that's partly forbidden counts as scanned once the rest is swept. One that's out of view when
  a scan begins isn't chosen, and that scan doesn't count for it.
- A cell that's taller than the highest tilt is scanned up to that tilt.
- Cells are neighbors by azimuth alone, since a sweep sees every range.
- A sector is scored for the cells between its margins. One that reaches into a margin adds nothing to
  the score, though it counts as scanned if it's all swept.
- A scan that's estimated at under 0.1 s is scored as if it took that long.
- Of two sectors with the same score, the one whose first cell is nearer clockwise from north wins.
- The settings, forbidden zones included, are fixed for the life of a chooser.
