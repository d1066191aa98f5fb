# Notes

## Open questions
None.

## What must always hold
1. The radar is never told to transmit in a forbidden direction, in a sector, a survey or an extra
   sweep, even where the sweep or the zone wraps past north, and even straight up or down.
2. A sector scan never makes the survey late: it's ordered only if its estimated time fits before then.
   An extra sweep is a sector scan too.
3. Surveys come on schedule, however many storms there are, and leave out nothing but forbidden sky
   and the sweeps that the control program gave up.
4. When a cell splits, both parts inherit its last scan time.
5. A cell is never counted as scanned when its scan wasn't finished. A scan with a sweep given up
   changes no cell's last scan time.
6. A report that's refused changes nothing.
7. A scan never counts for a cell that lies wholly outside its sector when it ends.
8. No ordinary scan begins while a visit could, or if it's estimated to run past the next due time of
   a followed cell in view.
9. A visit never makes a survey late or transmits in a forbidden direction.
10. No split or merger loses a followed storm or puts off its due time.
11. An extra sweep changes no cell's last scan time or due time.
12. Once an extra sweep is finished or given up, it isn't ordered again without a new request.
13. An accepted request is always waiting or under way, until it's finished, given up, withdrawn or
    replaced.
14. No scan that took more than two survey periods changes a cell's last scan time.

## Other rules
- An azimuth of exactly 360° in a report or a request means north.
- A zone is compared with where the antenna points, and doesn't include the beam's width.
- The antenna turns without end, so it travels the short way round.
- The clock may jump ahead by any amount. Earlier times are refused from then on.
- Scans run from the lowest tilt up. Each tilt starts at whichever end is nearer to the antenna.
- A survey's circles begin at the zone that spans the most of its tilts, or of several such, the first
  clockwise from north. With no zones, they begin at north.
- A sector scan runs to its end even if its cells die, or a more urgent one appears.
- A scan goes on from the sweep after one that's given up, and ends once each is finished or given up.
  The rest of a sector scan still has to fit before the survey. Later scans are planned as usual.
- Giving up a sweep is refused in the same cases as finishing it, and for the same reasons.
- A sweep that's neither finished nor given up is ordered again. The library never gives one up.
- No cell is promised a sector scan, and one that's too big to fit isn't scanned in part.
- If no scan can begin, the radar waits until the next due time of a followed cell in view, or until
  it has to leave for the survey if that's sooner.
- A survey never starts early, though if its first sweep is given up on the way there, the second is
  ordered at once.
- A survey that starts late doesn't shift the schedule. The next is due at the first scheduled time
  that hasn't passed when it ends, even if that's at once. Those that were missed aren't made up.
- A new cell's last scan time is when it was first reported.
- A survey counts as a scan.
- A scan counts for the cells that it took in when it began, at the time its last sweep is finished.
  The parts of a cell that splits meanwhile count too. A merged cell needs both halves to have been in it.
- Each of those cells, as last reported, must still share an azimuth with the sector when the scan
  ends. An edge, a margin or a forbidden part of the sector is enough, and its height doesn't matter.
- A cell that's partly forbidden counts as scanned once the rest is swept. One that's out of view when
  a scan begins isn't chosen, and that scan doesn't count for it.
- A cell that's taller than the highest tilt is scanned up to that tilt.
- Cells are neighbors by azimuth alone, since a sweep sees every range.
- A sector is scored for the cells between its margins. One that reaches into a margin adds nothing to
  the score, though it counts as scanned if it's all swept.
- A scan that's estimated at under 0.1 s is scored as if it took that long.
- Of two sectors with the same score, the one whose first cell is nearer clockwise from north wins.
- The settings, forbidden zones included, are fixed for the life of a chooser.
- A cell is followed at an interval from 1 s to 1 hour, both included, and is due at once. Following it
  again sets the new interval, and makes it due at the earlier of its due time and now plus that interval.
- Following a cell gives the time, so earlier times are refused from then on.
- Following or stopping an unknown cell is refused. Stopping one that isn't followed does nothing.
- A new sector scan is the extra sweep if a request is waiting and fits before the survey. Otherwise
  it's a visit if some due cell is in view and its scan alone fits before the survey.
  A visit is to the one with the earliest due time, then the lowest id.
- A visit's sectors are formed from the due cells in view alone. Of those that fit and hold its cell,
  it takes the one that holds the most of them, then the quickest, with ties as for equal scores.
- A sector holds the cells between its margins and within its tilts. A due cell that reaches into a
  visit's margin stays due, though it counts as scanned if it's all swept.
- When a visit is first ordered, each due cell in view that it holds next falls due its own interval
  later, even if the visit is then given up or dropped. Surveys and ordinary scans move no due time.
- A visit is run and counted like any sector scan. It interrupts no scan, and doesn't wait for cells
  that fall due later.
- An ordinary scan is the best of those that are estimated to end no later than the earliest due time
  still ahead of a followed cell in view. Once begun, it goes on whatever falls due.
- A due cell that's out of view or doesn't fit stays due, and holds nothing up.
- Both parts of a split inherit the interval and due time. A merged cell gets the shorter interval and
  the earlier due time of the halves that were followed. A report changes neither, and removal ends both.
- A scan under way is for the cells that it would count for if it ended now, in rising order of id.
- A request has a start, a width and an elevation, in the ranges of a cell's start, width and top. The
  elevation needn't be a tilt. It gives no time, so it doesn't move the clock.
- An extra sweep runs clockwise from its start, at the speed of sector scans, with no margins. It
  interrupts no scan, pays no heed to due times, and is for no cell, even one that it passes over.
- A request is refused if any of its sweep is forbidden, even an edge. It's also refused if it's
  estimated not to fit between two surveys that are on time, however far off the next survey is.
- One request waits at a time, until it's ordered, withdrawn or replaced by one that's accepted.
  Withdrawing does nothing if none is waiting, and neither that nor a new request stops one under way.
- A request that doesn't fit before the survey goes on waiting, and holds nothing up.
- An extra sweep that isn't passed back is ordered again for as long as it fits before the survey. One
  that's dropped goes back to waiting at that order, even if there was a withdrawal while it was under way.
  If another request is waiting by then, it's forgotten instead.
