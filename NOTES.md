# Notes

## What must always hold
1. The radar is never told to transmit in a forbidden direction, in a scan of any kind, even where the
   sweep or the zone wraps past north, and even straight up or down.
2. No ordinary scan, visit or extra sweep makes the survey late. Each is ordered only if its estimated
   time fits before then.
3. Surveys come on schedule, however many storms there are, and leave out nothing but forbidden sky
   and the sweeps that the control program gave up.
4. When a cell splits, both parts inherit its last scan time.
5. A scan changes no cell's last scan time if it wasn't finished, had a sweep given up, took more than
   two survey periods or was an extra sweep. Nor does it count for a cell that lies wholly outside its
   sector when it ends.
6. A call that's refused changes nothing.
7. No ordinary scan begins while a visit could, or if it's estimated to run past the next due time of
   a followed cell in view.
8. No split or merger loses a followed storm or puts off its due time, and no extra sweep changes a due time.
9. An accepted request is always waiting or under way, until it's finished, given up, withdrawn or
   replaced. Once it's finished or given up, it isn't ordered again without a new request.

## Other rules
- The settings, zones included, are fixed for the life of a chooser.
- An azimuth of exactly 360° in a position, a report or a request means north. A request's angles have
  the same ranges as a cell's.
- Only a call that takes the time moves the clock, so following a cell does and a request doesn't.
- Giving up a sweep is refused in the same cases as finishing it, and for the same reasons. The library
  never gives one up by itself.
- Scans run from the lowest tilt up. Each tilt starts at whichever end is nearer to the antenna.
- A survey's circles begin at the zone that spans the most of its tilts, or of several such, the first
  clockwise from north. With no zones, they begin at north.
- A survey never starts early, though if its first sweep is given up on the way there, the second is
  ordered at once.
- A sector scan that still fits goes on even if its cells die or stop being followed, a more urgent one
  appears, or a visit falls due.
- A cell that's taller than the highest tilt is scanned up to that tilt.
- Cells are neighbors by azimuth alone, since a sweep sees every range.
- A sector holds the cells that are between its margins and within its tilts. One that reaches into a
  margin adds nothing to the score, and stays due after a visit, but counts as scanned if it's all swept.
- A scan that's estimated at under 0.1 s is scored as if it took that long.
- A visit's sectors are formed from the due cells in view alone, without waiting for any that fall due
  later. Of those that fit and hold its cell, the one that holds the most of them wins, and then the quickest.
- Of two sectors that tie, for an ordinary scan or a visit, the one whose first cell is nearer clockwise
  from north wins.
- A due cell that's out of view or doesn't fit stays due, and holds nothing up.
- A followed cell can get ordinary scans between its visits. Removing a cell ends its following.
- Stopping a known cell that isn't followed does nothing, and nor does withdrawing when no request is waiting.
- Neither a withdrawal nor a new request stops an extra sweep that's under way. A withdrawal doesn't keep
  it from going back to waiting if it's then dropped.
