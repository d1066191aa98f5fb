# Notes

## Open questions
- **Does a forbidden direction include the width of the beam?** It's taken not to. A zone is compared
  with where the antenna points, so whoever writes the settings has to widen each zone by the beam's
  half-width and the pointing error.
- **Does a survey count as a scan of a cell?** It's taken to, since it gives the scientists a fresh
  look at every cell that it can see.
- **Can the antenna turn without end?** It's taken to have slip rings, so it travels the short way
  round. A pedestal with a cable wrap would need longer estimates.

## What must always hold
1. The radar is never told to transmit in a forbidden direction, in a sector or in a survey, even
   where the sweep or the zone wraps past north.
2. A sector scan never makes the survey late: it's ordered only if its estimated time fits before then.
3. Surveys come on schedule, however many storms there are, and leave out nothing but forbidden sky.
4. When a cell splits, both parts inherit its last scan time.
5. A cell is never counted as scanned when its scan wasn't finished.
6. A report that's refused changes nothing.
