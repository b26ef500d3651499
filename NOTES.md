# Notes

## Open questions
- **Should a ship's feature that's an empty MultiPolygon count toward the ship's last date?** It doesn't. It
  has no area, and with a feature for each polygon it wouldn't be there, so counting it would make the
  report depend on how the areas are split.

## Rules that must always hold
1. Every trial is drifting, grounded or outside the data, and each day those counts total the
   number launched.
2. Once a track has left the data, however briefly, it never counts as recoverable, even if it would
   have come back.
3. Crossing the date line or the pole never makes a track jump. That includes the chart's, which never
   goes the long way round the globe.
4. No track passes through land, however thin, and a grounded trial stays grounded. No track ends
   until it meets land or a lack of data.
5. A trial is only recoverable where and when the ship can go, and no other window reaches more trials.
   The ship is only sent where and when it can go: the place that it's sent to is within 100 m of water
   that it can reach that day.
6. Every circle holds at least the share that it says it does: a day's of the drifting trials, and the
   window's of those that are recoverable on its best day.
7. The same files and seed give the same forecast.
8. No trial drifts in a cell for which the file gives no current at all.
9. Past winds never change a track up to the end of `--winds`, and never bring back a trial that's
   grounded or outside.
10. With past winds, every trial has exactly one year, and the years' rows add up to the report's trials,
    grounded, outside and window counts.
11. The chart shows the same forecast as the report: each point has the figures of its day's row, and the
    track passes through every day's centre, in order.
12. No file that's given is silently replaced by another.
13. No trial drifts across a gap that README.md says is refused.
14. Splitting or merging the ship's areas, among features or files, never changes the answer.

## Other rules
- If `--days`, `--window`, `--trials` or `--seed` is given twice, the last one counts.
- A trial counts as recoverable on the days before it leaves the data, and never afterward. The report
  says how many of the window's trials leave later.
- A grounded buoy isn't recoverable, even inside the ship's area.
- The best window is the run of days, no longer than the ship can stay, that has the most trials in reach
  at least once. It may include a day with none.
- The first day is that of the first noon UTC that isn't before the fix. A trial is only looked for at
  noon, so one that crosses the ship's area between two noons isn't counted.
- A step lasts at most an hour, and follows a great circle. It ends at the first land or lack of data
  that's anywhere along it, to within a millisecond's drift. Touching a coast counts as grounding.
- A step that has the handover inside it is taken in two parts, with the same errors in both. The first
  keeps the velocity that the step would have had without past winds.
- A trial that its past year has no data for is still drifting at the handover, and outside just after.
- `--winds` may end at the very time of the fix, or after the last noon. In that case no trial uses its
  past year, but the years are still found, dealt and listed.
- A year that's left out of one file, as too short, doesn't clash with the same year in another.
- A past year needn't be before the fix's.
- A file that holds just the same season of several years is refused, like any grid with rows dropped.
- A grid's time with no zone has to be in one of the archives' two forms exactly, so `2015-08-01T06:00:00`
  is refused. The buoy's time always needs its zone.
- A trial that starts on land is grounded, even if only its position error put it there, and one that
  starts off the grids is outside. Neither is an error. With `--days`, trials that outlast the grids
  are outside.
- Without `--days`, it's an error if both grids are steady, or if one ends before the first noon.
- A tie between windows goes to the one whose daily `recoverable` counts add up to more, and then to the
  earliest. A window never begins or ends on a day with no chance, so it may be shorter than `--window`.
- If two recoverable trials are as near to a mean that the ship can't go to, it's sent to the one that
  was launched first.
- A grid may be as coarse as the team likes, and is blended across every spacing that isn't refused.
- A circle of longitudes has no ends, so a run of wide spacings may go round past its first column. It may
  have one short step, since a run has to lie between two different ones. A grid's edge is in no run.
- A grid's edge is its widest spacing of longitude, if that's over 1.5 times those beside it or over a
  degree wider. Otherwise the grid circles the globe. Just two opposite longitudes are refused.
- A grid that circles the globe covers a pole if its last row is less than one spacing from it. The
  velocity there is that row's mean, or blank if any of the row is, other than a current on land.
  It isn't a corner with a number, so a cell between that row and the pole has no data if the row is
  blank at both of its corners, even on land.
- A grid point may be repeated, as at -180 and 180, only with the same velocity. On land, a current
  that's blank in one row and 0 in the other has a number.
- A side or a corner of a cell with four blank currents has data only if it's shared with a cell that
  has data at that moment. A pole is a corner of every cell beside it.
- A wind's part over 150 m/s or a current's over 10 m/s is refused, as a fill value or a wrong unit. So
  are far-fetched numbers and unknown names in the buoy's file.
- A polygon's edges are straight in longitude and latitude, and go the shorter way round, except that
  one from -180 to 180 goes all the way if the ring would otherwise double back, as at a side of a box.
  A ring that circles the globe holds the nearer pole. Lines and points are refused.
- A place on a polygon's border is in it. Its sides aren't a border, or a coast, where they meet each
  other at -180 and 180, or lie along a pole.
- Only none of the trials is printed as 0.0%, and only all of them as 100.0%.
- The chart's track is cut between two centres whose longitudes differ by over 180°, at the latitude where
  the great circle between them meets the date line.
- The chart's track has no extra positions where it passes close to the pole.
- A centre on the date line is at -180.000 in its point, as in the table. In the track it's at 180.000 if
  the track comes to it from a positive longitude, or if it's the first centre and the second has one.
