# Notes

## Rules that must always hold
1. Every trial is drifting, grounded or outside the data, and each day those counts total the
   number launched.
2. A track ends when it first meets land, however thin, or leaves the data, however briefly, and not
   before. From then on it stays grounded or outside, and is never recoverable, even if it would have
   come back, with past winds or without.
3. Crossing the date line or the pole never makes a track jump. That includes the chart's, which never
   goes the long way round the globe.
4. No trial drifts in a cell for which the file gives no current at all. Such a cell's sides and corners
   have data only where they're shared with a cell that has data at that moment. A pole is a corner of
   every cell beside it, but the mean that it's given doesn't count as a current from the file.
5. No trial drifts across a gap that README.md says is refused.
6. A trial is only recoverable where and when the ship can go, and no other window reaches more trials.
   The place that the ship is sent to is within 100 m of water that it can reach that day.
7. Every circle holds at least the share that it says it does: a day's of the drifting trials, and the
   window's of those that are recoverable on its best day.
8. The same files and seed give the same forecast.
9. Past winds never change a track up to the end of `--winds`. With them, every trial has exactly one
   year, and the years' rows add up to the report's trials, grounded, outside and window counts.
10. The chart shows the same forecast as the report: each point has the figures of its day's row, and the
    track passes through every day's centre, in order.
11. No file that's given is silently replaced by another.
12. Splitting or merging the ship's areas, among features or files, never changes the answer. So an empty
    MultiPolygon doesn't count toward the ship's last date.

## Other rules
Options and days:
- If `--days`, `--window`, `--trials` or `--seed` is given twice, the last one counts.
- The first day is that of the first noon UTC that isn't before the fix.
- Without `--days`, it's an error if both grids are steady, or if one ends before the first noon. It's no
  error for a trial to start on land, which grounds it, or to start off the grids or outlast them.

The buoy and the grids:
- Far-fetched numbers and unknown names in the buoy's file are refused. A grid's limits on speed are for
  the east and north parts, each by itself.
- The buoy's time always needs its zone. A grid's time with no zone has to be in one of the archives' two
  forms exactly, so `2015-08-01T06:00:00` is refused.
- A grid point may be repeated, as at -180 and 180, only with the same velocity. On land, a current
  that's blank in one row and 0 in the other has a number.
- A grid's edge is its widest spacing of longitude, if that's over 1.5 times those beside it or over a
  degree wider. Otherwise the grid circles the globe. Just two opposite longitudes are refused.
- A circle of longitudes has no ends, so a run of wide spacings may go round past its first column. It may
  have one short step, since a run has to lie between two different ones.
- A grid that circles the globe covers a pole if its last row is less than one spacing from it. The
  velocity there is that row's mean, or blank if any of the row is, other than a current on land.

Polygons:
- A polygon's edges are straight in longitude and latitude, while a trial's step follows a great circle. A
  step finds the first land or lack of data along it to within a millisecond's drift.
- An edge from -180 to 180 goes all the way round if the ring would otherwise double back, as at a side
  of a box. A ring that circles the globe holds the nearer pole. Lines and points are refused.
- A place on a polygon's border is in it, so touching a coast counts as grounding, even on the side of a
  cell with no currents that's shared with one that has data. A polygon's sides aren't a border, or a
  coast, where they meet each other at -180 and 180, or lie along a pole.

Past winds:
- A year begins at each moment within a file's times that has the handover's month, day and UTC time. For
  29 February, a year without one uses the 28th. From there its winds run on hour for hour, and they have
  to last until the forecast's last noon.
- A past file that's steady or gives no year is refused, and so are a year that two files give, and a
  `--winds` that's steady or ends before the fix.
- The daily table, the risks and the window cover all the years' trials together.
- The handover itself belongs to `--winds`, if that's given. Each trial has the start, floe and errors that
  it would have had without past winds.
- The two parts of a step that has the handover inside it have the same errors. The first keeps the
  velocity that the step would have had without past winds.
- A trial that its past year has no data for is still drifting at the handover, and outside just after.
- `--winds` may end at the very time of the fix, or after the last noon. In the second case no trial uses
  its past year, but the years are still found, dealt and listed.
- A past year needn't be before the fix's. One that's left out of a file, as too short, doesn't clash with
  the same year in another.

The report and the chart:
- A tie between windows goes to the one whose daily `recoverable` counts add up to more, and then to the
  earliest. A window never begins or ends on a day with no chance, so it may be shorter than `--window`.
- The ship can go to the mean if that, as printed, is off the land and in one of its areas for that date.
  If it can't, and two recoverable trials are as near to it, it's sent to the one that was launched first.
- Only none of the trials is printed as 0.0%, and only all of them as 100.0%.
- The chart's track is a LineString, unless two centres' longitudes differ by over 180°. Then it's a
  MultiLineString whose parts meet at 180 and -180, where the great circle between them meets the date line.
- A centre on the date line is at -180.000 in its point, as in the table. In the track it's at 180.000 if
  the track comes to it from a positive longitude, or if it's the first centre and the second has one.
