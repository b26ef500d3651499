# buoy-drift

Forecasts where an Arctic ice buoy will drift, and where and when a ship could recover it. It runs
many seeded drifts on a sphere, each balancing air drag, water drag and the Earth's rotation, and
prints daily search regions, the risk of grounding and the most promising recovery window.

Build it with `stet build`, which writes tmp/main. The made-up files in example/ carry a buoy over
the pole toward Fram Strait:

    tmp/main --buoy example/buoy.json --winds example/winds.csv --currents example/currents.csv \
      --coast example/coast.geojson --ship example/ship.geojson

```text
1,000 trials from lat 89.6, lon 178 at 2027-08-01T06:00:00Z, with seed 1.
At 12:00 UTC, circles about each centre hold 50% and 90% of the drifting trials.

date           lat      lon  50% km  90% km  drifting  grounded  outside  recoverable
2027-08-01  89.650  178.300     1.7     3.1      1000         0        0            0
2027-08-02  89.854  176.562     5.8    10.8      1000         0        0            0
2027-08-03  89.927   24.943    10.0    17.9      1000         0        0            0
...
2027-09-02  84.310   -7.705    78.0   148.8      1000         0        0          593
2027-09-03  84.106   -7.754    80.9   152.5      1000         0        0            0
2027-09-04  83.906   -7.502    81.8   154.2       995         5        0            0
2027-09-05  83.696   -7.106    82.6   157.9       995         5        0            0

Grounding risk by 2027-09-05: 0.5% (5 of 1000)
  Greenland  0.5%

Best recovery window: 2027-08-31 to 2027-09-02
  In reach on at least one day: 59.7% (597 of 1000)
  Best day: 2027-09-02, with 59.3% (593 of 1000)
  That day, 90% of those are within 119.1 km of lat 83.884, lon -7.083.
```

`recoverable` is the part of `drifting` that the ship can reach that day. A grounded buoy isn't
recoverable. A trial counts on the days before it leaves the data, and never afterward, and the report
says how many of the window's trials leave later. The best window has the most trials in reach at least
once, so it may include a day with none.

The last circle's centre is the place to steer for. It's the mean of the best day's recoverable trials,
if that, as printed, is off the land and in one of the ship's areas for that date. Otherwise it's the
place of the one that's nearest to that mean. Rounding to three decimals may carry it a few tens of
metres over a border. The daily table's centres are plain means, and may be anywhere.

Only the table's days are searched. If the latest `to` of the ship's areas is after the table's last date, or
before its first, a line after the window says so:

    The forecast ends on 2027-08-15, but the ship's dates go on to 2027-09-02.
    The ship's dates end on 2026-09-02, before the forecast begins.

| Option | Default | |
|-|-|-|
| `--past-winds FILE` | none | winds for after `--winds` ends, given once for each file |
| `--days N` | until the first grid ends | how many days to forecast |
| `--window N` | 3 | the most days that the ship can spend searching |
| `--trials N` | 1000 | how many drifts to launch |
| `--seed N` | 1 | the same seed gives the same forecast |
| `--chart` | off | print the track as GeoJSON, in place of the report |

`--coast` and `--ship` may each be repeated, and the answer is that of one file with all their features, in
the order given. A second `--buoy`, `--winds` or `--currents` is refused.

It exits with 0 after a forecast, even one with no window, with 2 for input that it can't use, and
with 3 if its output was lost.

## On a chart
To see the track beside the coast and the ship's areas, save it as GeoJSON and open that in a mapping
program. `--chart` works with every other option.

    tmp/main --buoy example/buoy.json --winds example/winds.csv --currents example/currents.csv \
      --coast example/coast.geojson --ship example/ship.geojson --chart > track.geojson

The first feature is a line named `track`, through the daily table's centres, if there are at least two.
Then each day that has a drifting trial has a point, with its row's figures. Longitude comes first:

```text
{"type":"FeatureCollection","features":[
...
{"type":"Feature","properties":{"date":"2027-08-01","km_50":1.7,"km_90":3.1,"drifting":1000},"geometry":{"type":"Point","coordinates":[178.300,89.650]}},
...
{"type":"Feature","properties":{"date":"2027-09-05","km_50":82.6,"km_90":157.9,"drifting":995},"geometry":{"type":"Point","coordinates":[-7.106,83.696]}}
]}
```

The track is a LineString, unless it crosses the date line. Then it's a MultiLineString whose parts meet at
180 and -180, as standard GeoJSON asks, so that it isn't drawn the long way round the globe. Close to the
pole, a day's drift may span up to 180° of longitude, so a polar map shows it best. The track joins means,
and isn't any one trial's, so it may cross land that the trials go round.

## Past the end of the wind forecast
A wind forecast lasts about two weeks. To look further ahead, let the trials go on through the winds of
past years. Here the forecast has just the first 15 days of the winds above:

    tmp/main --buoy example/buoy.json --winds example/forecast.csv --currents example/currents.csv \
      --coast example/coast.geojson --ship example/ship.geojson --days 36 \
      --past-winds example/2015.csv --past-winds example/2016.csv --past-winds example/2017.csv

```text
1,000 trials from lat 89.6, lon 178 at 2027-08-01T06:00:00Z, with seed 1.
Past winds take over at 2027-08-16T00:00:00Z.
...
Best recovery window: 2027-08-31 to 2027-09-02
  In reach on at least one day: 36.4% (364 of 1000)
  Best day: 2027-09-02, with 36.1% (361 of 1000)
  That day, 90% of those are within 129.1 km of lat 83.955, lon -5.399.

year  trials  grounded  outside  in window  any day
2015     334         0        0        111      111
2016     333         2        0         52       54
2017     333         0        0        201      201
```

**A few years understate the spread.** A year's trials all share its weather, so three years are only three
samples of it, however many trials you launch. The circles are then likely to be too small, and the
percentages too sure. Use as many years as you can, and see how much their rows differ. Where the years
disagree, the place to steer for may lie between their groups of trials, with none near it.

The daily table, the risks and the window cover all the trials together. In a year's row, `grounded` and
`outside` are as on the last day. `in window` counts its trials that are recoverable on at least one day
of the best window, and `any day` those that are on any day.

- **The handover** is the last time in `--winds`, or the time of the fix if you leave `--winds` out. Up to
  and including it, only `--winds` counts. Afterward, or throughout without `--winds`, only the trial's
  past year does. The two aren't blended, and neither fills the other's gaps. The currents, the ship's
  dates and all printed dates stay in the real year, so the currents have to last the whole run.
- **A year** begins at each moment within a file's times that has the handover's month, day and UTC time,
  so a long file gives several. For 29 February, a year without one uses the 28th. From there its winds
  run on hour for hour. It's left out if its file would end before the forecast's last noon.
- **The trials** are dealt to the years in turn, earliest first. Each keeps its year, and the start, floe
  and errors that it would have had without past winds.

Past winds need `--days`, and at least as many trials as years. A past file that's steady or gives no year
is refused, and so are a year that two files give, and a `--winds` that's steady or ends before the fix.

## The files
Angles are degrees north and east. Longitudes may count from -180 or from 0.

**The buoy** is JSON with `time`, `lat` and `lon`. The rest is optional, and each error is a standard
deviation in each direction:

| Name | Default | |
|-|-|-|
| `ice_thickness_m` | 2 | the floe's thickness |
| `air_drag`, `water_drag` | 0.0015, 0.005 | coefficients of the square law |
| `floe_spread` | 0.2 | how much those three vary between trials, here about 20% |
| `position_error_km` | 1 | error in the last position |
| `wind_error` | 2 | error in the winds in m/s, which lasts about 2 days |
| `current_error` | 0.02 | error in the currents in m/s, which lasts about 10 days |

A trial whose position error puts it on land is grounded from the start. So with a good fix near shore,
lower `position_error_km`.

**Winds** at 10 m and **currents** under the ice are CSV with the columns `time,lat,lon,east,north`.
Speeds are in m/s, *toward* the east and the north. A file with no `time` column is steady. There has
to be a row for every time, latitude and longitude, in any order. Where there's no data, leave the
speeds empty or write NaN. A trial is outside the data once it's beyond the edges or times of a grid
that's in use, or in a cell with a blank corner, however briefly. A fill value that's within the limits on
speed (150 m/s for winds, 10 for currents), such as a wind of -99, is read as a speed, so blank those first.

Files from the archives may call those columns `valid_time`, `latitude` and `longitude`, with `u10` and
`v10` for winds, or `uo` and `vo` for currents. Where a file has both names for a column, the archives' is
ignored, so remove a `time` column that only says when a forecast was issued. A grid's times may be written
`2015-08-01T06:00:00Z`, or in UTC as `2015-08-01 06:00:00`, or `2015-08-01` for midnight. Each file of
**past winds** has its own extent and spacing. Its times can't skip from one summer to the next, so give
separate seasons a file each.

Other columns are ignored. But a grid with neither `time` nor `valid_time` is refused if a column's name
contains "time" or "date", in capitals or not, so that old data isn't taken as steady. Only the name is
looked at: times under any other, such as `day` or `t`, are still ignored, and that grid is steady.

A grid may be as coarse as you like, but on any axis these are refused, as rows that were dropped:
- a spacing that's over 1.5 times those beside it;
- a run of spacings that lies between two others, and whose every spacing is over 1.5 times both, even if
  those two are only odd short steps, as in 6, 6, 1, 6, 6, 1, 6, 6;
- a spacing that's over 1.5 times the two before it, if it or a later one is over 1.5 times the two after.

Near an end, a spacing is compared with the one neighbour if there aren't two. Every other spacing is blended
across, however wide, such as two ten-day steps at the end of a six-hourly file. A very coarse grid loses speed
between its columns: midway between two that are 120° apart, it may be only half of theirs.

A blank current on land counts as still water, so long as some corner of the cell has a number, even 0.
A cell whose four corners are all blank, at either of the two times being blended, has no data even if
they're on land. So a trial in a strait that runs between two columns of the grid is outside. A side
that such a cell shares with one that has data still has data, and a trial that meets land there grounds.

**The coast** is a GeoJSON FeatureCollection of land, as Polygons or MultiPolygons, each with an
optional `name`. **The ship's areas** are the same, with the properties `from` and `to`, which are
dates and are both included. A polygon may cross the date line or circle the pole. Each edge goes the
shorter way round, so one from -100 to 100 crosses the date line. Give a side that's over 180° long a
corner in its middle.

## What it leaves out
The ice is in free drift: it doesn't jam against other ice, melt or feel tides, so near a coast or in
winter pack it moves too freely. It has no inertia, and the air's drag ignores the ice's own speed.
The percentages are shares of the trials, and only as good as the errors that you give. Nothing here
has been compared with a real buoy's track.

## How sure it is
The rules below are **proved** for every run that finishes. They rest on some things that are only tested,
which are listed after them.

The counts:
- Each day's counts of drifting, grounded and outside are those of the tracks, and total the number launched.
- A trial is recoverable exactly when it's drifting and one of the ship's areas has both its place and that
  date. From the day that it's grounded or outside the data, it never is. The index that makes this quick
  loses no area and adds none.
- A trial counts as drifting only if its place at noon is off the land and has both a wind and a current.
  That's looked up at each noon. A trial that starts on land is grounded.
- A grid gives no velocity inside a cell unless one of its corners has a number, at both of the times being blended.
- An axis is never accepted with a run of spacings that are all over 1.5 times both of the two that it lies between.
  Gathering a file's axes, and telling whether its longitudes circle the globe, are only tested.

The tracks:
- A track is an unbroken chain of steps from the time of the fix, each of at most an hour. Each day's place is
  where they had got to by noon.
- No step jumps, even at the pole or the date line: it goes no farther than its velocity takes it, with 10 m
  allowed for rounding. That's for steps of up to 1,000 km.
- A trial stays afloat only if the whole of its step was searched, and no coast or lack of data was found.
- A track ends early only where land or a lack of data was found, and within a step at the first that the search
  finds. The search narrows it down to a millisecond's drift.

The window and the circles:
- No run of days that the ship could stay reaches more trials than the chosen window. There's no window only
  if no trial is ever recoverable.
- A day's circles hold at least their share of its drifting trials. The window's circle holds its share of those
  that are recoverable on the best day, which may be fewer than the window reaches. Each is the smallest about
  its centre that does, to 100 m.
- The ship is sent to a place that's off the land and in one of its areas for that date, or else to a
  recoverable trial's place that day, rounded.

Past winds:
- A step that has the handover inside it is split exactly there, and the rules for steps hold of both parts.
- A trial asks for the winds of `--winds` up to the handover, and for those of its one past year afterward. That
  it's given just those winds is only tested.
- A step that ends by the handover is the same as without past winds, and a track that has ended never goes on.
- The years' rows add up to the number of trials, to the last day's grounded and outside, and to the number
  that the window reaches.

The chart:
- A day is given a point exactly when a trial is drifting, with that day's date, radii and count of drifting trials.
- No stretch of the track spans over 180° of longitude. Off the date line, the track has the centres that it's
  given, in order, and nothing else. It isn't cut if it keeps clear of the date line.

The compiler also checks that a forecast can't use the clock, the environment or unseeded random numbers.

**Only tested:**
- **Where the land, the ship's areas and the data are.** The proofs take the program's word for these. So "no track
  passes through land or a blank" is proved only as far as they're right:
  - whether a place is in a polygon, and whether a coast is near a step;
  - that a grid has no data beyond its edges and times or in a cell with a blank corner, and has data elsewhere;
  - which corners had a number in the file, and the rule for a cell's sides;
  - that the box of latitudes and longitudes that's searched holds its part of the step.
- **Places and distances:** converting latitudes and longitudes, measuring a distance, working out a circle's mean,
  and that rounding moves a place under 80 m.
- **The drift itself:** that a trial starts on the surface near the fix; that a grid's velocities are right, and
  don't jump at the pole or the date line; the balance of forces, also against a separate model with inertia; that a
  step goes the right way and the whole distance; the trials' scatter; and that a seed repeats.
- **Reading** the files and the options, which includes adding up repeated files and refusing others, misnamed time
  columns, finding a grid's edges and its other kinds of gap, and that it isn't refused without cause.
- **The report:** that a track's ending is labelled rightly as grounded or outside; ties between windows; choosing
  the best day; the line about the ship's last date; and that what's printed is true of the tracks.
- **Past winds:** finding the years, and the past moment that stands for a real one; dealing the trials in turn; that
  each row counts its own year's trials; and that a trial's errors, and its whole track up to the handover, are the
  same as without past winds.
- **The chart:** gathering the days' points in date order, and giving their centres to the track; where the track is
  cut, and that it has the centres that lie on the date line; and that the text is GeoJSON, with the table's digits.

On four cores, a year of six-hourly winds at 1° (a 500 MB file) and a coast with a million corners
take 6 s and 1.8 GB for 1,000 trials, and 24 s for 20,000.
Past files are all held at once, and each of that size adds about 7 s and 0.3 GB.
Ice charts with 800 cells a day for 92 days add about a second, as a feature for each cell or for each day.
Each trial keeps about 50 bytes a day, and a run that memory can't hold stops with exit code 102.
