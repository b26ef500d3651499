# buoy-drift

Forecasts where an Arctic ice buoy will drift, and where and when a ship could recover it. It runs
many seeded drifts on a sphere, each balancing air drag, water drag and the Earth's rotation, and
prints daily search regions, the risk of grounding and the most promising recovery window.

Build it with `stet build`, which writes tmp/main. The made-up files in example/ carry a buoy over
the pole toward Fram Strait:

    tmp/main --buoy example/buoy.json --winds example/winds.csv --currents example/currents.csv \
      --coast example/coast.geojson --ship example/ship.geojson

```text
1,000 trials from lat 89.6, lon 178 at 2027-08-01T06:00:00Z, with seed 1.
At 12:00 UTC, circles about each centre hold 50% and 90% of the drifting trials.

date           lat      lon  50% km  90% km  drifting  grounded  outside  recoverable
2027-08-01  89.650  178.300     1.7     3.1      1000         0        0            0
2027-08-02  89.854  176.562     5.8    10.8      1000         0        0            0
2027-08-03  89.927   24.943    10.0    17.9      1000         0        0            0
...
2027-09-02  84.310   -7.705    78.0   148.8      1000         0        0          593
2027-09-03  84.106   -7.754    80.9   152.5      1000         0        0            0
2027-09-04  83.906   -7.502    81.8   154.2       995         5        0            0
2027-09-05  83.696   -7.106    82.6   157.9       995         5        0            0

Grounding risk by 2027-09-05: 0.5% (5 of 1000)
  Greenland  0.5%

Best recovery window: 2027-08-31 to 2027-09-02
  In reach on at least one day: 59.7% (597 of 1000)
  Best day: 2027-09-02, with 59.3% (593 of 1000)
  That day, 90% of those are within 119.1 km of lat 83.884, lon -7.083.
```

`recoverable` is the part of `drifting` that the ship can reach that day. A grounded buoy isn't
recoverable. A trial counts on the days before it leaves the data, and never afterward, and the report
says how many of the window's trials leave later. The best window has the most trials in reach at least
once, so it may include a day with none.

The last circle's centre is the place to steer for. It's the mean of the best day's recoverable trials,
if that, as printed, is off the land and in one of the ship's areas for that date. Otherwise it's the
place of the one that's nearest to that mean. Rounding to three decimals may carry it a few tens of
metres over a border. The daily table's centres are plain means, and may be anywhere.

| Option | Default | |
|-|-|-|
| `--past-winds FILE` | none | winds for after `--winds` ends, given once for each file |
| `--days N` | until the first grid ends | how many days to forecast |
| `--window N` | 3 | the most days that the ship can spend searching |
| `--trials N` | 1000 | how many drifts to launch |
| `--seed N` | 1 | the same seed gives the same forecast |
| `--chart` | off | print the track as GeoJSON, in place of the report |

It exits with 0 after a forecast, even one with no window, with 2 for input that it can't use, and
with 3 if its output was lost.

## On a chart
To see the track beside the coast and the ship's areas, save it as GeoJSON and open that in a mapping
program. `--chart` works with every other option.

    tmp/main --buoy example/buoy.json --winds example/winds.csv --currents example/currents.csv \
      --coast example/coast.geojson --ship example/ship.geojson --chart > track.geojson

The first feature is a line named `track`, through the daily table's centres, if there are at least two.
Then each day that has a drifting trial has a point, with its row's figures. Longitude comes first:

```text
{"type":"FeatureCollection","features":[
...
{"type":"Feature","properties":{"date":"2027-08-01","km_50":1.7,"km_90":3.1,"drifting":1000},"geometry":{"type":"Point","coordinates":[178.300,89.650]}},
...
{"type":"Feature","properties":{"date":"2027-09-05","km_50":82.6,"km_90":157.9,"drifting":995},"geometry":{"type":"Point","coordinates":[-7.106,83.696]}}
]}
```

The track is a LineString, unless it crosses the date line. Then it's a MultiLineString whose parts meet at
180 and -180, as standard GeoJSON asks, so that it isn't drawn the long way round the globe. Close to the
pole, a day's drift may span up to 180° of longitude, so a polar map shows it best. The track joins means,
and isn't any one trial's, so it may cross land that the trials go round.

## Past the end of the wind forecast
A wind forecast lasts about two weeks. To look further ahead, let the trials go on through the winds of
past years. Here the forecast has just the first 15 days of the winds above:

    tmp/main --buoy example/buoy.json --winds example/forecast.csv --currents example/currents.csv \
      --coast example/coast.geojson --ship example/ship.geojson --days 36 \
      --past-winds example/2015.csv --past-winds example/2016.csv --past-winds example/2017.csv

```text
1,000 trials from lat 89.6, lon 178 at 2027-08-01T06:00:00Z, with seed 1.
Past winds take over at 2027-08-16T00:00:00Z.
...
Best recovery window: 2027-08-31 to 2027-09-02
  In reach on at least one day: 36.4% (364 of 1000)
  Best day: 2027-09-02, with 36.1% (361 of 1000)
  That day, 90% of those are within 129.1 km of lat 83.955, lon -5.399.

year  trials  grounded  outside  in window  any day
2015     334         0        0        111      111
2016     333         2        0         52       54
2017     333         0        0        201      201
```

**A few years understate the spread.** A year's trials all share its weather, so three years are only three
samples of it, however many trials you launch. The circles are then likely to be too small, and the
percentages too sure. Use as many years as you can, and see how much their rows differ.

The daily table, the risks and the window cover all the trials together. In a year's row, `grounded` and
`outside` are as on the last day. `in window` counts its trials that are recoverable on at least one day
of the best window, and `any day` those that are on any day.

- **The handover** is the last time in `--winds`, or the time of the fix if you leave `--winds` out. Up to
  and including it, only `--winds` counts. Afterward, or throughout without `--winds`, only the trial's
  past year does. The two aren't blended, and neither fills the other's gaps. The currents, the ship's
  dates and all printed dates stay in the real year, so the currents have to last the whole run.
- **A year** begins at each moment within a file's times that has the handover's month, day and UTC time,
  so a long file gives several. For 29 February, a year without one uses the 28th. From there its winds
  run on hour for hour. It's left out if its file would end before the forecast's last noon.
- **The trials** are dealt to the years in turn, earliest first. Each keeps its year, and the start, floe
  and errors that it would have had without past winds.

Past winds need `--days`, and at least as many trials as years. A past file that's steady or gives no year
is refused, and so are a year that two files give, and a `--winds` that's steady or ends before the fix.

## The files
Angles are degrees north and east. Longitudes may count from -180 or from 0.

**The buoy** is JSON with `time`, `lat` and `lon`. The rest is optional, and each error is a standard
deviation in each direction:

| Name | Default | |
|-|-|-|
| `ice_thickness_m` | 2 | the floe's thickness |
| `air_drag`, `water_drag` | 0.0015, 0.005 | coefficients of the square law |
| `floe_spread` | 0.2 | how much those three vary between trials, here about 20% |
| `position_error_km` | 1 | error in the last position |
| `wind_error` | 2 | error in the winds in m/s, which lasts about 2 days |
| `current_error` | 0.02 | error in the currents in m/s, which lasts about 10 days |

A trial whose position error puts it on land is grounded from the start. So with a good fix near shore,
lower `position_error_km`.

**Winds** at 10 m and **currents** under the ice are CSV with the columns `time,lat,lon,east,north`.
Speeds are in m/s, *toward* the east and the north. A file with no `time` column is steady. There has
to be a row for every time, latitude and longitude, in any order. Where there's no data, leave the
speeds empty or write NaN. A trial is outside the data once it's beyond the edges or times of a grid
that's in use, or in a cell with a blank corner, however briefly.

Files from the archives may call those columns `valid_time`, `latitude` and `longitude`, with `u10` and
`v10` for winds, or `uo` and `vo` for currents. Where a file has both names for a column, the archives' is
ignored, so remove a `time` column that only says when a forecast was issued. A grid's times may be written
`2015-08-01T06:00:00Z`, or in UTC as `2015-08-01 06:00:00`, or `2015-08-01` for midnight. Each file of
**past winds** has its own extent and spacing. Its times can't skip from one summer to the next, so give
separate seasons a file each.

A grid may be as coarse as you like. A spacing, or a run of them, that's over 1.5 times those beside it is
refused, as rows that were dropped. Every other is blended across, however wide, such as two ten-day
steps at the end of a six-hourly file.

A blank current on land counts as still water, so long as some corner of the cell has a number, even 0.
A cell whose four corners are all blank, at either of the two times being blended, has no data even if
they're on land. So a trial in a strait that runs between two columns of the grid is outside. A side
that such a cell shares with one that has data still has data, and a trial that meets land there grounds.

**The coast** is a GeoJSON FeatureCollection of land, as Polygons or MultiPolygons, each with an
optional `name`. **The ship's areas** are the same, with the properties `from` and `to`, which are
dates and are both included. A polygon may cross the date line or circle the pole. Each edge goes the
shorter way round, so one from -100 to 100 crosses the date line. Give a side that's over 180° long a
corner in its middle.

## What it leaves out
The ice is in free drift: it doesn't jam against other ice, melt or feel tides, so near a coast or in
winter pack it moves too freely. It has no inertia, and the air's drag ignores the ice's own speed.
The percentages are shares of the trials, and only as good as the errors that you give. Nothing here
has been compared with a real buoy's track.

## How sure it is
**Proved,** for every run that finishes:
- Each day's counts of drifting, grounded and outside are those of the tracks, and total the number
  launched.
- A trial is recoverable exactly when it's drifting and one of the ship's areas has both its place
  and that date. From the day that it's grounded or outside the data, it never is.
- A trial is drifting only at a noon and a place that's off the land, and for which both grids give
  a velocity. The program looks both up at each noon. A trial that starts on land is grounded.
- A grid gives no velocity inside a cell unless one of its corners has a number, at both of the times
  being blended. Which corners had a number in the file, and the rule for a cell's sides, are only tested.
- Each track in the forecast is a chain of steps of at most an hour, from the time of the fix. Each
  starts where and when the last one ended, and each day's place is where they had got to by noon.
- A step that has the handover inside it is taken in two parts, which meet exactly there, and what follows
  holds of each. The winds up to the handover are only those of `--winds`, and after it only those of the
  one year that the trial was dealt. A step that ends by the handover is the same as without past winds,
  and none follows a step or a part that ended the track.
- No step jumps, at the pole, the date line or anywhere else: its ends are no farther apart than its
  velocity takes it, with up to 10 m allowed for rounding. That's for steps of up to 1,000 km, from
  a place that's on the globe's surface, where each step is proved to leave it.
- A step leaves a trial afloat only if every moment of it was searched, in a box of latitudes and
  longitudes where no coast was found and both grids have a velocity throughout.
- A track ends early only if its start or a noon's place is on land, if its start, its place at the
  handover or a step's middle or end has no data, or if the search finds a coast or a lack of data in the
  box around one millisecond of a step. It ends at the first that the search finds.
- No run of days that the ship could stay reaches more trials than the chosen window, and there's no
  window only if no trial is ever recoverable.
- The years' rows add up to the number of trials, to the last day's grounded and outside, and to the number
  that the window reaches.
- A day's circles hold at least their share of its drifting trials, and the window's circle its
  share of those in reach. Each is the smallest about its centre that does, to 100 m.
- The place that the ship is sent to is off the land and in one of its areas for that date, or else is
  a recoverable trial's place that day, rounded. That rounding moves it under 80 m is only tested.
- A day is given a point for the chart exactly when a trial is drifting, with that day's date, radii and
  count of drifting trials.
- The line that's laid through the chart's centres never spans over 180° of longitude in one stretch. Off
  the date line, it has each of those centres in order, and nothing else. It isn't cut if it keeps clear of
  the date line.

The compiler also checks that a forecast can't use the clock, the environment or unseeded random
numbers.

**Those proofs stop at the geometry,** which is only tested, with generated inputs against plain
searches and known figures: that a box holds its part of a step; that the polygon searches find the
right land, coast or ship's area; that a grid turns a box down only if it does lack data; that a
place's latitude and longitude match its position in space, and that a track starts on the surface;
and the distance formula. So "no track passes through land or a blank" is proved only as far as the
boxes and the coast search are right.

**Also only tested:** that a step goes the right way and the whole distance, to a metre over the pole
and the date line; that a grid's velocities are right, and don't jump there; the balance of forces,
also against a separate model with inertia; the trials' scatter; that a seed repeats; reading the
files and the options, which includes finding a grid's edges and gaps, and a polygon's inside; that a
trial starts near the fix; that a track's ending is labelled rightly as grounded or outside; ties
between windows; that a circle's mean is worked out rightly; and that the printed report is true of the tracks.
With past winds, these are only tested too: finding the years, and the past moment that stands for a real
one; dealing in turn; that each row counts its own year's trials; that a trial's errors stay the same; and
that the whole track up to the handover does, including the last part of a step.
On the chart, these are only tested: gathering the days' points in date order, and passing their centres to
the line; where it's cut, and that it has the centres that lie on the date line; and that the printed text is
GeoJSON, with the same digits as the daily table.

On four cores, a year of six-hourly winds at 1° (a 500 MB file) and a coast with a million corners
take 6 s and 1.8 GB for 1,000 trials, and 24 s for 20,000.
Past files are all held at once, and each of that size adds about 7 s and 0.3 GB.
Each trial keeps about 50 bytes a day, and a run that memory can't hold stops with exit code 102.
