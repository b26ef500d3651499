# buoy-drift

This command forecasts where an Arctic ice buoy will drift, and where and when a ship could recover it.
It follows many possible drifts, called trials, under the wind, the current and the Earth's rotation.
It then prints a search region for each day, the risk of grounding and the best days for a recovery.

## Running a forecast
You need five files. Made-up ones are in example/, and [The files](#the-files) says how to write your own.

| Option | What the file holds |
|-|-|
| `--buoy` | the buoy's last position and its time, as JSON |
| `--winds` | a grid of winds at 10 m, as CSV |
| `--currents` | a grid of currents under the ice, as CSV |
| `--coast` | the land, as GeoJSON polygons |
| `--ship` | the areas that the ship can reach and their dates, as GeoJSON polygons |

From the top of the project, these commands build the program and carry a buoy over the pole toward
Fram Strait:

    stet build
    tmp/main --buoy example/buoy.json --winds example/winds.csv --currents example/currents.csv \
      --coast example/coast.geojson --ship example/ship.geojson

```text
1,000 trials from lat 89.6, lon 178 at 2027-08-01T06:00:00Z, with seed 1.
At 12:00 UTC, circles about each centre hold 50% and 90% of the drifting trials.

date           lat      lon  50% km  90% km  drifting  grounded  outside  recoverable
2027-08-01  89.650  178.300     1.7     3.1      1000         0        0            0
2027-08-02  89.854  176.562     5.8    10.8      1000         0        0            0
2027-08-03  89.927   24.943    10.0    17.9      1000         0        0            0
...
2027-09-02  84.310   -7.705    78.0   148.8      1000         0        0          593
2027-09-03  84.106   -7.754    80.9   152.5      1000         0        0            0
2027-09-04  83.906   -7.502    81.8   154.2       995         5        0            0
2027-09-05  83.696   -7.106    82.6   157.9       995         5        0            0

Grounding risk by 2027-09-05: 0.5% (5 of 1000)
  Greenland  0.5%

Best recovery window: 2027-08-31 to 2027-09-02
  In reach on at least one day: 59.7% (597 of 1000)
  Best day: 2027-09-02, with 59.3% (593 of 1000)
  That day, 90% of those are within 119.1 km of lat 83.884, lon -7.083.
```

## Reading the report
**Each row of the table** is one day, at noon UTC. `lat` and `lon` are the mean place of the drifting trials,
which may be anywhere, even on land. The next two columns are the radii of the circles about it that hold
50% and 90% of them. Every trial is `drifting`, `grounded` on land or `outside` the data that you gave.
`recoverable` counts the drifting trials that the ship can reach that day. A trial counts only until it
grounds or leaves the data.

**The grounding risk** is the share of the trials that have grounded by the last day. If some are outside
the data, their fate is unknown, and the report says how high the risk could be.

**The best recovery window** is the run of days, no longer than the ship can stay, that has the most trials
in reach at least once. It may include a day with none. If some of its trials leave the data later, the
report says how many. In the example, 59.7% of the trials come within reach from 31 August to 2 September.

**The last circle's centre** is the place to steer for on the best day. It's the mean of that day's
recoverable trials, or if the ship can't go there, the place of the one that's nearest to the mean.
Rounding may carry it a few tens of metres over a border.

Only the table's days are searched, and only at noon, so a trial that crosses the ship's area between two
noons isn't counted. If the ship's last date is after those days or before them, a line after the window
says so.

## What it leaves out
The ice is in free drift: it doesn't jam against other ice, melt or feel tides, so near a coast or in
winter pack it moves too freely. It has no inertia, and the air's drag ignores the ice's own speed.
The percentages are shares of the trials, and only as good as the errors that you give. Nothing here
has been compared with a real buoy's track.

## Other options
| Option | Default | |
|-|-|-|
| `--past-winds FILE` | none | winds for after `--winds` ends, given once for each file |
| `--days N` | until the first grid ends | how many days to forecast |
| `--window N` | 3 | the most days that the ship can spend searching |
| `--trials N` | 1000 | how many drifts to launch |
| `--seed N` | 1 | the same seed gives the same forecast |
| `--chart` | off | print the track as GeoJSON, in place of the report |

You may repeat `--coast` and `--ship`, and the answer is that of one file with all their features, in the
order given. A second `--buoy`, `--winds` or `--currents` is refused.

The program exits with 0 after a forecast, even one with no window, with 2 for input that it can't use,
and with 3 if its output was lost.

### On a chart
To see the track in a mapping program, add `--chart` to any command and save what it prints:

    tmp/main --buoy example/buoy.json --winds example/winds.csv --currents example/currents.csv \
      --coast example/coast.geojson --ship example/ship.geojson --chart > track.geojson

The first feature is a line named `track`, through the daily table's centres, if there are at least two.
Then each day that has a drifting trial has a point, with its row's figures. Longitude comes first:

```text
{"type":"FeatureCollection","features":[
...
{"type":"Feature","properties":{"date":"2027-08-01","km_50":1.7,"km_90":3.1,"drifting":1000},"geometry":{"type":"Point","coordinates":[178.300,89.650]}},
...
{"type":"Feature","properties":{"date":"2027-09-05","km_50":82.6,"km_90":157.9,"drifting":995},"geometry":{"type":"Point","coordinates":[-7.106,83.696]}}
]}
```

The track joins means, so it may cross land that the trials go round. Close to the pole, a day's drift may
span up to 180° of longitude, so a polar map shows it best.

### Past the end of the wind forecast
A wind forecast lasts about two weeks. To look further ahead, let the trials go on through the winds of
past years. Here the forecast has just the first 15 days of the winds above:

    tmp/main --buoy example/buoy.json --winds example/forecast.csv --currents example/currents.csv \
      --coast example/coast.geojson --ship example/ship.geojson --days 36 \
      --past-winds example/2015.csv --past-winds example/2016.csv --past-winds example/2017.csv

```text
1,000 trials from lat 89.6, lon 178 at 2027-08-01T06:00:00Z, with seed 1.
Past winds take over at 2027-08-16T00:00:00Z.
...
Best recovery window: 2027-08-31 to 2027-09-02
  In reach on at least one day: 36.4% (364 of 1000)
  Best day: 2027-09-02, with 36.1% (361 of 1000)
  That day, 90% of those are within 129.1 km of lat 83.955, lon -5.399.

year  trials  grounded  outside  in window  any day
2015     334         0        0        111      111
2016     333         2        0         52       54
2017     333         0        0        201      201
```

**A few years understate the spread.** A year's trials all share its weather, so three years are only three
samples of it, however many trials you launch. The circles are then likely to be too small, and the
percentages too sure. Use as many years as you can, and see how much their rows differ. Where the years
disagree, the place to steer for may lie between their groups of trials, with none near it.

In a year's row, `grounded` and `outside` are as on the last day. `in window`
counts its trials that are recoverable during the best window, and `any day` those that ever are.

The trials are dealt to the years in turn, earliest first, and a long file gives several years. The past
winds take over at the *handover*, which is the last time in `--winds`, or the time of the fix if you leave
`--winds` out. The two are never blended, and neither fills the other's gaps. Everything else stays in the
real year, so the currents have to last the whole run. A year is left out if its file ends too soon.

Past winds need `--days`, and at least as many trials as years. Each file may have its own extent and
spacing, but its times can't skip from one summer to the next, so give separate seasons a file each.

## The files
Angles are degrees north and east. Longitudes may count from -180 or from 0.

### The buoy
The file is JSON with `time`, `lat` and `lon`. The rest is optional, and each error is a standard deviation
in each direction.

| Name | Default | |
|-|-|-|
| `ice_thickness_m` | 2 | the floe's thickness |
| `air_drag`, `water_drag` | 0.0015, 0.005 | coefficients of the square law |
| `floe_spread` | 0.2 | how much those three vary between trials, here about 20% |
| `position_error_km` | 1 | error in the last position |
| `wind_error` | 2 | error in the winds in m/s, which lasts about 2 days |
| `current_error` | 0.02 | error in the currents in m/s, which lasts about 10 days |

A trial whose position error puts it on land is grounded from the start. So with a good fix near shore,
lower `position_error_km`.

### Winds and currents
A grid is CSV with the columns `time,lat,lon,east,north`. Speeds are in m/s, *toward* the east and the
north. There has to be a row for every time, latitude and longitude, in any order. A file with no `time`
column is steady, which means that it holds for all times.

Files from the archives may call those columns `valid_time`, `latitude` and `longitude`, with `u10` and
`v10` for winds, or `uo` and `vo` for currents. Times may be written `2015-08-01T06:00:00Z`, or in UTC as
`2015-08-01 06:00:00`, or `2015-08-01` for midnight.

Where there's no data, leave the speeds empty or write NaN. A trial is outside the data once it's beyond the
edges or times of a grid that's in use, or in a cell with a blank corner, however briefly. A blank current on
land counts as still water, so long as some corner of the cell has a number, even 0.

**Check your grids for these things,** which can mislead without being refused:
- A wind over 150 m/s or a current over 10 m/s is refused, but a smaller fill value, such as a wind of -99,
  is read as a speed. Blank those first.
- If a file has both names for a column, the archives' is ignored. So remove a `time` column that only says
  when a forecast was issued.
- Other columns are ignored. A grid with no time column is refused if another's name contains "time" or
  "date", in capitals or not. But times under a name such as `day` or `t` go unnoticed, and that grid is steady.
- A cell whose four corners are all blank, at either of the two times being blended, has no data even if
  they're on land. So a trial in a strait that runs between two columns of the grid is outside.
- A very coarse grid loses speed between its columns. Midway between two that are 120° apart, it may have
  only half of theirs.

A grid may be as coarse as you like, but on any axis **three kinds of gap are refused,** as rows that were dropped:
1. A spacing is refused if it's over 1.5 times those beside it.
2. A run of spacings is refused if each is over 1.5 times both of the two that the run lies between, even if
   those two are only odd short steps, as in 6, 6, 1, 6, 6, 1, 6, 6.
3. A spacing is refused if it's over 1.5 times the two before it, and it or a later one is over 1.5 times the
   two after.

Near an end, a spacing is compared with the one neighbour if there aren't two. The widest spacing of longitude
may be taken as the grid's edge, and is then in no run. So if a 10° circle has spacings of 20, 20 and 30 in a
row, the 30 is outside the data, and the 20s aren't refused. Every spacing that's left is blended across,
however wide, such as two ten-day steps at the end of a six-hourly file.

### The coast and the ship's areas
The coast is a GeoJSON FeatureCollection of land, as Polygons or MultiPolygons, each with an optional `name`.
The ship's areas are the same, with the properties `from` and `to`, which are dates and are both included.
A polygon may cross the date line or circle the pole. Each edge goes the shorter way round, so one from -100
to 100 crosses the date line. Give a side that's over 180° long a corner in its middle.

## What is proved
These rules hold for every run that finishes, as far as the tested things in the next section are right.

- **The counts** of drifting, grounded and outside are those of the tracks, and total the number launched. A
  trial is recoverable exactly when it's drifting and one of the ship's areas has both its place and that date.
  Once it has grounded or left the data, it never is.
- **A drifting trial** is off the land at noon, and has a wind and a current there. A grid gives no velocity
  inside a cell unless a corner has a number at both times, and no axis is accepted with the second kind of gap.
- **A track** is an unbroken chain of steps of at most an hour. No step of up to 1,000 km goes farther than its
  velocity takes it, to 10 m, even at the pole or the date line. All of each step is searched, and the track
  ends early only at the first land or lack of data that's found.
- **The window** reaches as many trials as any other that the ship could stay for, and there's one if any trial
  is ever recoverable. The ship is sent to water that it can reach that day, or to a recoverable trial's place,
  rounded.
- **Each circle** is the smallest about its centre that holds its share, to 100 m. A day's share is of its drifting
  trials, and the window's is of those that are recoverable on the best day, which may be fewer than it reaches.
- **With past winds,** a trial asks for `--winds` up to the handover and for its one year afterward, and a step
  that ends by the handover is unchanged. The years' rows add up to the report's trials, grounded, outside and
  window counts.
- **On the chart,** a day has a point with its own figures exactly when a trial is drifting. No stretch of the track
  spans over 180° of longitude, and off the date line it has just the centres that it's given, in order.

The compiler also checks that a forecast can't use the clock, the environment or unseeded random numbers.

## What is only tested
- **Where the land, the ship's areas and the data are** is only tested, and so is the box that's searched around a
  step. The proofs take the program's word for these, so "no track passes through land or a blank" rests on tests.
- **The drift itself** is only tested. That covers a trial's start and errors, a grid's velocities, the way and
  length of a step, and that a seed repeats. The forces are compared with a separate model that has inertia.
- **Geometry** is only tested, such as converting coordinates, measuring distances, taking a mean and rounding it.
- **Reading the files and options** is only tested, as are gathering a grid's axes, finding its edges and its other
  two kinds of gap, and that nothing is refused without cause.
- **For past winds,** finding the years and their moments, dealing the trials and counting each in its own row are
  only tested. So is that a trial is given just the winds that it asks for, and that its errors, and its whole
  track up to the handover, are unchanged.
- **What's printed** is only tested. That includes labelling an ending as grounded or outside, ties between windows,
  the best day, the line about the ship's dates, and the order, cuts and text of the chart.

## Time and memory
On four cores, a year of six-hourly winds at 1° (a 500 MB file) and a coast with a million corners
take 6 s and 1.8 GB for 1,000 trials, and 24 s for 20,000.
Past files are all held at once, and each of that size adds about 7 s and 0.3 GB.
Ice charts with 800 cells a day for 92 days add about a second, as a feature for each cell or for each day.
With 12,800 cells a day, they take about 3 s and 0.9 GB.
Each trial keeps about 50 bytes a day, and a run that memory can't hold stops with exit code 102.
