# Reviews

## 2027-01-08, at b280a77
One bug was found, and it's of speed. No wrong answer was found that SPEC.md, README.md or NOTES.md rules out.

### What was tried
- 250 random six-day runs against a separate model with two-minute steps. They went near the pole and over
  the date line, with random land and ship's areas, and handed over to past winds at odd seconds, some near New
  Year and 29 February. All 1,500 days' counts agreed, every place was within 100 m, and each chart had its
  table's centres.
- Fixes at the pole, a nanosecond before noon, in another zone, and in 1893 and 9999. The largest `--days`,
  `--window` and `--trials`. Charts whose centres round to the pole or to 0.
- Files with a byte-order mark, CRLF, decimal commas, doubled columns or odd names of land. Grids that were cut
  short, shuffled, given twice over or piped in. A chart piped back as the coast, one core, and a full disk.
- 120 days of currents (134 MB) with blanks on a coast of a million corners, which took 8 s.

### Bug: a ship's file with many features takes minutes, where the same areas merged take seconds
**Input.** A season's daily ice charts, exported as one feature for each open 1° cell on each day. That's 800
cells for 92 days, in 13 MB. This writes them, and also the same cells as one MultiPolygon a day:

```python
import datetime as dt, json
def feature(day, kind, coordinates):
    return {"type": "Feature", "properties": {"from": day, "to": day},
            "geometry": {"type": kind, "coordinates": coordinates}}
days = [str(dt.date(2027, 8, 1) + dt.timedelta(n)) for n in range(92)]
cells = [[[[x, y], [x + 1, y], [x + 1, y + 1], [x, y + 1], [x, y]]]
         for x in range(-20, 60) for y in range(75, 85)]
for name, features in [("cells", [feature(d, "Polygon", c) for d in days for c in cells]),
                       ("merged", [feature(d, "MultiPolygon", cells) for d in days])]:
    json.dump({"type": "FeatureCollection", "features": features}, open(name + ".geojson", "w"))
```

    tmp/main --buoy example/buoy.json --winds example/winds.csv --currents example/currents.csv \
      --coast example/coast.geojson --ship cells.geojson --trials 10000

**The right answer** is the report in a few seconds. README.md allows either form, sets no limit on features,
and gives 24 s for a far larger run. The two files have the very same polygons and dates.

**What it did.** It printed the same report for both, but took 60 to 110 times as long, on four cores:

| Run | merged.geojson | cells.geojson |
|-|-|-|
| the command above, 36 days | 2.4 s | 272 s |
| the same with the default 1,000 trials | 0.4 s | 28 s |
| 1,000 trials for 365 days, with steady grids and like files | 2.7 s | 266 s |

### For the owner to decide
Each of these follows a rule in README.md or NOTES.md, so it isn't counted as a bug. Each was seen, exits with
0, and could mislead the team. The runs had no random errors.

1. **Should a ring that's turned inside out be refused?** Draw the open water from 65°N to 80°N with a corner at
   each degree of its north side, from -180 to 179, and one straight south side from 179 back to -180. In standard
   GeoJSON that's the band. Here the south side goes the shorter way, so the area becomes everything *north* of
   80°N. A buoy at 85°N is 100% recoverable, and one at 75°N has no window. A box from -179.9 to 179.9 likewise
   shrinks to a sliver. You've kept the shorter way before, but here it sends the ship into the pack unwarned.
2. **Should a coarse grid keep a speed that's the same at all its corners?** Give 0.1 m/s east at latitudes 70 and
   80 and longitudes -60 and 60. A buoy at 75°N 0°E drifts at half of that: 0.150° a day, against 0.300° with a
   column every 5°. A 10 m/s wind gives 0.24° a day against 0.56°. That comes of blending directions in space,
   which is right at the pole. But README.md says only "as coarse as you like", and warns of no loss.
3. **Should a time column with another name be refused?** Currents with the header `date,lat,lon,east,north`, all
   dated 2019-01-01, are taken as steady, and carry a buoy in 2027 with none outside the data.
4. **Should the ship's area be searched between noons?** At 0.3 m/s east from 80°N 0°E at 06:00, a buoy spends 12
   hours in an area from 0.5°E to 1.2°E. The report says that "no drifting trial comes within the ship's reach".
5. **Should the report say why trials are outside?** With winds that begin an hour after the fix, as a forecast
   issued since then would, every trial is outside from the first day. With a 1° grid whose last row is 89°N,
   every trial that gets north of it is. Neither report names the grid, or says whether it's the time or the place.

## 2027-01-08, a second review, at 273c924
One small bug was found. The code is as it was in the review above, so that one's bug and questions still stand.

### What was tried
- The example with its random errors, against a separate model on a polar map, with 20,000 trials each. On day 33
  the centres were 0.5 km apart, the radii within 1%, and the shares in reach 56.8% and 57.4%. Also 205 seeds,
  negative and huge ones among them, which all gave different tracks.
- 4,800 places against a flat test of 600 bands, caps and whole-globe areas, with holes, either winding, any first
  corner, and the map cut at 180°, 0° or 30°W. All agreed.
- All 2,048 ways to drop the inner rows of an even axis of 13, against README.md's rule. That found the bug.
- A past file of 36 years and 4.2 GiB, which gave the same report as a file for each season, in 6 s.
- GeoJSON that isn't a FeatureCollection, or has null, empty, nested or repeated parts. Other ways to write dates.
  CSV that's joined, quoted, indexed or in UTF-16. Links, folders, repeated options and the buoy's limits.
- A ship's area of a million corners, which added 7 s to a year of 10,000 trials. Also 92 days of currents at 0.25°
  (550 MB) on a coast of 40,000 islands and 2.8 million corners. That took 77 s with blanks on land, and 16 s with
  zeros there. On a coast of a million corners and no islands, it was 15 s and 11 s.

### Bug: a grid that's refused for dropped rows is accepted once more are dropped
**Input.** The example's winds are 3 days apart. Drop two of their times, and then two more:

    grep -Ev '^2027-(08-13|08-19)' example/winds.csv > two.csv
    grep -Ev '^2027-(08-13|08-19|08-28|09-03)' example/winds.csv > four.csv
    tmp/main --buoy example/buoy.json --winds four.csv --currents example/currents.csv \
      --coast example/coast.geojson --ship example/ship.geojson

**The right answer** is to refuse both, with exit code 2. The spacings of four.csv are 3, 3, 3, **6, 6**, 3, 6 and 6
days. README.md refuses a run of spacings that's over 1.5 times those beside it, and NOTES.md says that an axis
may not step "coarser and then finer".

**What it did.** It refused two.csv, as "the times skip from 2027-08-10T00:00:00Z to 2027-08-16T00:00:00Z". With
four.csv, which has that same gap, it exited with 0, had no trial outside, and gave a grounding risk of 0.1%. The
whole file gives 0.5%. Spacings of 6 h, 6 h, 6 h, 10 days, 10 days, 6 h, 10 days and 10 days are accepted too, and
so are the latitudes 70, 71, 72, 76, 80, 81, 85 and 89. It's rare: 26 of the 1,853 axes that the rule refuses got
through, and each had at least four rows dropped.

### For the owner to decide
No written rule is broken by these. Each was seen, exits with 0, and could mislead the team. The first is the worst.

1. **Should a second `--coast` or `--ship` be refused, or added to the first?** `--past-winds` is given once for each
   file, but these keep only their last file, and nothing says so. Put the example's two lands in a file each, and
   start at 86°N 30°W with the default floe and `--days 45`. With `--coast greenland --coast svalbard`, the grounding
   risk is 0.0%, every trial ends outside, and the ship is sent to lat 81.016, lon -14.822, which is on Greenland.
   With both in one file, the risk is 94.9%. Likewise the example's two ship's areas, as two files with the earlier
   last, give a window of 17.2% in place of 59.7%.
2. **Should the report say when the forecast ends before the ship's dates do?** With `--winds example/forecast.csv`
   alone, it ends on 15 August, and the ship's first date is the 20th. The report says "no drifting trial comes
   within the ship's reach", though none of the ship's days was looked at. It says the same if the ship's dates
   have the wrong year. With the full winds and `--days 31`, it gives 29 to 31 August (38.9%) as the best window,
   with no hint that the ship has two more days, which would make it 59.7%.
3. **Should a wind of -99 or 99.9 be taken for a fill value?** Both are common ones, and are under the limit of
   150 m/s. Put -99 for both speeds in the 24 rows of example/winds.csv at 87°N and 90°N on 10 August. The grounding
   risk goes from 0.5% to 82.0%, and the window from 59.7% to 0.5%, with no trial outside. -999 is refused.
4. **Should the ship be sent between two groups of trials?** From 75°N 0°E, in still water, give one past year a
   wind of 8 m/s toward the east, and another the same toward the west. After 30 days the ship is sent to lat 75.382,
   lon 0.353, as the mean is in its area. Each year's own centre is about 385 km from there, and has 90% of its
   trials within 155 km. The report's circle of 486.9 km is true, but doesn't show that its middle is empty.
