# Reviews

## 2027-01-08, at b280a77
One bug was found, and it's of speed. No wrong answer was found that SPEC.md, README.md or NOTES.md rules out.

### What was tried
- 250 random six-day runs against a separate model with two-minute steps. They went near the pole and over
  the date line, with random land and ship's areas, and handed over to past winds at odd seconds, some near New
  Year and 29 February. All 1,500 days' counts agreed, every place was within 100 m, and each chart had its
  table's centres.
- Fixes at the pole, a nanosecond before noon, in another zone, and in 1893 and 9999. The largest `--days`,
  `--window` and `--trials`. Charts whose centres round to the pole or to 0.
- Files with a byte-order mark, CRLF, decimal commas, doubled columns or odd names of land. Grids that were cut
  short, shuffled, given twice over or piped in. A chart piped back as the coast, one core, and a full disk.
- 120 days of currents (134 MB) with blanks on a coast of a million corners, which took 8 s.

### Bug: a ship's file with many features takes minutes, where the same areas merged take seconds
**Input.** A season's daily ice charts, exported as one feature for each open 1° cell on each day. That's 800
cells for 92 days, in 13 MB. This writes them, and also the same cells as one MultiPolygon a day:

```python
import datetime as dt, json
def feature(day, kind, coordinates):
    return {"type": "Feature", "properties": {"from": day, "to": day},
            "geometry": {"type": kind, "coordinates": coordinates}}
days = [str(dt.date(2027, 8, 1) + dt.timedelta(n)) for n in range(92)]
cells = [[[[x, y], [x + 1, y], [x + 1, y + 1], [x, y + 1], [x, y]]]
         for x in range(-20, 60) for y in range(75, 85)]
for name, features in [("cells", [feature(d, "Polygon", c) for d in days for c in cells]),
                       ("merged", [feature(d, "MultiPolygon", cells) for d in days])]:
    json.dump({"type": "FeatureCollection", "features": features}, open(name + ".geojson", "w"))
```

    tmp/main --buoy example/buoy.json --winds example/winds.csv --currents example/currents.csv \
      --coast example/coast.geojson --ship cells.geojson --trials 10000

**The right answer** is the report in a few seconds. README.md allows either form, sets no limit on features,
and gives 24 s for a far larger run. The two files have the very same polygons and dates.

**What it did.** It printed the same report for both, but took 60 to 110 times as long, on four cores:

| Run | merged.geojson | cells.geojson |
|-|-|-|
| the command above, 36 days | 2.4 s | 272 s |
| the same with the default 1,000 trials | 0.4 s | 28 s |
| 1,000 trials for 365 days, with steady grids and like files | 2.7 s | 266 s |

### For the owner to decide
Each of these follows a rule in README.md or NOTES.md, so it isn't counted as a bug. Each was seen, exits with
0, and could mislead the team. The runs had no random errors.

1. **Should a ring that's turned inside out be refused?** Draw the open water from 65°N to 80°N with a corner at
   each degree of its north side, from -180 to 179, and one straight south side from 179 back to -180. In standard
   GeoJSON that's the band. Here the south side goes the shorter way, so the area becomes everything *north* of
   80°N. A buoy at 85°N is 100% recoverable, and one at 75°N has no window. A box from -179.9 to 179.9 likewise
   shrinks to a sliver. You've kept the shorter way before, but here it sends the ship into the pack unwarned.
2. **Should a coarse grid keep a speed that's the same at all its corners?** Give 0.1 m/s east at latitudes 70 and
   80 and longitudes -60 and 60. A buoy at 75°N 0°E drifts at half of that: 0.150° a day, against 0.300° with a
   column every 5°. A 10 m/s wind gives 0.24° a day against 0.56°. That comes of blending directions in space,
   which is right at the pole. But README.md says only "as coarse as you like", and warns of no loss.
3. **Should a time column with another name be refused?** Currents with the header `date,lat,lon,east,north`, all
   dated 2019-01-01, are taken as steady, and carry a buoy in 2027 with none outside the data.
4. **Should the ship's area be searched between noons?** At 0.3 m/s east from 80°N 0°E at 06:00, a buoy spends 12
   hours in an area from 0.5°E to 1.2°E. The report says that "no drifting trial comes within the ship's reach".
5. **Should the report say why trials are outside?** With winds that begin an hour after the fix, as a forecast
   issued since then would, every trial is outside from the first day. With a 1° grid whose last row is 89°N,
   every trial that gets north of it is. Neither report names the grid, or says whether it's the time or the place.
