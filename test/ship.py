#!/usr/bin/env python3
"""Runs the example through the built program, $PROGRAM, with a season's ice charts as the ship's areas.

That's 800 cells for 92 days, at 10,000 trials. However they're written, they have to give the same
report as one MultiPolygon a day does, in about the same time.
"""
import json
import os
import random
import subprocess
from collections import defaultdict
from datetime import date, timedelta
from pathlib import Path

EXAMPLE = Path(__file__).parent.parent / "example"
DAYS = range(92)
CELLS = [(lon, lat) for lon in range(-20, 60) for lat in range(75, 85)]


def feature(first, last, cells):
    dates = [str(date(2027, 8, 1) + timedelta(day)) for day in (first, last)]
    polygons = [[[[x, y], [x + 1, y], [x + 1, y + 1], [x, y + 1], [x, y]]] for x, y in cells]
    kind, coordinates = ("Polygon", polygons[0]) if len(cells) == 1 else ("MultiPolygon", polygons)
    return {
        "properties": dict(zip(("from", "to"), dates)),
        "geometry": {"type": kind, "coordinates": coordinates},
    }


def run(*files):
    """Returns the report, and the processor's time, which other work on the machine hardly changes."""
    command = [os.environ["PROGRAM"], "--trials", "10000"]
    for name in "buoy.json", "winds.csv", "currents.csv", "coast.geojson":
        command += ["--" + name.split(".")[0], EXAMPLE / name]
    for number, features in enumerate(files):
        Path(f"ship{number}").write_text(json.dumps({"features": features}))
        command += ["--ship", f"ship{number}"]
    before = os.times().children_user
    report = subprocess.check_output(command, text=True)
    return report, os.times().children_user - before


def check(name, merged, *files):
    report, seconds = run(*files)
    assert "Best recovery window" in report and report == merged[0], name
    assert seconds < 3 * merged[1], f"{name}: {seconds:.1f} s, against {merged[1]:.1f} s merged"


merged = run([feature(day, day, CELLS) for day in DAYS])
check("a feature for each cell and day", merged, [feature(d, d, [c]) for d in DAYS for c in CELLS])

# Now each cell opens and closes on its own days, so that few features have the same dates.
rng = random.Random(1)
spells = [(*sorted(rng.choices(DAYS, k=2)), cell) for cell in CELLS for _ in range(12)]
by_dates, by_day = defaultdict(list), defaultdict(set)
for first, last, cell in spells:
    by_dates[first, last].append(cell)
    for day in range(first, last + 1):
        by_day[day].add(cell)

merged = run([feature(day, day, sorted(cells)) for day, cells in by_day.items()])
check("a feature for each spell", merged, [feature(a, b, [cell]) for a, b, cell in spells])
check("a feature for each pair of dates", merged, [feature(*d, c) for d, c in by_dates.items()])
check("a file for each day", merged, *([feature(d, d, [c]) for c in by_day[d]] for d in by_day))
