#!/usr/bin/env python3
"""Runs the built program, $PROGRAM, at full size, and checks the rules on what it prints.

That's 5,000 trials for a year, on 700,000 rows of wind and a coast with 200,000 corners. Then it's
the same with 15 days of those winds, and two past years, as a report and as a chart.
"""
import json
import os
import subprocess
import sys
from math import cos, sin, tau
from pathlib import Path

TRIALS = 5000


def write_features(name, features):
    Path(name).write_text(json.dumps({"features": features}))


def ragged_oval(lat, lon, radius, corners, **properties):
    ring = []
    for angle in (tau * i / corners for i in range(corners)):
        reach = radius * (1 + 0.2 * sin(200 * angle))
        ring.append([lon + 5 * reach * cos(angle), lat + reach * sin(angle)])
    return {"properties": properties, "geometry": {"type": "Polygon", "coordinates": [ring]}}


make_grids = Path(__file__).parent.parent / "example" / "make_grids.py"
subprocess.check_call([sys.executable, make_grids, "365", "6", "2", "10", "66", "2015", "2016"])
write_features("coast", [ragged_oval(72 + i % 3, 18 * i - 180, 0.4, 10_000) for i in range(20)])
write_features("ship", [ragged_oval(68, 0, 8, 1000, **{"from": "2027-08-01", "to": "2028-08-01"})])
Path("buoy").write_text('{"time": "2027-08-01T06:00:00Z", "lat": 76, "lon": 179}')


def run(options):
    arguments = f"--buoy buoy {options} --currents currents.csv --coast coast --ship ship"
    command = [os.environ["PROGRAM"], *arguments.split(), "--trials", str(TRIALS), "--window", "30"]
    return subprocess.check_output(command, text=True)


def forecast(winds):
    """Returns the report's lines, and each day's four counts."""
    report = run(winds)
    lines = report.splitlines()
    days = [list(map(int, line.split()[5:])) for line in lines if line.startswith("202")]

    assert len(days) == 365
    for before, (drifting, grounded, outside, recoverable) in zip([[TRIALS, 0, 0]] + days, days):
        assert drifting + grounded + outside == TRIALS
        assert grounded >= before[1] and outside >= before[2]
        assert recoverable <= drifting

    # Every fate came about, so those checks weren't idle.
    assert all(any(day[column] > 0 for day in days) for column in range(4))
    assert "Best recovery window" in report
    return lines, days


plain, _ = forecast("--winds winds.csv")
past_winds = "--winds forecast.csv --past-winds 2016.csv --past-winds 2015.csv --days 365"
lines, days = forecast(past_winds)
assert [line.split() for line in lines[5:20]] == [line.split() for line in plain[4:19]]

years, trials, grounded, outside, in_window, _ = zip(*(map(int, line.split()) for line in lines[-2:]))
assert years == (2015, 2016)
assert [sum(trials), sum(grounded), sum(outside)] == [TRIALS, *days[-1][1:3]]
assert any("at least one day" in line and f"({sum(in_window)} of" in line for line in lines)

# The chart's numbers are read as text, to compare them with the table's.
track, *points = json.loads(run(f"{past_winds} --chart"), parse_float=str, parse_int=str)["features"]
rows = [line.split() for line in lines if line.startswith("202")]
assert [(point["properties"], point["geometry"]["coordinates"]) for point in points] == [
    ({"date": date, "km_50": km_50, "km_90": km_90, "drifting": drifting}, [lon, lat])
    for date, lat, lon, km_50, km_90, drifting, *_ in rows
    if drifting != "0"
]

# This buoy crosses the date line. Apart from the cuts, its track is just the centres.
assert track["geometry"]["type"] == "MultiLineString"
parts = track["geometry"]["coordinates"]
assert all(abs(float(a[0]) - float(b[0])) <= 180 for part in parts for a, b in zip(part, part[1:]))
uncut = parts[0]
for part in parts[1:]:
    assert {uncut[-1][0], part[0][0]} == {"180.000", "-180.000"} and uncut[-1][1] == part[0][1]
    uncut = uncut[:-1] + part[1:]
assert uncut == [point["geometry"]["coordinates"] for point in points]
