#!/usr/bin/env python3
"""Compares the built program, $PROGRAM, with a model that shares none of its methods.

The model integrates Newton's law, with inertia, a minute at a time, on a flat map about the pole
and with no grids. The buoy passes close to the pole, under a wind that keeps turning.
"""
import cmath
import json
import os
import subprocess
from datetime import datetime, timedelta
from math import radians, tau

RADIUS, DAYS = 6_371_000, 12
START = datetime(2027, 8, 1, 12)
CURRENT = 0.08 + 0.01j


# Places and velocities on the map are complex numbers, whose real axis runs down 0°E.
def on_map(lat, lon):
    return cmath.rect(RADIUS * radians(90 - lat), radians(lon))


def wind(seconds):
    return 4 + 2j + cmath.rect(6, tau * seconds / (4 * 86400))


def grid_rows(prefix, velocity):
    for lat in (87.5, 88.5, 89.5):
        for lon in range(0, 360, 20):
            local = velocity / cmath.rect(1, radians(lon))
            yield f"{prefix}{lat},{lon},{local.imag},{-local.real}\n"


def write(name, text):
    with open(name, "w") as out:
        out.write(text)


def time_text(hours):
    return f"{START + timedelta(hours=hours):%Y-%m-%dT%H:%M:%SZ}"


def model_noons(inertia):
    place, velocity, mass = on_map(89.3, 172), CURRENT, 910 * 2
    for minute in range(-1440, DAYS * 1440 + 1):  # The first day only brings the ice up to speed.
        if minute >= 0 and minute % 1440 == 0:
            yield place
        air, slip = wind(60 * minute), velocity - CURRENT
        force = 1.3 * 0.0015 * abs(air) * air - 1026 * 0.005 * abs(slip) * slip
        velocity += 60 * (force / mass - 1.4584e-4j * slip) / inertia
        if minute >= 0:
            place += 60 * velocity


winds = (row for h in range(DAYS * 24 + 1) for row in grid_rows(time_text(h) + ",", wind(3600 * h)))
write("winds", "time,lat,lon,east,north\n" + "".join(winds))
write("currents", "lat,lon,east,north\n" + "".join(grid_rows("", CURRENT)))
write("empty", '{"features": []}')
exact = dict.fromkeys(["floe_spread", "position_error_km", "wind_error", "current_error"], 0)
write("buoy", json.dumps({"time": time_text(0), "lat": 89.3, "lon": 172, **exact}))

arguments = "--buoy buoy --winds winds --currents currents --coast empty --ship empty --trials 1"
report = subprocess.check_output([os.environ["PROGRAM"], *arguments.split()], text=True)
rows = [line.split() for line in report.splitlines() if line.startswith("2027")]

# The program leaves inertia out, which costs about 1.5 km over this track. That's all that sets the
# two apart, so with a tenth of the inertia the model has to come ten times as close.
for inertia in (1, 0.1):
    noons = list(model_noons(inertia))
    assert len(rows) == len(noons) == DAYS + 1
    assert abs(noons[-1] - noons[0]) > 150_000
    for row, expected in zip(rows, noons):
        miss = abs(on_map(float(row[1]), float(row[2])) - expected)
        assert miss < 2000 * inertia, f"on {row[0]} the program is {miss:.0f} m from the model"
