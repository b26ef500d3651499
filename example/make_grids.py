"""Writes made-up winds.csv and currents.csv for the Arctic into the working folder.

usage: python3 make_grids.py [DAYS HOURS_APART LAT_STEP LON_STEP SOUTH_EDGE]

With no arguments, it writes the two small files that are beside it.
"""
import sys
from datetime import datetime, timedelta
from math import cos, radians, sin, tau

days, hours_apart, lat_step, lon_step, south_edge = map(int, sys.argv[1:] or [36, 72, 3, 30, 78])
points = [(lat, lon) for lat in range(south_edge, 91, lat_step) for lon in range(-180, 180, lon_step)]


def rows(speed, toward_lon, places):
    """A stream that crosses the pole and goes down the meridian toward_lon."""
    for lat, lon in points:
        angle = radians(lon - toward_lon)
        east, north = -speed * sin(angle), -speed * cos(angle) * sin(radians(lat))
        yield f"{lat},{lon},{east:.{places}f},{north:.{places}f}\n"


with open("currents.csv", "w") as out:
    out.write("lat,lon,east,north\n")
    out.writelines(rows(0.1, -5, 3))

with open("winds.csv", "w") as out:
    out.write("time,lat,lon,east,north\n")
    for hour in range(0, 24 * days + 1, hours_apart):
        time = f"{datetime(2027, 8, 1) + timedelta(hours=hour):%Y-%m-%dT%H:%M:%SZ},"
        speed, toward_lon = 8 + 2 * sin(tau * hour / 260), 8 + 30 * sin(tau * hour / 400)
        out.writelines(time + row for row in rows(speed, toward_lon, 1))
