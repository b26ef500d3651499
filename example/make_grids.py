"""Writes made-up winds.csv and currents.csv for the Arctic into the working folder.

usage: python3 make_grids.py [DAYS HOURS_APART LAT_STEP LON_STEP SOUTH_EDGE [PAST_YEAR...]]

With past years, forecast.csv has the first 15 days of the winds, and each YEAR.csv goes on from there.
With no arguments, it writes the small files that are beside it.
"""
import sys
from datetime import datetime, timedelta
from math import cos, radians, sin, tau

FORECAST_DAYS = 15

arguments = sys.argv[1:] or [36, 72, 3, 30, 78, 2015, 2016, 2017]
days, hours_apart, lat_step, lon_step, south_edge, *past_years = map(int, arguments)
points = [(lat, lon) for lat in range(south_edge, 91, lat_step) for lon in range(-180, 180, lon_step)]


def rows(speed, toward_lon, places):
    """A stream that crosses the pole and goes down the meridian toward_lon."""
    for lat, lon in points:
        angle = radians(lon - toward_lon)
        east, north = -speed * sin(angle), -speed * cos(angle) * sin(radians(lat))
        yield f"{lat},{lon},{east:.{places}f},{north:.{places}f}\n"


def write_winds(name, year, first_day, last_day, mean_speed=8, mean_lon=8):
    """The days count from 1 August."""
    with open(name, "w") as out:
        out.write("time,lat,lon,east,north\n")
        for hour in range(24 * first_day, 24 * last_day + 1, hours_apart):
            time = f"{datetime(year, 8, 1) + timedelta(hours=hour):%Y-%m-%dT%H:%M:%SZ},"
            speed = mean_speed + 2 * sin(tau * hour / 260)
            toward_lon = mean_lon + 30 * sin(tau * hour / 400)
            out.writelines(time + row for row in rows(speed, toward_lon, 1))


with open("currents.csv", "w") as out:
    out.write("lat,lon,east,north\n")
    out.writelines(rows(0.1, -5, 3))

write_winds("winds.csv", 2027, 0, days)
if past_years:
    write_winds("forecast.csv", 2027, 0, FORECAST_DAYS)
for year in past_years:
    write_winds(f"{year}.csv", year, FORECAST_DAYS, days, 8 + 2 * sin(year), 8 + 30 * sin(2 * year))
