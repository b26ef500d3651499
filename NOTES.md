# Notes

## Open questions
- **Does "never count as recoverable" reach back in time?** A trial stops counting at the moment that
  it leaves the data, and for good. It still counts on the days before, since a ship could have met
  it then, and a forecast for this week shouldn't depend on where the grids end next month. The
  report says how many of the window's trials leave later, so the stricter figure is there too.
- **Can a grounded buoy be recovered?** It's taken that it can't, even inside the ship's area.
- **What makes a window "most promising"?** It's taken to be the run of days, no longer than the
  ship can stay, in which the most trials are within its reach at least once.

## Rules that must always hold
1. Every trial is drifting, grounded or outside the data, and each day those counts total the
   number launched.
2. Once a track has left the data it never counts as recoverable, even if it would have come back.
3. Crossing the date line or the pole never makes a track jump.
4. No track passes through land, however thin, and a grounded trial stays grounded.
5. The ship is only sent where and when it can go, and no other window reaches more trials.
6. A search region holds at least the share of the drifting trials that it says it does.
7. The same files and seed give the same forecast.
