// Decides which dates a forecast is for.
import time { Date }
import ./problem { Problem }

// Each day's forecast is for this moment.
pub fn noon(date: Date) -> Moment { date.start_of_day() + 12h }

// Returns the dates from the first noon that isn't before `launched`. There are `days` of them, or
// if that's none, as many as have their noon within the data. `ends` has when each grid ends, and
// leaves out a steady one.
pub fn dates(launched: Moment, ends: [Moment], days: Int?) -> List<Date> {
  require (days else 1) >= 1

  first = (launched - 12h).round_up(24h) + 12h
  count = days else days_covered(first, ends)
  if count > (noon(Date { year: 9999, month: 12, day: 31 }) + 24h - first) / 24h {
    fail Problem { message: "the forecast would go past the year 9999" }
  }

  List.filled_by(count, day => time.date(first + 24h * day))
}

fn days_covered(first_noon: Moment, ends: [Moment]) -> Size {
  end = ends.min() else fail Problem { message: "both grids are steady, so --days is needed" }
  if end < first_noon {
    fail Problem {
      message: "the grids end at {time.Timestamp.of(end)}, before the first noon after the buoy's fix",
    }
  }

  (end - first_noon) / 24h + 1
}
