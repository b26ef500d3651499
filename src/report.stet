// Puts a forecast into words.
import time
import unicode { Align }
import ./buoy { Buoy }
import ./coast { Coast }
import ./forecast { Forecast, Recovery, YearCounts }
import ./region { Region }
import ./window as windows { Window }

// `buoy` and `seed` are those that the forecast was launched with.
pub fn write(forecast: Forecast, buoy: Buoy, seed: Int, coast: Coast, stay: Int) -> Text {
  require forecast.dates.size >= 1, forecast.tracks.size >= 1, stay >= 1

  recovery = forecast.recovery(stay, coast)
  var paragraphs: List<Text> = [
    heading(forecast, buoy, seed),
    daily_table(forecast),
    risks(forecast, coast),
    recovery_lines(forecast, recovery) + dates_warning(forecast),
  ]
  if not forecast.years.is_empty() { paragraphs.push(year_table(forecast, recovery?.window)) }
  paragraphs.join("\n")
}

fn heading(forecast: Forecast, buoy: Buoy, seed: Int) -> Text {
  trials = forecast.tracks.size.with_noun("trial", "trials")
  var text = "{trials} from lat {buoy.lat}, lon {buoy.lon} at {buoy.time}, with seed {seed}.\n"
  if forecast.years.first() is some(year) {
    text += "Past winds take over at {time.Timestamp.of(year.handover)}.\n"
  }

  text + "At 12:00 UTC, circles about each centre hold 50% and 90% of the drifting trials.\n"
}

fn daily_table(forecast: Forecast) -> Text {
  var rows: List<List<Text>> = [
    ["date", "lat", "lon", "50% km", "90% km", "drifting", "grounded", "outside", "recoverable"],
  ]
  for day, date in forecast.dates {
    var row: List<Text> = ["{date}"]
    row.extend(region_cells(forecast.search_region(day)))
    counts = forecast.counts(day)
    row.extend([
      "{counts.drifting}",
      "{counts.grounded}",
      "{counts.outside}",
      "{counts.recoverable}",
    ])
    rows.push(row)
  }

  table_text(rows)
}

fn year_table(forecast: Forecast, window: Window?) -> Text {
  var rows: List<List<Text>> = [["year", "trials", "grounded", "outside", "in window", "any day"]]
  for i, counts in forecast.year_counts(window) {
    YearCounts { trials, grounded, outside, in_window, any_day } = counts
    cells = [forecast.years[i].number, trials, grounded, outside, in_window, any_day]
    rows.push(cells.map(cell => "{cell}"))
  }

  table_text(rows)
}

fn table_text(rows: [List<Text>]) -> Text {
  var alignments = List.filled(rows[0].size, Align.right)
  alignments[0] = :left
  unicode.format_table(rows, alignments)
}

fn region_cells(search: Region?) -> List<Text> {
  region = search else return ["-", "-", "-", "-"]
  (lat, lon) = (region.centre.lat.to_fixed(3), region.centre.lon.to_fixed(3))
  [lat, lon, "{region.km_50()}", "{region.km_90()}"]
}

fn risks(forecast: Forecast, coast: Coast) -> Text {
  last = forecast.dates.size - 1
  (counts, trials) = (forecast.counts(last), forecast.tracks.size)
  var text = "Grounding risk by {forecast.dates[last]}: {share(counts.grounded, trials)}\n"

  var by_land = Map<Text, Int>()
  for track in forecast.tracks {
    if track.state(last) is :grounded(shore) { by_land.increment(coast.name(shore)) }
  }

  lands = by_land.entry_list().sorted_by(land => (-land.value, land.key[..]))
  rows: List<List<Text>> = lands.map(land => ["", land.key, percent(land.value, trials)])
  text += unicode.format_table(rows, [:left, :left, :right])
  if counts.outside > 0 {
    most = percent(counts.grounded + counts.outside, trials)
    text += "Outside the data: {share(counts.outside, trials)}\n"
    text += "  Their fate is unknown, so the grounding risk could be as high as {most}.\n"
  }

  text
}

fn recovery_lines(forecast: Forecast, found: Recovery?) -> Text {
  Recovery { window, best_day, on_best_day, region, leaving_later } =
    found else return "No recovery window: no drifting trial comes within the ship's reach.\n"
  trials = forecast.tracks.size
  centre = "lat {region.centre.lat.to_fixed(3)}, lon {region.centre.lon.to_fixed(3)}"
  var text = """
    Best recovery window: {forecast.dates[window.first]} to {forecast.dates[window.last]}
      In reach on at least one day: {share(window.reached, trials)}
      Best day: {forecast.dates[best_day]}, with {share(on_best_day, trials)}
      That day, 90% of those are within {region.km_90()} km of {centre}.

    """
  if leaving_later > 0 {
    text += "  In reach in the window, but outside the data later: {share(leaving_later, trials)}\n"
  }

  text
}

// Says so if the ship's last day wasn't looked at, since the window might then be missed.
fn dates_warning(forecast: Forecast) -> Text {
  ship_end = forecast.ship.last_date() else return ""
  (first, last) = (forecast.dates[0], forecast.dates[forecast.dates.size - 1])
  if ship_end > last {
    "The forecast ends on {last}, but the ship's dates go on to {ship_end}.\n"
  } else if ship_end < first {
    "The ship's dates end on {ship_end}, before the forecast begins.\n"
  } else {
    ""
  }
}

fn share(count: Int, trials: Int) -> Text { "{percent(count, trials)} ({count} of {trials})" }

// Only none is shown as 0%, and only all as 100%, so a small risk isn't rounded away.
fn percent(count: Int, trials: Int) -> Text {
  if count > 0 and 1000 * count < trials { return "<0.1%" }
  if count < trials and 1000 * count > 999 * trials { return ">99.9%" }
  "{(100.0 * F64(count) / F64(trials)).to_fixed(1)}%"
}
