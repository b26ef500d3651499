// Writes a forecast's daily centres as GeoJSON, for a mapping program.
import json { Json }
import time { Date }
import ./forecast { Forecast }
import ./map_line { Degrees, Vertex }
import ./region { Kilometres }

data Figures is Json { date: Date, km_50: Kilometres, km_90: Kilometres, drifting: Int }
data Label is Json { name: Text }

// A day's point on the chart.
data Mark { centre: Vertex, figures: Figures }

pub fn write(forecast: Forecast) -> Text {
  marks = List.filled_by(forecast.dates.size, day => day).filter_map(day => mark_on(forecast, day))
  var features = marks.map(mark => feature(mark.figures, "Point", position(mark.centre)))
  if marks.size >= 2 {
    features.insert(0, track_feature(marks.map(mark => mark.centre)))
  }

  var text: Text = `{"type":"FeatureCollection","features":[`
  if not features.is_empty() { text += "\n" + features.join(",\n") }
  text + "\n]}\n"
}

fn mark_on(forecast: Forecast, day: Size) -> Mark? {
  require day < forecast.dates.size

  // A day has a point exactly when a trial is drifting, and its figures are those of its row.
  claim (result is none) == forecast.tracks.all(track => track.state(day) is not :drifting(_))
  claim if result is some(mark) {
    forecast.search_region(day) is some(region)
      and mark.centre == Vertex.at(region.centre)
      and mark.figures.date == forecast.dates[day]
      and mark.figures.km_50 == Kilometres.units(region.radius_50)
      and mark.figures.km_90 == Kilometres.units(region.radius_90)
      and mark.figures.drifting == forecast.counts(day).drifting
  }

  region = try forecast.search_region(day)
  figures = Figures {
    date: forecast.dates[day],
    km_50: region.km_50(),
    km_90: region.km_90(),
    drifting: forecast.counts(day).drifting,
  }

  Mark { centre: Vertex.at(region.centre), figures }
}

fn track_feature(centres: [Vertex]) -> Text {
  label = Label { name: "track" }
  parts = map_line.through(centres).map(line => line.map(vertex => position(vertex)))
  if parts is [whole] { return feature(label, "LineString", whole) }
  feature(label, "MultiLineString", parts)
}

fn feature<P: Json, C: Json>(properties: P, kind: Str, coordinates: C) -> Text {
  geometry = "\{\"type\":\"{kind}\",\"coordinates\":{json.encode(coordinates)}}"
  "\{\"type\":\"Feature\",\"properties\":{json.encode(properties)},\"geometry\":{geometry}}"
}

fn position(vertex: Vertex) -> (Degrees, Degrees) { (vertex.lon, vertex.lat) }
