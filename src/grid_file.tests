import ./fixtures { moment }

fn refusal(text: Str, medium: Medium = :wind) -> Text {
  _ = parse(text, medium) catch problem { return problem.message }
  "accepted"
}

test "columns are found by name, and other columns are ignored" {
  text = "north, east,lon,lat,depth,time\r\n-2.5, 1e1,190,80,5,2027-01-01T01:00:00+01:00\r\n"
  expect parse(text, :wind) == [
    Sample {
      time: moment("2027-01-01T00:00:00Z"),
      lat: 80.0,
      lon: 190.0,
      reading: :given((10.0, -2.5)),
    },
  ]
}

test "a file with no times is steady, and an empty or NaN cell is a blank" {
  expect parse("lat,lon,east,north\n80,0,{each(",", "NaN,nan", "0.1,")}\n", :current)
    == [Sample { time: none, lat: 80.0, lon: 0.0, reading: :blank }]
}

test "a fill value isn't taken for a speed" {
  expect refusal("lat,lon,east,north\n80,0,0,{each("-9999", "1e20", "inf", "calm")}\n")
    == "line 2: a wind must be blank, or from -150 to 150 m/s"
  expect refusal("lat,lon,east,north\n80,0,25,0\n", :current)
    == "line 2: a current must be blank, or from -10 to 10 m/s"
}

test "a bad row is named" {
  expect refusal("lat,lon,east,north\n91,0,0,0\n") == "lat: must be from -90 to 90, on line 2"
  expect refusal("lat,lon,east,north\nNaN,0,0,0\n") == "lat: must be from -90 to 90, on line 2"
  expect refusal("lat,lon,east,north\n80,0,0\n")
    == "a row has a different number of cells than the header, on line 2"
  expect refusal("lat,lon,u,v\n80,0,0,0\n")
    == "east: there's no column with this name (no field matches 'u' or 'v'), on line 2"
  expect refusal("time,lat,lon,east,north\nnoon,80,0,0,0\n")
    == "time: must be a date and time, such as 2026-01-02T03:04:05Z, on line 2"
}

const one_sample = Sample {
  time: moment("2015-08-01T06:00:00Z"),
  lat: 80.0,
  lon: 5.0,
  reading: :given((1.0, 2.0)),
}

test "each column may have the archives' name" {
  (medium, east, north) = each((Medium.wind, "u10", "v10"), (Medium.current, "uo", "vo"))
  place = "{each("lat", "latitude")},{each("lon", "longitude")}"
  header = "{each("time", "valid_time")},{place},{each("east", east)},{each("north", north)}"
  expect parse("{header.replace(",", each(",", " , "))}\n2015-08-01T06:00:00Z,80,5,1,2\n", medium)
    == [one_sample]
}

test "where a column has both names, the archives' is ignored" {
  usual = ("time,lat,lon,east,north".replace(",", each(",", ", ")), "2015-08-01T06:00:00Z,80,5,1,2")
  other = ("valid_time,latitude,longitude,u10,v10", "never,99,6,-9999,")
  (left, right) = each((usual, other), (other, usual))
  expect parse("{left.0},{right.0}\n{left.1},{right.1}\n", :wind) == [one_sample]
}

test "the archives' winds aren't taken for currents, nor their currents for winds" {
  expect refusal("lat,lon,u10,v10\n80,0,0,0\n", :current).starts_with("east: there's no column")
  expect refusal("lat,lon,uo,vo\n80,0,0,0\n", :wind).starts_with("east: there's no column")
}

test "a time with no zone is in UTC, and a date is its midnight" {
  (written, meant) = each(
    ("2015-08-01 06:20:30", "2015-08-01T06:20:30Z"),
    (" 2015-08-01 ", "2015-08-01T00:00:00Z"),
    ("2015-08-01 06:00:00+02:00", "2015-08-01T04:00:00Z"),
  )
  expect parse("time,lat,lon,east,north\n{written},80,0,0,0\n", :wind)[0].time == moment(meant)
}

test "no other time without a zone is read" {
  written = each("2015-08-01T06:00:00", "2015-08-01 06:00", "2015-02-29", "2015-08-01 24:00:00")
  expect refusal("time,lat,lon,east,north\n{written},80,0,0,0\n")
    .starts_with("time: must be a date")
}

type Affix = nothing | space | word | underscored | capitals
type Stem = time | date | depth | tim | day

table Affix.written(self) -> Str {
  :nothing     => ""
  :space       => " "
  :word        => "up"
  :underscored => "_1_"
  :capitals    => "UTC"
}

data Column { before: Affix, stem: Stem, capitals: [Bool; 5], after: Affix }

fn Column.name(self) -> Text {
  var stem = ""
  for i, letter in @stem.name.char_list() {
    stem += if @capitals[i] { "{letter}".upper_ascii() } else { "{letter}" }
  }

  "{@before.written()}{stem}{@after.written()}"
}

test "a grid is never steady if a column is named for a time or a date, and others are ignored" (
  column: Column,
  is_first: Bool,
  medium: Medium,
) {
  (name, stamp) = (column.name(), "2015-08-01T06:00:00Z")
  (header, row) = if is_first {
    ("{name},lat,lon,east,north", "{stamp},80,5,1,2")
  } else {
    ("lat,lon,east,north,{name}", "80,5,1,2,{stamp}")
  }

  text = "{header}\n{row}\n"
  if name.trim() == "time" {
    expect parse(text, medium) == [one_sample]
    return
  }

  if column.stem is :time | :date {
    expect refusal(text, medium).starts_with("the column \"{name.trim()}\" ")
  } else {
    expect parse(text, medium) == [Sample { ..one_sample, time: none }]
  }

  for known in ["time", "valid_time"] {
    expect parse("{header},{known}\n{row.replace("2015", "1999")},{stamp}\n", medium)
      == [one_sample]
  }
}
