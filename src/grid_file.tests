import ./fixtures { moment }

fn refusal(text: Str, medium: Medium = :wind) -> Text {
  _ = parse(text, medium) catch problem { return problem.message }
  "accepted"
}

test "columns are found by name, and other columns are ignored" {
  text = "north, east,lon,lat,depth,time\r\n-2.5, 1e1,190,80,5,2027-01-01T01:00:00+01:00\r\n"
  expect parse(text, :wind) == [
    Sample { time: moment("2027-01-01T00:00:00Z"), lat: 80.0, lon: 190.0, velocity: (10.0, -2.5) },
  ]
}

test "a file with no times is steady, and an empty or NaN cell is a blank" {
  expect parse("lat,lon,east,north\n80,0,{each(",", "NaN,nan", "0.1,")}\n", :current)
    == [Sample { time: none, lat: 80.0, lon: 0.0, velocity: none }]
}

test "a fill value isn't taken for a speed" {
  expect refusal("lat,lon,east,north\n80,0,0,{each("-9999", "1e20", "inf", "calm")}\n")
    == "line 2: a wind must be blank, or from -150 to 150 m/s"
  expect refusal("lat,lon,east,north\n80,0,25,0\n", :current)
    == "line 2: a current must be blank, or from -10 to 10 m/s"
}

test "a bad row is named" {
  expect refusal("lat,lon,east,north\n91,0,0,0\n") == "lat: must be from -90 to 90, on line 2"
  expect refusal("lat,lon,east,north\nNaN,0,0,0\n") == "lat: must be from -90 to 90, on line 2"
  expect refusal("lat,lon,east,north\n80,0,0\n")
    == "a row has a different number of cells than the header, on line 2"
  expect refusal("lat,lon,u,v\n80,0,0,0\n")
    == "east: there's no column with this name (no field matches 'u' or 'v'), on line 2"
  expect refusal("time,lat,lon,east,north\nnoon,80,0,0,0\n")
    == "time: must be a date and time, such as 2026-01-02T03:04:05Z, on line 2"
}
