import ./fixtures { calm, calm_between, moment }

const forecast_end = moment("2027-08-02T06:20:00Z")

fn file(name: Str, start: Str, end: Str) -> PastFile {
  PastFile { name, winds: Frozen.of(calm_between(moment("{start}:00Z"), moment("{end}:00Z"))) }
}

// Returns the years, or the reason for refusing the files.
fn found_in(files: [PastFile], last_noon: Str = "2027-08-04T12:00:00Z") -> Text {
  found = years(files, forecast_end, moment(last_noon)) catch problem { return problem.message }
  found.map(year => "{year.number}").join(" ")
}

test "the handover is the end of the winds, or with none the fix" {
  winds = calm_between(forecast_end - 48h, forecast_end)
  expect handover(winds, forecast_end - each(0s, 1h, 72h)) == forecast_end
  expect handover(none, forecast_end - 1h) == forecast_end - 1h
  expect handover(winds, forecast_end + 1us) fails Problem { .. }
  expect handover(calm(), forecast_end) fails Problem { .. }
}

test "a year has to be in its file from the handover to the last noon, including both" {
  expect found_in([file("a", "2013-08-02T06:20", "2015-08-04T12:00")]) == "2013 2014 2015"
  expect found_in([file("a", "2013-08-02T06:21", "2015-08-04T11:59")]) == "2014"
}

test "a year has to begin within its file, even if the forecast ends before the handover" {
  noon = "2027-08-01T12:00:00Z"
  expect found_in([file("a", "2014-01-01T00:00", "2015-08-02T06:20")], noon) == "2014 2015"
  expect found_in([file("a", "2014-01-01T00:00", "2015-08-02T06:19")], noon) == "2014"
}

test "the years are in order, and one that's left out of a file doesn't clash with another's" {
  early = file("early", "2013-01-01T00:00", "2015-08-03T00:00")
  late = file("late", "2015-01-01T00:00", "2017-01-01T00:00")
  expect found_in(each([early, late], [late, early])) == "2013 2014 2015 2016"
}

test "a file that's steady or gives no year is named, and so is a year that's given twice" {
  good = file("good", "2014-01-01T00:00", "2016-01-01T00:00")
  expect found_in([good, PastFile { name: "bad", winds: Frozen.of(calm()) }])
    == "bad: past winds need times, and these are steady"
  expect found_in([good, file("bad", "2016-07-01T00:00", "2016-08-04T06:00")])
    == "bad: no year in it has the winds to stand for 2027-08-02T06:20:00Z to 2027-08-04T12:00:00Z"
  expect found_in([good, file("bad", "2015-07-01T00:00", "2015-10-01T00:00")])
    == "good and bad both give the year 2015"
}

test "29 February is the 28th in a year that has none" {
  leap = moment("2028-02-29T06:00:00Z")
  expect years([file("a", "2015-01-01T00:00", "2017-01-01T00:00")], leap, leap + 6h)
      .map(year => year.begins)
    == [moment("2015-02-28T06:00:00Z"), moment("2016-02-29T06:00:00Z")]
}

test "a year is named for its start, and runs on hour for hour through New Year and a leap day" {
  (eve, march) = (moment("2026-12-31T18:00:00Z"), moment("2027-03-01T12:00:00Z"))
  found = years([file("a", "2015-12-01T00:00", "2016-02-29T12:00")], eve, march)
  expect found.map(year => (year.number, year.time_of(march)))
    == [(2015, moment("2016-02-29T12:00:00Z"))]
}

// Up to four years, in steps of six hours.
type Steps = Int where 0 <= it <= 5844

test "the years are those that a walk through the file's times finds" (
  to_handover: Steps,
  to_start: Steps,
  length: Steps,
  needed: Steps,
) {
  real = moment("2028-02-28T00:00:00Z") + 6h * to_handover
  start = moment("2011-02-28T00:00:00Z") + 6h * to_start
  expected = List.filled_by(max(length - needed + 1, 0), i => start + 6h * i).filter(past => {
    is_leap_year = time.date(past).year % 4 == 0
    "{past}"[4..] == "{real}"[4..].replace("-02-29", if is_leap_year { "-02-29" } else { "-02-28" })
  })

  files = [PastFile { name: "a", winds: Frozen.of(calm_between(start, start + 6h * length)) }]
  if expected.is_empty() {
    expect years(files, real, real + 6h * needed) fails Problem { .. }
  } else {
    expect years(files, real, real + 6h * needed).map(year => (year.number, year.begins))
      == expected.map(begins => (Int(time.date(begins).year), begins))
  }
}
