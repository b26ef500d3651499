// The winds of past years, which carry the trials on from where the wind forecast ends.
import time { Date }
import ./field { Field }
import ./problem { Problem }

// A long file's years all share its one grid.
pub data PastFile { name: Text, winds: Frozen<Field> }

// `begins` is the moment of that year that stands for the handover.
pub data PastYear { number: Int, handover: Moment, begins: Moment, winds: Frozen<Field> }

// Returns the moment in the year's grid that stands for a real one.
pub fn PastYear.time_of(self, moment: Moment) -> Moment { @begins + (moment - @handover) }

// Returns the moment after which the past winds are used.
pub fn handover(winds: Field?, launched: Moment) -> Moment {
  claim if succeeds {
    launched <= result
      and if winds is some(given) { given.end() == result } else { result == launched }
  }

  given = winds else return launched
  end = given.end()
    else fail Problem { message: "--winds is steady, so past winds would never take over" }
  if end < launched {
    fail Problem { message: "--winds ends at {time.Timestamp.of(end)}, before the buoy's fix" }
  }

  end
}

// Returns the years that last until `last_noon`, earliest first.
pub fn years(files: [PastFile], handover: Moment, last_noon: Moment) -> List<PastYear> {
  claim if succeeds {
    every year in result { year.handover == handover }
  }

  var found = List<PastYear>(), file_names = Map<Int, Text>()
  for file in files {
    for year in file.years(handover, last_noon) {
      if file_names.get(year.number) is some(other) {
        fail Problem { message: "{other} and {file.name} both give the year {year.number}" }
      }

      file_names[year.number] = file.name
      found.push(year)
    }
  }

  found.sorted_by(year => year.number)
}

fn PastFile.years(self, handover: Moment, last_noon: Moment) -> List<PastYear> {
  claim if succeeds {
    every year in result { year.handover == handover }
  }

  (some(start), some(end)) = (@winds.start(), @winds.end())
    else fail Problem { message: "{@name}: past winds need times, and these are steady" }
  var found = List<PastYear>()
  for number in time.date(start).year..=time.date(end).year {
    year = PastYear { number, handover, begins: in_year(handover, number), winds: @winds }
    if start <= year.begins <= end and year.time_of(last_noon) <= end { found.push(year) }
  }

  if found.is_empty() {
    (from, to) = (time.Timestamp.of(handover), time.Timestamp.of(max(handover, last_noon)))
    fail Problem { message: "{@name}: no year in it has the winds to stand for {from} to {to}" }
  }

  found
}

// Returns the same month, day and time in another year, with 28 February for a missing 29th.
fn in_year(moment: Moment, year: time.Year) -> Moment {
  date = time.date(moment)
  Date { year, month: date.month, day: 1 }.with_day(date.day).start_of_day()
    + (moment - date.start_of_day())
}
