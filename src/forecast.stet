// Launches the trials, and counts what has become of them on each day.
import parallel
import time { Date }
import ./buoy { Buoy }
import ./coast { Coast }
import ./past { PastYear }
import ./region { Region }
import ./schedule { noon }
import ./ship { Ship }
import ./sphere { Point }
import ./track { Track, World }
import ./trial { Trial }
import ./window { Window }

// Days count from 0, and are places in `dates`. `years` is empty if there are no past winds.
pub data Forecast { dates: List<Date>, tracks: List<Track>, ship: Ship, years: List<PastYear> = [] }

// `recoverable` is the part of `drifting` that the ship can reach.
pub data Counts { drifting: Int, grounded: Int, outside: Int, recoverable: Int }

// What became of one past year's trials. `grounded` and `outside` are as on the last day.
// `in_window` and `any_day` count those that are recoverable at least once.
pub data YearCounts { trials: Int, grounded: Int, outside: Int, in_window: Int, any_day: Int }

// The best window, and what the ship can hope for in it. `best_day` is the first of its days that
// has the most trials in reach, and `on_best_day` and `region` are of those trials. `leaving_later`
// counts the trials that the window reaches, but that are outside the data by the last day.
pub data Recovery {
  window: Window,
  best_day: Size,
  on_best_day: Int,
  region: Region,
  leaving_later: Int,
}

pub fn Forecast.launch(
  world: World,
  buoy: Buoy,
  ship: Ship,
  dates: [Date],
  trials: Int,
  seed: Int,
  years: [PastYear] = [],
) -> Forecast {
  require trials >= 0

  claim result.tracks.size == trials and result.dates == dates and identical(result.ship, ship)
  claim identical(result.years, years)
  claim every i, track in result.tracks {
    track.afloat.size <= dates.size and every day, place in track.afloat {
      world.is_at_sea_with_data(place, noon(dates[day]), year_of(i, years))
    }
  }

  // Each track is its own trial's, in its own year, and nothing changes it afterward.
  claim every i, track in result.tracks {
    identical(track, run_trial(world, buoy, dates, seed, i, year_of(i, years)))
  }

  tracks =
    parallel.filled_by(trials, i => run_trial(world, buoy, dates, seed, i, year_of(i, years)))
  Forecast { dates: copy dates, tracks, ship, years: copy years }
}

// The trials are dealt to the years in turn. This returns a trial's place in `years`.
fn turn_of(trial: Size, years: [PastYear]) -> Size { trial % years.size }

fn year_of(trial: Size, years: [PastYear]) -> PastYear? {
  if years.is_empty() { none } else { years[turn_of(trial, years)] }
}

fn run_trial(
  world: World,
  buoy: Buoy,
  dates: [Date],
  seed: Int,
  number: Int,
  year: PastYear?,
) -> Track {
  // The track is followed from the time of the fix, so all that `follow` claims holds of it.
  claim last World.follow(_, _, launched, asked, kept) returned track
    and launched == buoy.time.moment()
    and asked == dates
    and identical(kept, year)
    and identical(result, track)
  claim result.afloat.size <= dates.size
  claim every day, place in result.afloat {
    world.is_at_sea_with_data(place, noon(dates[day]), year)
  }

  world.follow(Trial(buoy, seed, number), buoy.time.moment(), dates, year)
}

fn Forecast.is_recoverable(self, track: Track, day: Size) -> Bool {
  require day < @dates.size

  claim result == (track.state(day) is :drifting(place) and @ship.can_reach(@dates[day], place))

  // A track that has left the data or grounded, on that day or any before, is never recoverable.
  claim if any earlier in 0..=day { track.state(earlier) is not :drifting(_) } { not result }

  day < track.afloat.size and @ship.can_reach(@dates[day], track.afloat[day])
}

pub fn Forecast.counts(self, day: Size) -> Counts {
  require day < @dates.size

  claim result.drifting + result.grounded + result.outside == @tracks.size
  claim result.drifting == @tracks.count(track => track.state(day) is :drifting(_))
  claim result.grounded == @tracks.count(track => track.state(day) is :grounded(_))
  claim result.outside == @tracks.count(track => track.state(day) is :outside)
  claim result.recoverable == @tracks.count(track => @is_recoverable(track, day))
  claim result.recoverable <= result.drifting

  var counts = Counts { drifting: 0, grounded: 0, outside: 0, recoverable: 0 }
  for track in @tracks {
    match track.state(day) {
      :drifting(_) => counts.drifting += 1
      :grounded(_) => counts.grounded += 1
      :outside => counts.outside += 1
    }

    if @is_recoverable(track, day) { counts.recoverable += 1 }
  }

  counts
}

// Returns none if no trial is ever recoverable.
pub fn Forecast.recovery(self, stay: Int, coast: Coast) -> Recovery? {
  require stay >= 1

  best = try @best_window(stay)
  days = List.filled_by(best.last - best.first + 1, i => best.first + i)
  best_day = days.max_by(day => (@counts(day).recoverable, -day)) else panic("a window has a day")
  Recovery {
    window: best,
    best_day,
    on_best_day: @counts(best_day).recoverable,
    region: @recovery_region(best_day, coast) else panic("a window has a recoverable trial"),
    leaving_later: @tracks.count(track => {
      track.state(@dates.size - 1) is :outside and days.any(day => @is_recoverable(track, day))
    }),
  }
}

// Returns the most promising run of at most `stay` days.
fn Forecast.best_window(self, stay: Int) -> Window? {
  require stay >= 1

  claim if @chances() returns chances { window.is_best(chances, @dates.size, stay, result) }

  window.best(@chances(), @dates.size, stay)
}

fn Forecast.chances(self) -> List<List<Bool>> {
  claim result.size == @tracks.size
  claim every trial, row in result {
    row.size == @dates.size
      and every day, has_chance in row { has_chance == @is_recoverable(@tracks[trial], day) }
  }

  @tracks.map(track => List.filled_by(@dates.size, day => @is_recoverable(track, day)))
}

// Returns a row for each of `years`.
pub fn Forecast.year_counts(self, best: Window?) -> List<YearCounts> {
  require @years.size >= 1, @dates.size >= 1

  // The rows add up to the report's own counts.
  claim result.size == @years.size
  claim result.sum(row => row.trials) == @tracks.size
  claim result.sum(row => row.grounded) == @counts(@dates.size - 1).grounded
  claim result.sum(row => row.outside) == @counts(@dates.size - 1).outside
  claim if @chances() returns chances {
    result.sum(row => row.in_window)
      == if best is some(days) { window.reached(chances, days.first, days.last) } else { 0 }
  }

  // No row counts more trials than it has, or more in the window than on any day.
  claim every row in result {
    row.grounded + row.outside <= row.trials and row.in_window <= row.any_day <= row.trials
  }

  (last, chances) = (@dates.size - 1, @chances())
  empty = YearCounts { trials: 0, grounded: 0, outside: 0, in_window: 0, any_day: 0 }
  var rows = List.filled(@years.size, empty)
  for trial, track in @tracks {
    invariant rows.sum(each => each.grounded)
      == @tracks[..trial].count(done => done.state(last) is :grounded(_))
    invariant rows.sum(each => each.outside)
      == @tracks[..trial].count(done => done.state(last) is :outside)

    edit row = rows[turn_of(trial, @years)]
    row.trials += 1
    if track.state(last) is :grounded(_) { row.grounded += 1 }
    if track.state(last) is :outside { row.outside += 1 }
    if best is some(days) and chances[trial][days.first..=days.last].has(true) {
      row.in_window += 1
    }

    if chances[trial].has(true) { row.any_day += 1 }
  }

  rows
}

// Returns the region of all the trials that are still drifting.
pub fn Forecast.search_region(self, day: Size) -> Region? {
  claim region.is_around(@tracks.filter_map(track => drifting_place(track, day)), result)

  Region.around(@tracks.filter_map(track => track.afloat.get(day)))
}

// Returns the region of just the trials that the ship can reach. The ship steers for its centre.
fn Forecast.recovery_region(self, day: Size, coast: Coast) -> Region? {
  require day < @dates.size

  claim region.is_around(
    @tracks.filter_map(track => if @is_recoverable(track, day) {
      drifting_place(track, day)
    } else {
      none
    }),
    result,
  )

  // The ship is sent to water that it can reach that day, or to a recoverable trial.
  claim if result is some(found) {
    (coast.shore_at(found.centre) is none and @ship.can_reach(@dates[day], found.centre))
      or any track in @tracks {
        @is_recoverable(track, day) and identical(found.centre, region.rounded(track.afloat[day]))
      }
  }

  places = @tracks.filter_map(track => {
    if @is_recoverable(track, day) { track.afloat[day] } else { none }
  })

  Region.around_allowed(places, centre => {
    coast.shore_at(centre) is none and @ship.can_reach(@dates[day], centre)
  })
}

spec fn drifting_place(track: Track, day: Size) -> Point? {
  if track.state(day) is :drifting(place) { place } else { none }
}
