// Carries one trial forward until it grounds, leaves the data or reaches the last date.
import time { Date }
import ./coast { Coast }
import ./field { Field }
import ./leg { Leg }
import ./sphere { Point, Vector }
import ./trial { Trial }

const longest_step = 1h

// How finely a step is searched for a lack of data. Ice moves well under a millimetre in this time.
const shortest_part = 1ms

pub data World { winds: Field, currents: Field, coast: Coast }

pub type State = drifting(Point) | grounded(shore: Int) | outside

// `afloat` has the place at noon on each day, until the track ends. `shore` is where it grounded,
// if that's how it ended. So a track that has ended has no way to drift again.
pub data Track { afloat: List<Point>, shore: Int? = none }

// A place and time that are inside the data, and what the data says there.
data Sounding { place: Point, moment: Moment, wind: Vector, current: Vector }

type Step = afloat(Sounding) | grounded(shore: Int) | outside

// Each day's forecast is for this moment.
pub fn noon(date: Date) -> Moment { date.start_of_day() + 12h }

// Days count from 0. Nothing is known of a day after the last that was asked for, so a track that
// was still afloat is outside then.
pub fn Track.state(self, day: Size) -> State {
  if day < @afloat.size { return :drifting(@afloat[day]) }
  if @shore is some(shore) { :grounded(shore) } else { :outside }
}

// The dates have to rise, and no noon may come before `launched`.
pub fn World.follow(self, take trial: Trial, launched: Moment, dates: [Date]) -> Track {
  // A trial is only ever drifting where both grids have data for that moment.
  claim result.afloat.size <= dates.size
  claim every day, place in result.afloat { @has_data(place, noon(dates[day])) }

  var afloat = List<Point>()
  if @coast.shore_at(trial.start) is some(shore) { return Track { afloat, shore } }
  var here = @sound(trial.start, launched) else return Track { afloat }
  for day, date in dates {
    invariant afloat.size == day and @has_data(here.place, here.moment)

    if here.moment > noon(date) { panic("a track can't go back in time") }
    while here.moment < noon(date) {
      span = min(longest_step, noon(date) - here.moment)
      match @step(trial, here, span) {
        :afloat(next) => here = next
        :grounded(shore) => return Track { afloat, shore }
        :outside => return Track { afloat }
      }

      trial.age(span)
    }

    afloat.push(here.place)
  }

  Track { afloat }
}

pub spec fn World.has_data(self, place: Point, moment: Moment) -> Bool {
  @winds.velocity(place, moment) is not none and @currents.velocity(place, moment) is not none
}

fn World.sound(self, place: Point, moment: Moment) -> Sounding? {
  wind = try @winds.velocity(place, moment)
  current = try @currents.velocity(place, moment)
  Sounding { place, moment, wind, current }
}

// The midpoint method: the whole step is taken at the velocity that's found halfway along it.
fn World.step(self, trial: Trial, from: Sounding, span: Duration) -> Step {
  claim if result is :afloat(next) {
    next.moment == from.moment + span
      and @has_data(next.place, next.moment)
      and @coast.shore_met(from.place, next.place) is none
  }

  halfway = from.place.moved(from.velocity(trial) * (span / 2).float_seconds())
  middle = @sound(halfway, from.moment + span / 2)
    else return @arrive(from, halfway, from.moment + span / 2)
  to = from.place.moved(middle.velocity(trial) * span.float_seconds())
  @arrive(from, to, from.moment + span)
}

// The whole line is tested, so that a step can't hop over a spit of land or a blank cell's corner.
fn World.arrive(self, from: Sounding, to: Point, moment: Moment) -> Step {
  // A trial never ends without cause.
  claim if result is :grounded(shore) { @coast.shore_met(from.place, to) == shore }
  claim (result is :outside)
    == (@coast.shore_met(from.place, to) is none
      and (@leaves_data(Leg { from: from.place, to, start: from.moment, end: moment })
        or not @has_data(to, moment)))

  if @coast.shore_met(from.place, to) is some(shore) { return :grounded(shore) }
  if @leaves_data(Leg { from: from.place, to, start: from.moment, end: moment }) { return :outside }
  :afloat(@sound(to, moment) else return :outside)
}

// A box holds more than its leg does. So where one lacks data, this goes on in shorter parts, until
// it has got past or the part is too short to split.
fn World.leaves_data(self, leg: Leg) -> Bool {
  var reached = leg.start, stride = leg.end - leg.start
  while reached < leg.end {
    part = leg.part(reached, min(reached + stride, leg.end))
    bounds = part.bounds()
    if @winds.covers(bounds, part.start, part.end)
        and @currents.covers(bounds, part.start, part.end) {
      reached = part.end
      stride *= 2
    } else {
      if part.end - part.start <= shortest_part { return true }
      stride = (part.end - part.start) / 2
    }
  }

  false
}

fn Sounding.velocity(self, trial: Trial) -> Vector { trial.velocity(@place, @wind, @current) }
