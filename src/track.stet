// Carries one trial forward until it grounds, leaves the data or reaches the last date.
import time { Date }
import ./coast { Coast }
import ./field { Field }
import ./leg { Leg }
import ./past { PastYear }
import ./schedule { noon }
import ./sphere { Point, Vector }
import ./trial { Trial }

const longest_step = 1h

// How finely a step is searched. Ice moves well under a millimetre in this time.
const shortest_part = 1ms

// `winds` is none if past winds are used from the start.
pub data World { winds: Field?, currents: Field, coast: Coast }

pub type State = drifting(Point) | grounded(shore: Int) | outside

// `afloat` has the place at noon on each day, until the track ends. `shore` is where it grounded,
// if that's how it ended. So a track that has ended has no way to drift again.
pub data Track { afloat: List<Point>, shore: Int? = none }

// A place and time that are inside the data, and what the data says there.
data Sounding { place: Point, moment: Moment, wind: Vector, current: Vector }

// What can end a track.
type Hazard = land(shore: Int) | no_data

type Step = afloat(Sounding) | ended(Hazard)

// Days count from 0. Nothing is known of a day after the last that was asked for, so a track that
// was still afloat is outside then.
pub fn Track.state(self, day: Size) -> State {
  if day < @afloat.size { return :drifting(@afloat[day]) }
  if @shore is some(shore) { :grounded(shore) } else { :outside }
}

// The dates have to rise, and no noon may come before `launched`. `year` has the winds for after
// the handover, if there is one.
pub fn World.follow(
  self,
  take trial: Trial,
  launched: Moment,
  dates: [Date],
  year: PastYear?,
) -> Track {
  // A trial is only ever drifting at sea, where both grids have data for that moment.
  claim result.afloat.size <= dates.size
  claim every day, place in result.afloat { @is_at_sea_with_data(place, noon(dates[day]), year) }

  // A track is unbroken: each step lasts at most an hour, and starts where and when the last ended.
  claim before World.step(_, _, from, span, kept) {
    0s < span <= 1h and @is_sounding(from, year) and identical(kept, year)
  }

  claim before World.step(_, _, from, _, _) {
    if World.step never called {
      identical(from.place, (old trial).start) and from.moment == launched
    } else {
      last World.step returned :afloat(next) and identical(next, from)
    }
  }

  // The trial's errors age by the time that it has drifted.
  claim before Trial.age(_, elapsed) {
    last World.step(_, _, _, span, _) returned _ and elapsed == span
  }

  // Each day's place is where the steps had got to by noon.
  claim every day, place in result.afloat {
    (noon(dates[day]) == launched and identical(place, (old trial).start))
      or any World.step returned :afloat(next) {
        next.moment == noon(dates[day]) and identical(next.place, place)
      }
  }

  // A trial that starts on land never drifts.
  claim if @coast.shore_at((old trial).start) is some(shore) {
    result.shore == shore and result.afloat.is_empty()
  }

  // A track ends early only for cause, and is grounded only by land.
  claim if result.shore is some(shore) {
    @coast.shore_at((old trial).start) == shore
      or last World.step returned :ended(:land(shore))
      or (last World.step returned :afloat(next) and @coast.shore_at(next.place) == shore)
  }

  claim if result.shore is none and result.afloat.size < dates.size {
    not @has_data((old trial).start, launched, year) or last World.step returned :ended(:no_data)
  }

  // It has a place for every noon that it got past.
  claim if result.afloat.size < dates.size {
    every World.step(_, _, from, span, _) returned _ {
      from.moment + span <= noon(dates[result.afloat.size])
    }
  }

  var afloat = List<Point>()
  if @coast.shore_at(trial.start) is some(shore) { return Track { afloat, shore } }
  var here = @sound(trial.start, launched, @year_in_use(launched, year))
    else return Track { afloat }
  for day, date in dates {
    invariant afloat.size == day and @is_sounding(here, year)
    invariant every World.step(_, _, from, span, _) returned _ { from.moment + span <= here.moment }
    invariant if World.step never called {
      identical(here.place, (old trial).start) and here.moment == launched
    } else {
      last World.step returned :afloat(next) and identical(next, here)
    }

    if here.moment > noon(date) { panic("a track can't go back in time") }
    while here.moment < noon(date) {
      span = min(longest_step, noon(date) - here.moment)
      match @step(trial, here, span, year) {
        :afloat(next) => here = next
        :ended(:land(shore)) => return Track { afloat, shore }
        :ended(:no_data) => return Track { afloat }
      }

      trial.age(span)
    }

    // The steps should have met this land's coast. Asking again makes the rule independent of them.
    if @coast.shore_at(here.place) is some(shore) { return Track { afloat, shore } }
    afloat.push(here.place)
  }

  Track { afloat }
}

pub spec fn World.is_at_sea_with_data(self, place: Point, moment: Moment, year: PastYear?) -> Bool {
  @coast.shore_at(place) is none and @has_data(place, moment, year)
}

spec fn World.has_data(self, place: Point, moment: Moment, year: PastYear?) -> Bool {
  @currents.velocity(place, moment) is not none
    and if year is some(own)
        and moment >= own.handover
        and (@winds is none or moment > own.handover) {
          own.winds.velocity(place, own.time_of(moment)) is not none
        } else {
          @winds?.velocity(place, moment) is not none
        }
}

spec fn World.is_sounding(self, at: Sounding, year: PastYear?) -> Bool {
  identical(@sound(at.place, at.moment, @year_in_use(at.moment, year)), some(at))
}

// The handover itself belongs to the world's own winds, if it has any.
fn World.year_in_use(self, moment: Moment, year: PastYear?) -> PastYear? {
  handover = (try year).handover
  if moment > handover or (moment == handover and @winds is none) { year } else { none }
}

// A step that has the handover inside it is taken in two parts. It's still one step, since each
// draws random numbers for the trial's errors, which have to be the same as without past winds.
fn World.step(self, trial: Trial, from: Sounding, span: Duration, year: PastYear?) -> Step {
  proved require from.moment < from.moment + span and @is_sounding(from, year)

  // Up to the handover, a step is the same with a past year as without.
  claim if from.moment + span <= (year?.handover else (from.moment + span)) {
    identical(result, @drift(trial, from, span, span, none))
  }

  // Each part is on one side of the handover, and has only that side's winds.
  claim before World.drift(_, _, start, planned, lasting, used) {
    0s < lasting
      and identical(@sound(start.place, start.moment, used), some(start))
      and if year is some(own) and start.moment + lasting > own.handover {
        start.moment >= own.handover and identical(used, year) and planned == lasting
      } else {
        used is none and planned == span
      }
  }

  // It starts where and when the last one ended, and only if that left the trial afloat.
  claim before World.drift(_, _, start, _, _, _) {
    if World.drift never called {
      identical(start.place, from.place) and start.moment == from.moment
    } else {
      last World.drift returned :afloat(next)
        and identical(start.place, next.place)
        and start.moment == next.moment
    }
  }

  // The trial's fate is that of the last part, unless its year has no data where it's handed over.
  claim (last World.drift returned fate and identical(result, fate))
    or (result is :ended(:no_data)
      and if World.drift never called {
        @cannot_hand_over(from, year)
      } else {
        last World.drift returned :afloat(next) and @cannot_hand_over(next, year)
      })

  claim if result is :afloat(next) {
    next.moment == from.moment + span and @is_sounding(next, year)
  }

  end = from.moment + span
  handover = year?.handover else end
  if end <= handover { return @drift(trial, from, span, span, none) }
  if from.moment > handover { return @drift(trial, from, span, span, year) }

  var place = from.place
  if from.moment < handover {
    match @drift(trial, from, span, handover - from.moment, none) {
      :afloat(next) => place = next.place
      :ended(hazard) => return :ended(hazard)
    }
  }

  start = @sound(place, handover, year) else return :ended(:no_data)
  @drift(trial, start, end - handover, end - handover, year)
}

spec fn World.cannot_hand_over(self, at: Sounding, year: PastYear?) -> Bool {
  year?.handover == at.moment and @sound(at.place, at.moment, year) is none
}

// From here on, the winds are those of `year` if it's given, whatever the moment.
fn World.sound(self, place: Point, moment: Moment, year: PastYear?) -> Sounding? {
  wind = try match year {
    some(own) => own.winds.velocity(place, own.time_of(moment))
    none => @winds?.velocity(place, moment)
  }

  current = try @currents.velocity(place, moment)
  Sounding { place, moment, wind, current }
}

// The midpoint method: the trial goes at the velocity that's found halfway along `span`. It stops
// after `lasting`, so a step that the handover cuts short keeps the course that it would have had.
fn World.drift(
  self,
  trial: Trial,
  from: Sounding,
  span: Duration,
  lasting: Duration,
  year: PastYear?,
) -> Step {
  spec early = from.leg(from.velocity(trial), span / 2)

  // With data halfway, the trial's fate is that of the leg at the velocity there.
  claim if @sound(early.to, early.end, year) is some(middle) {
    @is_outcome(from.leg(middle.velocity(trial), lasting), result, year)
  } else if lasting < span / 2 {
    @is_outcome(from.leg(from.velocity(trial), lasting), result, year)
  } else {
    result is :ended(_) and @is_outcome(early, result, year)
  }

  claim if result is :afloat(next) {
    next.moment == from.moment + lasting
      and identical(@sound(next.place, next.moment, year), some(next))
  }

  velocity = from.velocity(trial)
  first_half = from.leg(velocity, span / 2)
  leg = match @sound(first_half.to, first_half.end, year) {
    some(middle) => from.leg(middle.velocity(trial), lasting)
    // With no data halfway, the trial goes as far that way as it can.
    none => from.leg(velocity, min(lasting, span / 2))
  }

  if @first_hazard(leg, year) is some(hazard) { return :ended(hazard) }
  :afloat(@sound(leg.to, leg.end, year) else return :ended(:no_data))
}

// A trial gets to the end of a leg only if all of it is clear, and is stopped only by a hazard.
spec fn World.is_outcome(self, leg: Leg, step: Step, year: PastYear?) -> Bool {
  match step {
    :afloat(next) =>
      @is_clear_until(leg, leg.end, year) and identical(@sound(leg.to, leg.end, year), some(next))
    :ended(hazard) => @meets_first(leg, hazard, year)
      or (hazard is :no_data
        and @is_clear_until(leg, leg.end, year)
        and @sound(leg.to, leg.end, year) is none)
  }
}

// Each moment before `until` is in some part of the leg that has no hazard near it.
spec fn World.is_clear_until(self, leg: Leg, until: Moment, year: PastYear?) -> Bool {
  every moment: Moment {
    if leg.start <= moment < until {
      any start: Moment, end: Moment {
        start <= moment < end and @hazard_near(leg.part(start, end), year) is none
      }
    }
  }
}

// The hazard is near one millisecond of the leg, and all before that is clear.
spec fn World.meets_first(self, leg: Leg, hazard: Hazard, year: PastYear?) -> Bool {
  any start: Moment, end: Moment {
    leg.start <= start < end <= leg.end
      and end - start <= 1ms
      and @hazard_near(leg.part(start, end), year) == hazard
      and @is_clear_until(leg, start, year)
  }
}

// The whole leg is searched, so that it can't hop over a spit of land or a blank cell's corner. A
// box holds more than its leg does, so where one has a hazard, this goes on in shorter parts, until
// it has got past or the part is too short to split.
fn World.first_hazard(self, leg: Leg, year: PastYear?) -> Hazard? {
  claim if result is some(hazard) {
    @meets_first(leg, hazard, year)
  } else {
    @is_clear_until(leg, leg.end, year)
  }

  var reached = leg.start, stride = leg.end - leg.start
  while reached < leg.end {
    invariant leg.start <= reached
      and (stride > 0s or reached >= leg.end)
      and @is_clear_until(leg, reached, year)

    until = min(reached + stride, leg.end)
    if @hazard_near(leg.part(reached, until), year) is some(hazard) {
      if until - reached <= shortest_part { return hazard }
      stride = (until - reached) / 2
    } else {
      reached = until
      stride *= 2
    }
  }

  none
}

// Returns a hazard that's in the box around the leg.
fn World.hazard_near(self, leg: Leg, year: PastYear?) -> Hazard? {
  claim match result {
    some(:land(shore)) => @coast.shore_in(leg.bounds()) == shore
    some(:no_data) => not @covers(leg, year)
    none => @coast.shore_in(leg.bounds()) is none and @covers(leg, year)
  }

  bounds = leg.bounds()
  if @coast.shore_in(bounds) is some(shore) { return :land(shore) }
  has_winds = match year {
    some(own) => own.winds.covers(bounds, own.time_of(leg.start), own.time_of(leg.end))
    none => @winds?.covers(bounds, leg.start, leg.end) else false
  }

  if has_winds and @currents.covers(bounds, leg.start, leg.end) { none } else { :no_data }
}

spec fn World.covers(self, leg: Leg, year: PastYear?) -> Bool {
  has_winds = match year {
    some(own) => own.winds.covers(leg.bounds(), own.time_of(leg.start), own.time_of(leg.end))
    none => @winds is some(winds) and winds.covers(leg.bounds(), leg.start, leg.end)
  }

  has_winds and @currents.covers(leg.bounds(), leg.start, leg.end)
}

fn Sounding.leg(self, velocity: Vector, span: Duration) -> Leg {
  claim identical(result.from, @place) and result.start == @moment and result.end == @moment + span

  // A leg never jumps: it's no longer than its velocity takes it in that time.
  spec metres = velocity * span.float_seconds()
  claim if sphere.is_unit(@place.up) and sphere.is_within(metres, 1e6) {
    sphere.is_unit(result.to.up) and sphere.is_in_reach(@place, result.to, metres)
  }

  to = @place.moved(velocity * span.float_seconds())
  Leg { from: @place, to, start: @moment, end: @moment + span }
}

fn Sounding.velocity(self, trial: Trial) -> Vector { trial.velocity(@place, @wind, @current) }
