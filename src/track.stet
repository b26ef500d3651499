// Carries one trial forward until it grounds, leaves the data or reaches the last date. In
// this file, `year` is always the trial's own past year, or none if there are no past winds.
import time { Date }
import ./coast { Coast }
import ./drift { Conditions, Sounding, Step }
import ./field { Field }
import ./past { PastYear }
import ./schedule { noon }
import ./sphere { Point }
import ./trial { Trial }
import ./winds { Winds }

const longest_step = 1h

// `winds` is none if past winds are used from the start.
pub data World { winds: Field?, currents: Field, coast: Coast }

pub type State = drifting(Point) | grounded(shore: Int) | outside

// `afloat` has the place at noon on each day, until the track ends. `shore` is where it grounded,
// if that's how it ended. So a track that has ended has no way to drift again.
pub data Track { afloat: List<Point>, shore: Int? = none }

// Days count from 0. Nothing is known of a day after the last that was asked for, so a track that
// was still afloat is outside then.
pub fn Track.state(self, day: Size) -> State {
  if day < @afloat.size { return :drifting(@afloat[day]) }
  if @shore is some(shore) { :grounded(shore) } else { :outside }
}

// The dates have to rise, and no noon may come before `launched`.
pub fn World.follow(
  self,
  take trial: Trial,
  launched: Moment,
  dates: [Date],
  year: PastYear?,
) -> Track {
  // A trial is only ever drifting at sea, where both grids have data for that moment.
  claim result.afloat.size <= dates.size
  claim every day, place in result.afloat { @is_at_sea_with_data(place, noon(dates[day]), year) }

  // A track is unbroken: each step lasts at most an hour, and starts where and when the last ended.
  claim before World.step(_, _, from, span, kept) {
    0s < span <= 1h and @is_sounding(from, year) and identical(kept, year)
  }

  claim before World.step(_, _, from, _, _) {
    if World.step never called {
      identical(from.place, (old trial).start) and from.moment == launched
    } else {
      last World.step returned :afloat(next) and identical(next, from)
    }
  }

  // The trial's errors age by the time that it has drifted.
  claim before Trial.age(_, elapsed) {
    last World.step(_, _, _, span, _) returned _ and elapsed == span
  }

  // Each day's place is where the steps had got to by noon.
  claim every day, place in result.afloat {
    (noon(dates[day]) == launched and identical(place, (old trial).start))
      or any World.step returned :afloat(next) {
        next.moment == noon(dates[day]) and identical(next.place, place)
      }
  }

  // A trial that starts on land never drifts.
  claim if @coast.shore_at((old trial).start) is some(shore) {
    result.shore == shore and result.afloat.is_empty()
  }

  // A track ends early only for cause, and is grounded only by land.
  claim if result.shore is some(shore) {
    @coast.shore_at((old trial).start) == shore
      or last World.step returned :ended(:land(shore))
      or (last World.step returned :afloat(next) and @coast.shore_at(next.place) == shore)
  }

  claim if result.shore is none and result.afloat.size < dates.size {
    not @has_data((old trial).start, launched, year) or last World.step returned :ended(:no_data)
  }

  // It has a place for every noon that it got past.
  claim if result.afloat.size < dates.size {
    every World.step(_, _, from, span, _) returned _ {
      from.moment + span <= noon(dates[result.afloat.size])
    }
  }

  var afloat = List<Point>()
  if @coast.shore_at(trial.start) is some(shore) { return Track { afloat, shore } }
  var here = @conditions_at(launched, year).sound(trial.start, launched)
    else return Track { afloat }
  for day, date in dates {
    invariant afloat.size == day and @is_sounding(here, year)
    invariant every World.step(_, _, from, span, _) returned _ { from.moment + span <= here.moment }
    invariant if World.step never called {
      identical(here.place, (old trial).start) and here.moment == launched
    } else {
      last World.step returned :afloat(next) and identical(next, here)
    }

    if here.moment > noon(date) { panic("a track can't go back in time") }
    while here.moment < noon(date) {
      span = min(longest_step, noon(date) - here.moment)
      match @step(trial, here, span, year) {
        :afloat(next) => here = next
        :ended(:land(shore)) => return Track { afloat, shore }
        :ended(:no_data) => return Track { afloat }
      }

      trial.age(span)
    }

    // The steps should have met this land's coast. Asking again makes the rule independent of them.
    if @coast.shore_at(here.place) is some(shore) { return Track { afloat, shore } }
    afloat.push(here.place)
  }

  Track { afloat }
}

pub spec fn World.is_at_sea_with_data(self, place: Point, moment: Moment, year: PastYear?) -> Bool {
  @coast.shore_at(place) is none and @has_data(place, moment, year)
}

spec fn World.has_data(self, place: Point, moment: Moment, year: PastYear?) -> Bool {
  @currents.velocity(place, moment) is not none
    and if year is some(own)
        and moment >= own.handover
        and (@winds is none or moment > own.handover) {
          own.winds.velocity(place, own.time_of(moment)) is not none
        } else {
          @winds?.velocity(place, moment) is not none
        }
}

spec fn World.is_sounding(self, at: Sounding, year: PastYear?) -> Bool {
  identical(@conditions_at(at.moment, year).sound(at.place, at.moment), some(at))
}

fn World.in_forecast(self) -> Conditions {
  Conditions { winds: :forecast(@winds), currents: @currents, coast: @coast }
}

fn World.in_past(self, year: PastYear) -> Conditions {
  Conditions { winds: :past(year), currents: @currents, coast: @coast }
}

// The handover itself belongs to the world's own winds, if it has any.
fn World.conditions_at(self, moment: Moment, year: PastYear?) -> Conditions {
  own = year else return @in_forecast()
  is_past = moment > own.handover or (moment == own.handover and @winds is none)
  if is_past { @in_past(own) } else { @in_forecast() }
}

// A step that has the handover inside it is taken in two parts. It's still one step, since each
// draws random numbers for the trial's errors, which have to be the same as without past winds.
fn World.step(self, trial: Trial, from: Sounding, span: Duration, year: PastYear?) -> Step {
  proved require from.moment < from.moment + span and @is_sounding(from, year)

  // Up to the handover, a step is the same with a past year as without.
  claim if from.moment + span <= (year?.handover else (from.moment + span)) {
    identical(result, @in_forecast().drift(trial, from, span))
  }

  // Each part is on one side of the handover, and has only that side's winds.
  claim before Conditions.drift(used, _, start, planned, stop_after) {
    lasting = stop_after else planned
    0s < lasting
      and identical(used.sound(start.place, start.moment), some(start))
      and if year is some(own) and start.moment + lasting > own.handover {
        start.moment >= own.handover
          and identical(used.winds, Winds.past(own))
          and planned == lasting
      } else {
        identical(used.winds, Winds.forecast(@winds)) and planned == span
      }
  }

  // Both sides have the world's own currents and coast.
  claim before Conditions.drift(used, _, _, _, _) {
    identical(used.currents, @currents) and identical(used.coast, @coast)
  }

  // It starts where and when the last one ended, and only if that left the trial afloat.
  claim before Conditions.drift(_, _, start, _, _) {
    if Conditions.drift never called {
      identical(start.place, from.place) and start.moment == from.moment
    } else {
      last Conditions.drift returned :afloat(next)
        and identical(start.place, next.place)
        and start.moment == next.moment
    }
  }

  // The trial's fate is that of the last part, unless its year has no data where it's handed over.
  claim (last Conditions.drift returned fate and identical(result, fate))
    or (result is :ended(:no_data)
      and if Conditions.drift never called {
        @cannot_hand_over(from, year)
      } else {
        last Conditions.drift returned :afloat(next) and @cannot_hand_over(next, year)
      })

  claim if result is :afloat(next) {
    next.moment == from.moment + span and @is_sounding(next, year)
  }

  end = from.moment + span
  own = year else return @in_forecast().drift(trial, from, span)
  if end <= own.handover { return @in_forecast().drift(trial, from, span) }
  past = @in_past(own)
  if from.moment > own.handover { return past.drift(trial, from, span) }

  var place = from.place
  if from.moment < own.handover {
    match @in_forecast().drift(trial, from, span, stop_after: own.handover - from.moment) {
      :afloat(next) => place = next.place
      :ended(hazard) => return :ended(hazard)
    }
  }

  start = past.sound(place, own.handover) else return :ended(:no_data)
  past.drift(trial, start, end - own.handover)
}

spec fn World.cannot_hand_over(self, at: Sounding, year: PastYear?) -> Bool {
  year is some(own)
    and own.handover == at.moment
    and @in_past(own).sound(at.place, at.moment) is none
}
