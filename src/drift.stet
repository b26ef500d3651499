// Moves a trial through one step, in one set of winds, and finds whatever ends its track there.
import ./coast { Coast }
import ./field { Field }
import ./leg { Leg }
import ./sphere { Point, Vector }
import ./trial { Trial }
import ./winds { Winds }

// How finely a step is searched. Ice moves well under a millimetre in this time.
const shortest_part = 1ms

// All that a trial drifts in, on one side of the handover to past winds.
pub data Conditions { winds: Winds, currents: read Field, coast: read Coast }

// A place and time that are inside the data, and what the data says there.
pub data Sounding { place: Point, moment: Moment, wind: Vector, current: Vector }

// What can end a track.
pub type Hazard = land(shore: Int) | no_data

pub type Step = afloat(Sounding) | ended(Hazard)

pub fn Conditions.sound(self, place: Point, moment: Moment) -> Sounding? {
  wind = try @winds.velocity(place, moment)
  current = try @currents.velocity(place, moment)
  Sounding { place, moment, wind, current }
}

// The midpoint method: the trial goes at the velocity that's found halfway along `span`. With
// `stop_after`, it goes for only that much of it, on the course that it would have had.
pub fn Conditions.drift(
  self,
  trial: Trial,
  from: Sounding,
  span: Duration,
  stop_after: Duration? = none,
) -> Step {
  spec lasts = stop_after else span
  spec early = from.leg(from.velocity(trial), span / 2)

  // With data halfway, the trial's fate is that of the leg at the velocity there.
  claim if @sound(early.to, early.end) is some(middle) {
    @is_outcome(from.leg(middle.velocity(trial), lasts), result)
  } else if lasts < span / 2 {
    @is_outcome(from.leg(from.velocity(trial), lasts), result)
  } else {
    result is :ended(_) and @is_outcome(early, result)
  }

  claim if result is :afloat(next) {
    next.moment == from.moment + lasts and identical(@sound(next.place, next.moment), some(next))
  }

  lasting = stop_after else span
  velocity = from.velocity(trial)
  first_half = from.leg(velocity, span / 2)
  leg = match @sound(first_half.to, first_half.end) {
    some(middle) => from.leg(middle.velocity(trial), lasting)
    // With no data halfway, the trial goes as far that way as it can.
    none => from.leg(velocity, min(lasting, span / 2))
  }

  if @first_hazard(leg) is some(hazard) { return :ended(hazard) }
  :afloat(@sound(leg.to, leg.end) else return :ended(:no_data))
}

// A trial gets to the end of a leg only if all of it is clear, and is stopped only by a hazard.
spec fn Conditions.is_outcome(self, leg: Leg, step: Step) -> Bool {
  match step {
    :afloat(next) =>
      @is_clear_until(leg, leg.end) and identical(@sound(leg.to, leg.end), some(next))
    :ended(hazard) => @meets_first(leg, hazard)
      or (hazard is :no_data and @is_clear_until(leg, leg.end) and @sound(leg.to, leg.end) is none)
  }
}

// Each moment before `until` is in some part of the leg that has no hazard near it.
spec fn Conditions.is_clear_until(self, leg: Leg, until: Moment) -> Bool {
  every moment: Moment {
    if leg.start <= moment < until {
      any start: Moment, end: Moment {
        start <= moment < end and @hazard_near(leg.part(start, end)) is none
      }
    }
  }
}

// The hazard is near one millisecond of the leg, and all before that is clear.
spec fn Conditions.meets_first(self, leg: Leg, hazard: Hazard) -> Bool {
  any start: Moment, end: Moment {
    leg.start <= start < end <= leg.end
      and end - start <= 1ms
      and @hazard_near(leg.part(start, end)) == hazard
      and @is_clear_until(leg, start)
  }
}

// The whole leg is searched, so that it can't hop over a spit of land or a blank cell's corner. A
// box holds more than its leg does, so where one has a hazard, this goes on in shorter parts, until
// it has got past or the part is too short to split.
fn Conditions.first_hazard(self, leg: Leg) -> Hazard? {
  claim if result is some(hazard) {
    @meets_first(leg, hazard)
  } else {
    @is_clear_until(leg, leg.end)
  }

  var reached = leg.start, stride = leg.end - leg.start
  while reached < leg.end {
    invariant leg.start <= reached
      and (stride > 0s or reached >= leg.end)
      and @is_clear_until(leg, reached)

    until = min(reached + stride, leg.end)
    if @hazard_near(leg.part(reached, until)) is some(hazard) {
      if until - reached <= shortest_part { return hazard }
      stride = (until - reached) / 2
    } else {
      reached = until
      stride *= 2
    }
  }

  none
}

// Returns a hazard that's in the box around the leg.
fn Conditions.hazard_near(self, leg: Leg) -> Hazard? {
  claim match result {
    some(:land(shore)) => @coast.shore_in(leg.bounds()) == shore
    some(:no_data) => not @covers(leg)
    none => @coast.shore_in(leg.bounds()) is none and @covers(leg)
  }

  bounds = leg.bounds()
  if @coast.shore_in(bounds) is some(shore) { return :land(shore) }
  has_winds = @winds.covers(bounds, leg.start, leg.end)
  if has_winds and @currents.covers(bounds, leg.start, leg.end) { none } else { :no_data }
}

// This checks `Winds.covers`, so it chooses the grid and shifts the times for itself.
spec fn Conditions.covers(self, leg: Leg) -> Bool {
  has_winds = match @winds {
    :past(own) => own.winds.covers(leg.bounds(), own.time_of(leg.start), own.time_of(leg.end))
    :forecast(grid) => grid is some(winds) and winds.covers(leg.bounds(), leg.start, leg.end)
  }

  has_winds and @currents.covers(leg.bounds(), leg.start, leg.end)
}

fn Sounding.leg(self, velocity: Vector, span: Duration) -> Leg {
  claim identical(result.from, @place) and result.start == @moment and result.end == @moment + span

  // A leg never jumps: it's no longer than its velocity takes it in that time.
  spec metres = velocity * span.float_seconds()
  claim if sphere.is_unit(@place.up) and sphere.is_within(metres, 1e6) {
    sphere.is_unit(result.to.up) and sphere.is_in_reach(@place, result.to, metres)
  }

  to = @place.moved(velocity * span.float_seconds())
  Leg { from: @place, to, start: @moment, end: @moment + span }
}

fn Sounding.velocity(self, trial: Trial) -> Vector { trial.velocity(@place, @wind, @current) }
