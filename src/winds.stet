// The winds that a trial is in. They're asked about real moments, whichever year they're from.
import ./bounds { Bounds }
import ./field { Field }
import ./past { PastYear }
import ./sphere { Point, Vector }

// The wind forecast is none if past winds are used from the start, and then it has no data.
pub type Winds = forecast(read Field?) | past(read PastYear)

pub fn Winds.velocity(self, place: Point, moment: Moment) -> Vector? {
  @grid()?.velocity(place, @grid_time(moment))
}

// Whether there's a wind everywhere in the box, at every moment from `start` to `end`.
pub fn Winds.covers(self, bounds: Bounds, start: Moment, end: Moment) -> Bool {
  @grid()?.covers(bounds, @grid_time(start), @grid_time(end)) else false
}

fn Winds.grid(self) -> read Field? {
  match self {
    :forecast(grid) => grid
    :past(year) => year.winds
  }
}

fn Winds.grid_time(self, moment: Moment) -> Moment {
  match self {
    :forecast(_) => moment
    :past(year) => year.time_of(moment)
  }
}
