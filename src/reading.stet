// What a grid has at one of its points.

// A velocity is `given` by the file, or is `assumed` in place of a blank, as still water is on
// land. An assumed one is blended like any other, but only in a cell that has a given one too.
pub type Reading<V: Plain> = given(V) | assumed(V) | blank

pub fn Reading.velocity(self) -> V? {
  match self {
    :given(velocity) | :assumed(velocity) => velocity
    :blank => none
  }
}

pub fn Reading.map<V: Plain, W: Plain>(self, convert: fn(V) -> W) -> Reading<W> {
  match self {
    :given(velocity) => :given(convert(velocity))
    :assumed(velocity) => :assumed(convert(velocity))
    :blank => :blank
  }
}
