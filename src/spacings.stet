// Finds where rows were dropped from an axis, by README.md's three rules for its spacings.

// `widths[i]` is from the tick at i to the next. On a circle, the first comes after the last.
pub data Spacings { widths: List<Int>, is_circle: Bool }

// Months and Gaussian latitudes are a little uneven, while one dropped tick doubles the spacing.
pub fn is_much_wider(width: Int, other: Int) -> Bool { 2 * width > 3 * other }

// Returns the place of a spacing that one of the rules refuses.
pub fn Spacings.find_gap(self) -> Int? {
  claim if result is none { has_no_wide_run(@widths, @is_circle) }

  // A message names the earlier of these two, and a wide run only if there's neither.
  [@find_wide_spacing(), @find_coarser_then_finer()].filter_map(place => place).min()
    else @find_wide_run()
}

// The first rule refuses a spacing that's much wider than those beside it.
fn Spacings.find_wide_spacing(self) -> Int? {
  @places().first_where(at => @is_much_wider_than(at, at - 1, at + 1))
}

// The second refuses a run of spacings that are all much wider than both of the two that it lies
// between. This returns the run's start. Searches only overlap if each began at a spacing that's
// much wider than the last one's, so it's quick on any axis.
fn Spacings.find_wide_run(self) -> Int? {
  claim if result is none { has_no_wide_run(@widths, @is_circle) }

  count = @widths.size
  spec laps = if @is_circle { @widths + @widths } else { @widths }
  for before in 0..count {
    var narrowest = @width(before + 1) else break
    for after in before + 2..before + count {
      invariant after <= laps.size and any inside in before + 1..after { laps[inside] == narrowest }
      invariant every end in before + 2..after { not is_wide_run(laps, before, end) }

      next = @width(after) else break
      if not is_much_wider(narrowest, @widths[before]) { break }
      if is_much_wider(narrowest, next) { return (before + 1) % count }
      narrowest = min(narrowest, next)
    }
  }

  none
}

// The third refuses a spacing where the axis gets coarser, if it gets finer again there or later.
// So the spacing may change for good, as when a forecast goes from 3 hours apart to 6.
fn Spacings.find_coarser_then_finer(self) -> Int? {
  coarser = try @places().first_where(at => @gets_coarser(at))
  finer = try @places().last_where(at => @gets_finer_after(at))
  if @is_circle or coarser <= finer { coarser } else { none }
}

// Comparing with two keeps one odd short step from making the rest look wide.
fn Spacings.gets_coarser(self, at: Int) -> Bool { @is_much_wider_than(at, at - 2, at - 1) }

fn Spacings.gets_finer_after(self, at: Int) -> Bool { @is_much_wider_than(at, at + 1, at + 2) }

// Near an end, only one of the others may be there. With neither, this is false.
fn Spacings.is_much_wider_than(self, at: Int, one: Int, another: Int) -> Bool {
  others = [one, another].filter_map(place => @width(place))
  others.max() is some(widest) and is_much_wider(@widths[at], widest)
}

// Goes on round a circle, and otherwise returns none beyond either end.
fn Spacings.width(self, at: Int) -> Int? {
  // This is how `has_no_wide_run` goes round.
  spec laps = if @is_circle { @widths + @widths } else { @widths }
  claim if 0 <= at < 2 * @widths.size { result == laps.get(at) }

  @widths.get(if @is_circle { at.floor_mod(@widths.size) } else { at })
}

fn Spacings.places(self) -> List<Int> { List.filled_by(@widths.size, at => at) }

// No run of spacings is over 1.5 times both of the two that it lies between. On a circle, the run
// may go on into a second lap.
pub spec fn has_no_wide_run(spacings: [Int], is_circle: Bool) -> Bool {
  laps = if is_circle { spacings + spacings } else { spacings }
  every before in 0..spacings.size {
    every after in before + 2..min(before + spacings.size, laps.size) {
      not is_wide_run(laps, before, after)
    }
  }
}

spec fn is_wide_run(spacings: [Int], before: Int, after: Int) -> Bool {
  every inside in before + 1..after {
    2 * spacings[inside] > 3 * max(spacings[before], spacings[after])
  }
}
