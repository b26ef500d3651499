fn ticks_around(values: [Int]) -> List<Int> { Axis.around(Set.of(values), 360).ticks }

test "a value is found between its ticks, and never beyond the ends" {
  axis = Axis(Set.of([30, 10, 20]))
  expect axis.locate(10) == Between { below: 0, above: 0, fraction: 0.0 }
  expect axis.locate(28) == Between { below: 1, above: 2, fraction: 0.8 }
  expect axis.locate(30) == Between { below: 2, above: 2, fraction: 0.0 }
  expect axis.locate(each(9, 31)) is none
}

test "a dropped tick is a gap, but a change of spacing isn't" {
  expect Axis(Set.of([0, 6, 18, 24])) fails Gap { from: 6, to: 18 }
  expect Axis(Set.of([0, 6, 12, 48])) fails Gap { from: 12, to: 48 }
  expect Axis(Set.of([0, 3, 6, 12, 18])).ticks.size == 5
  expect Axis(Set.of([0, 31, 59, 90])).ticks.size == 4
}

test "a run of wide spacings between two narrow ones is a gap, whatever lies beyond them" {
  expect Axis(Set.of([70, 71, 72, 76, 80, 81, 85, 89])) fails Gap { from: 72, to: 76 }
  expect Axis(Set.of([0, 6, 12, 13, 19, 25, 26, 32, 38])) fails Gap { from: 13, to: 19 }
}

test "the gap that's named is the earliest, but a wide run only if no other rule finds one" {
  expect Axis(Set.of([0, 1, 2, 6, 10, 11, 12, 20, 21])) fails Gap { from: 2, to: 6 }
  expect Axis(Set.of([0, 4, 8, 9, 13, 17, 18, 22, 23])) fails Gap { from: 18, to: 22 }
}

test "a circle is closed only if its ticks go all the way round" {
  expect ticks_around([0, 90, 180, 270]) == [0, 90, 180, 270, 360]
  expect ticks_around([0, 90, 180]) == [0, 90, 180]
  expect ticks_around([0, 10, 350]) == [350, 360, 370]
  expect ticks_around([170, 190]) == [170, 190]
  expect ticks_around([0, 10, 20, 180, 190, 200]) fails Gap { .. }
}

// Returns the ticks of an even axis, where `dropped` says how many are left out after each.
fn thinned(first: Int, spacing: Int, dropped: [Int]) -> List<Int> {
  var ticks: List<Int> = [first]
  for i, count in dropped { ticks.push(ticks[i] + spacing * (count + 1)) }
  ticks
}

type Dropped = Int where 0 <= it <= 12
type Drops = List<Dropped> where it.size <= 8
type Degree = Int where 0 <= it < 360

// The ticks on either side are kept, to show what the spacing should be.
test "an axis is refused exactly if ticks were dropped from within it" (dropped: Drops) {
  ticks = thinned(0, 6, dropped.map(count => Int(count)))
  values = Set.of(ticks + [-12, -6, ticks[dropped.size] + 6, ticks[dropped.size] + 12])
  if dropped.any(count => count > 0) {
    expect Axis(values) fails Gap { .. }
  } else {
    expect Axis(values).ticks.size == values.size
  }
}

test "a circle is never closed over dropped ticks, wherever they are" (
  dropped: Drops,
  first: Degree,
) {
  var ticks = thinned(first, 2, dropped.map(count => Int(count)))
  for tick in ticks[dropped.size]..first + 360 by 2 { ticks.push(tick) }
  accepted = ticks_around(ticks.map(tick => tick % 360)) catch _ { List<Int>() }
  expect accepted.any(tick => accepted.has(tick + 360)) == dropped.all(count => count == 0)
}

type Spacing = Int where 1 <= it <= 179
type Stages = List<Spacing> where it.size <= 4

test "an axis may get finer and then coarser, and may have one short step" (
  finer: Stages,
  coarser: Stages,
) {
  stages = finer.sorted().reversed() + coarser.sorted()
  ticks = thinned(0, 1, stages.flat_map(spacing => List.filled(2, spacing - 1)))
  expect Axis(Set.of(ticks)).ticks == ticks
  expect Axis(Set.of([0, 6, 12, 13, 19, 25, 31])).ticks.size == 7
}

test "a circle with one short step is closed, wherever that step is" (first: Degree) {
  expect ticks_around(List.filled_by(52, i => (first + 7 * i) % 360)).size == 53
}

// These are README.md's rules for gaps, each tried at every place.
fn has_gap(spacings: [Int], is_circle: Bool) -> Bool {
  count = spacings.size
  for first in 0..count {
    if is_over(spacings, is_circle, first, [first - 1, first + 1]) { return true }
    for last in first..if is_circle { first + count } else { count } {
      is_coarser_then_finer = is_over(spacings, is_circle, first, [first - 2, first - 1])
        and is_over(spacings, is_circle, last, [last + 1, last + 2])
      has_two_sides = if is_circle {
        last - first + 3 <= count
      } else {
        first > 0 and last < count - 1
      }

      run = List.filled_by(last - first + 1, i => first + i)
      is_wide_run =
        has_two_sides and run.all(at => is_over(spacings, is_circle, at, [first - 1, last + 1]))
      if is_coarser_then_finer or is_wide_run { return true }
    }
  }

  false
}

fn is_over(spacings: [Int], is_circle: Bool, at: Int, places: [Int]) -> Bool {
  count = spacings.size
  others = places.filter(place => is_circle or 0 <= place < count)
  not others.is_empty()
    and others.all(place => F64(spacings[at % count]) > 1.5 * F64(spacings[place.floor_mod(count)]))
}

// 3 is just 1.5 times 2, and 6 is just 1.5 times 4.
test "every short axis is refused exactly if it has a gap" {
  (is_circle, count) = (each(false, true), each(2..=6))
  for number in 0..4.pow(count) {
    spacings = List.filled_by(count, i => [2, 3, 4, 6][number / 4.pow(i) % 4])
    ticks = thinned(0, 1, spacings.map(spacing => spacing - 1))
    accepted = Axis(Set.of(ticks), is_circle).ticks catch _ { List<Int>() }
    expect (spacings, accepted) == (spacings, if has_gap(spacings, is_circle) { [] } else { ticks })
  }
}
