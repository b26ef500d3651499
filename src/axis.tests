fn ticks_around(values: [Int]) -> List<Int> { Axis.around(Set.of(values), 360).ticks }

test "a value is found between its ticks, and never beyond the ends" {
  axis = Axis(Set.of([30, 10, 20]))
  expect axis.locate(10) == Between { below: 0, above: 0, fraction: 0.0 }
  expect axis.locate(28) == Between { below: 1, above: 2, fraction: 0.8 }
  expect axis.locate(30) == Between { below: 2, above: 2, fraction: 0.0 }
  expect axis.locate(each(9, 31)) is none
}

test "a dropped tick is a gap, but a change of spacing isn't" {
  expect Axis(Set.of([0, 6, 18, 24])) fails Gap { from: 6, to: 18 }
  expect Axis(Set.of([0, 6, 12, 48])) fails Gap { from: 12, to: 48 }
  expect Axis(Set.of([0, 3, 6, 12, 18])).ticks.size == 5
  expect Axis(Set.of([0, 31, 59, 90])).ticks.size == 4
}

test "a circle is closed only if its ticks go all the way round" {
  expect ticks_around([0, 90, 180, 270]) == [0, 90, 180, 270, 360]
  expect ticks_around([0, 90, 180]) == [0, 90, 180]
  expect ticks_around([0, 10, 350]) == [350, 360, 370]
  expect ticks_around([170, 190]) == [170, 190]
  expect ticks_around([0, 10, 20, 180, 190, 200]) fails Gap { .. }
}
