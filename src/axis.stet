// One axis of a grid: its times, latitudes or longitudes.
import ./spacings { Spacings, has_no_wide_run, is_much_wider }

// The ticks rise. They're whole numbers, so that two spellings of one longitude are one tick.
pub type Axis { pub readonly ticks: List<Int> }
  claim every i in 0..@ticks.size {
    every j in i + 1..@ticks.size { @ticks[i] < @ticks[j] }
  }

// Where a value lies: between the ticks at `below` and `above`, and `fraction` of the way along. A
// value that's on a tick has that tick for both, so that it needs no data from the next one.
pub data Between { below: Int, above: Int, fraction: F64 }

// In half steps, 2i is on the tick at i, and 2i + 1 is anywhere between that and the next.
pub fn Between.half_step(self) -> Int { @below + @above }

// Returns the places of the ticks on each side of a half step, or twice the one that it's on.
pub fn ends_of(half_step: Int) -> [Int; 2] { [half_step / 2, (half_step + 1) / 2] }

// The numbers from `low` to `high`, including both.
pub data Interval { low: Int, high: Int }

pub spec fn Interval.has(self, value: Int) -> Bool { @low <= value <= @high }

// Two neighbouring ticks that are so far apart that the data between them must have been left out.
pub data Gap { from: Int, to: Int }

// Sorts the values, and refuses them if they have a gap. Interpolating over one would hide that a
// track had left the data. On a circle, the highest value is the lowest one again.
pub fn Axis.new(values: Set<Int>, is_circle: Bool = false) -> Axis {
  claim if succeeds { has_no_wide_run(spacings_of(result.ticks), is_circle) }

  ticks = values.keys().sorted()
  spacings = Spacings { widths: spacings_of(ticks), is_circle }
  if spacings.find_gap() is some(i) { fail Gap { from: ticks[i], to: ticks[i + 1] } }
  Axis { ticks }
}

fn spacings_of(ticks: [Int]) -> List<Int> {
  claim result.size == max(ticks.size - 1, 0)
  claim every i, spacing in result { spacing == ticks[i + 1] - ticks[i] }

  List.filled_by(max(ticks.size - 1, 0), i => ticks[i + 1] - ticks[i])
}

// Makes an axis of values from 0 up to `period` that lie on a circle. They may have one gap, where
// the axis then begins and ends, so its ticks may go past `period`. If they have none, the axis
// ends with its first tick again, one period on.
pub fn Axis.around(values: Set<Int>, period: Int) -> Axis {
  require values.size >= 2

  ticks = values.keys().sorted()
  count = ticks.size

  // The spacing at i is the one that ends at that tick, so the axis begins after the widest.
  widths = List.filled_by(count, i => (ticks[i] - ticks[(i + count - 1) % count]).floor_mod(period))
  first = widths.find_max_by(width => width) else panic("there are two ticks")
  var unrolled = Set.of(ticks.map(tick => if tick < ticks[first] { tick + period } else { tick }))
  widest = widths[first]
  neighbour = max(widths[(first + count - 1) % count], widths[(first + 1) % count])

  // In a grid with few columns, the edge needn't be much wider than a cell. Rounding can only
  // account for a degree.
  is_circle = not is_much_wider(widest, neighbour) and widest - neighbour <= period / 360
  if is_circle { unrolled.add(ticks[first] + period) }
  Axis(unrolled, is_circle)
}

// Returns none for a value beyond either end.
pub fn Axis.locate(self, value: Int) -> Between? {
  claim (result is not none) == @holds(Interval { low: value, high: value })
  claim if result is some(at) {
    0 <= at.below <= at.above < @ticks.size
      and if at.below == at.above {
        @ticks[at.below] == value
      } else {
        at.above == at.below + 1 and @ticks[at.below] < value < @ticks[at.above]
      }
  }

  above = @ticks.partition_point(tick => tick < value)
  high = try @ticks.get(above)
  if high == value { return Between { below: above, above, fraction: 0.0 } }
  low = try @ticks.get(above - 1)
  Between { below: above - 1, above, fraction: F64(value - low) / F64(high - low) }
}

pub fn Axis.holds(self, values: Interval) -> Bool {
  @ticks.size > 0 and @ticks[0] <= values.low <= values.high <= @ticks[@ticks.size - 1]
}

// Returns the places of the ticks that the values depend on.
pub fn Axis.span(self, values: Interval) -> Interval {
  require @holds(values)

  claim 0 <= result.low <= result.high < @ticks.size
  claim @ticks[result.low] <= values.low and values.high <= @ticks[result.high]
  claim every value: Int {
    if values.has(value) and @locate(value) is some(at) {
      result.has(at.below) and result.has(at.above)
    }
  }

  // The values are nearly always in one cell, so one search does for both ends.
  low = @ticks.partition_point(tick => tick <= values.low) - 1
  var high = low
  while @ticks[high] < values.high { high += 1 }
  Interval { low, high }
}

// Returns the half steps that the values are on.
pub fn Axis.half_steps(self, values: Interval) -> Interval {
  require @holds(values)

  claim every value: Int {
    if values.has(value) and @locate(value) is some(at) { result.has(at.half_step()) }
  }

  Interval { low, high } = @span(values)
  Interval {
    low: 2 * low + if @ticks[low] < values.low { 1 } else { 0 },
    high: 2 * high - if @ticks[high] > values.high { 1 } else { 0 },
  }
}

// Adds a tick beyond either end, if it's nearer to that end than the end's own neighbour is.
pub fn Axis.extend_if_near(edit self, tick: Int) {
  require @ticks.size >= 2

  last = @ticks.size - 1
  if 0 < tick - @ticks[last] < @ticks[last] - @ticks[last - 1] {
    @ticks.push(tick)
  } else if 0 < @ticks[0] - tick < @ticks[1] - @ticks[0] {
    @ticks.insert(0, tick)
  }
}
