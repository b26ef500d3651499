// Chooses the days on which the ship should look for the buoy. In `chances`, each trial has a row
// that says whether it's recoverable on each day.
import parallel

// The days from `first` to `last`, including both. `reached` counts the trials that are recoverable
// on at least one of them.
pub data Window { first: Size, last: Size, reached: Int }

spec fn has_chance(row: [Bool], first: Int, last: Int) -> Bool {
  any day, is_recoverable in row { is_recoverable and first <= day <= last }
}

pub spec fn reached(chances: [List<Bool>], first: Int, last: Int) -> Int {
  chances.count(row => has_chance(row, first, last))
}

// There's a window if any day has a chance. It fits the ship's stay, begins and ends with a chance,
// and no other that fits reaches more trials.
pub spec fn is_best(chances: [List<Bool>], days: Size, stay: Int, chosen: Window?) -> Bool {
  window = chosen else return every day in 0..days { reached(chances, day, day) == 0 }
  window.first <= window.last < min(window.first + stay, days)
    and window.reached == reached(chances, window.first, window.last)
    and reached(chances, window.first, window.first) > 0
    and reached(chances, window.last, window.last) > 0
    and every first in 0..days {
      every last in first..min(first + stay, days) {
        reached(chances, first, last) <= window.reached
      }
    }
}

// Returns the run of at most `stay` days that reaches the most trials, or none if no day reaches
// any. A tie goes to the run with the most chances in all, and then to the earliest.
pub fn best(chances: [List<Bool>], days: Size, stay: Int) -> Window? {
  require stay >= 1, chances.all(row => row.size == days)

  claim is_best(chances, days, stay, result)

  daily = List.filled_by(days, day => count_reached(chances, day, day))
  windows = parallel.filled_by(days, start => useful_part(chances, daily, start, stay))
  chosen = try windows.max_by(window => {
    (window.reached, daily[window.first..=window.last].sum(), -window.first)
  })

  if chosen.reached > 0 { chosen } else { none }
}

// Returns the `stay` days from `start`, without any days at either end that have no chance.
fn useful_part(chances: [List<Bool>], daily: [Int], start: Size, stay: Int) -> Window {
  proved require stay >= 1 and start < daily.size
  proved require every row in chances { row.size == daily.size }
  proved require every day, count in daily { count == reached(chances, day, day) }

  claim start <= result.first <= result.last < min(start + stay, daily.size)
  claim result.reached == reached(chances, result.first, result.last)
  claim if result.reached > 0 { daily[result.first] > 0 and daily[result.last] > 0 }
  claim every end in start..min(start + stay, daily.size) {
    reached(chances, start, end) <= result.reached
  }

  limit = start + min(stay, daily.size - start)
  var first = start, last = limit - 1
  while first < last and daily[first] == 0 { first += 1 }
  while first < last and daily[last] == 0 { last -= 1 }

  // No trial is recoverable on the days that were dropped, so dropping them loses none.
  prove every end in start..limit {
    reached(chances, start, end) <= reached(chances, first, last)
  }

  Window { first, last, reached: count_reached(chances, first, last) }
}

fn count_reached(chances: [List<Bool>], first: Size, last: Size) -> Int {
  proved require first <= last and every row in chances { last < row.size }

  claim result == reached(chances, first, last)

  chances.count(row => row[first..=last].has(true))
}
