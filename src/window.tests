// Each trial has a letter for each day: R if it's recoverable, and . if not.
fn best_of(trials: [Text], stay: Int) -> Window? {
  best(trials.map(letters => letters.bytes.map(letter => letter == 'R')), 6, stay)
}

test "a trial counts once, however long it's in reach" {
  expect best_of(["RR....", "RR....", "...R..", "....R.", "....R."], 2)
    == Window { first: 3, last: 4, reached: 3 }
}

test "a tie goes to the most chances, and then to the earliest" {
  expect best_of(["R..RRR"], 2) == Window { first: 3, last: 4, reached: 1 }
}

test "a window neither begins nor ends with a day that has no chance" {
  expect best_of([".R....", "...R.."], each(3, 5, Int.max_value()))
    == Window { first: 1, last: 3, reached: 2 }
}

test "there's no window if nothing comes within reach" {
  expect best_of(["......"], 2) is none
  expect best([], 0, 2) is none
}
