import ./fixtures { august, date, moment }

const first_noon = moment("2027-08-01T12:00:00Z")

test "the first date is that of the first noon that isn't before the fix" {
  expect dates(first_noon - each(0s, 1us, 24h - 1us), [], 2) == august(2)
  expect dates(first_noon + 1us, [], 1) == [date("2027-08-02")]
  expect dates(moment("1893-09-22T13:00:00Z"), [], 1) == [date("1893-09-23")]
}

test "the forecast lasts until the first grid ends, unless its days are given" {
  expect dates(first_noon, [first_noon + 240h, first_noon + 48h], none) == august(3)
  expect dates(first_noon, [first_noon + 47h], none) == august(2)
  expect dates(first_noon, [first_noon + 47h], 5) == august(5)
}

test "a forecast with no days, no end or no such dates is refused" {
  expect dates(first_noon, [first_noon - 1s], none) fails Problem { .. }
  expect dates(first_noon, [], none) fails Problem { .. }
  expect dates(first_noon, [], Int.max_value()) fails Problem { .. }
  expect dates(moment("9999-12-31T12:00:00Z"), [], 1) == [date("9999-12-31")]
  expect dates(moment("9999-12-31T12:00:01Z"), [], 1) fails Problem { .. }
}
