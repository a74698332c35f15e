fn hold(count: Count, from: Int, until: Int) -> Hold { Hold { count, from, until } }

test "pieces are free again on the day that a hold ends" {
  supply = Supply { usable: 10, holds: [hold(4, 2, 4), hold(5, 3, 5)] }
  expect [1, 2, 3, 4, 5].map(day => supply.free_on(day)) == [10, 6, 1, 5, 10]
  expect supply.limit(1, 6) == Limit { count: 1, day: 3 }
  expect supply.limit(4, 6) == Limit { count: 5, day: 4 }
}

test "a booking keeps what it had, but only on the days that it had it" {
  supply = Supply { usable: 10, holds: [hold(12, 0, 9)] }
  expect supply.limit(2, 4, had: hold(3, 2, 4)).count == 3
  expect supply.limit(2, 5, had: hold(3, 2, 4)) == Limit { count: 0, day: 4 }
}
