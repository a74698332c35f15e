fn hold(count: Count, from: Int, until: Int) -> Hold { Hold { count, from, until } }

test "pieces are free again on the day that a hold ends" {
  supply = Supply { usable: 10, holds: [hold(4, 2, 4), hold(5, 3, 5)] }
  expect [1, 2, 3, 4, 5].map(day => supply.free_on(day)) == [10, 6, 1, 5, 10]
  expect supply.limit(1, 6) == Limit { count: 1, day: 3 }
  expect supply.limit(4, 6) == Limit { count: 5, day: 4 }
}

test "a booking keeps what it had, but only on the days that it had it" {
  supply = Supply { usable: 10, holds: [hold(12, 0, 9)] }
  expect supply.limit(2, 4, had: hold(3, 2, 4)).count == 3
  expect supply.limit(2, 5, had: hold(3, 2, 4)) == Limit { count: 0, day: 4 }
}

test "what a short booking can't use is left for a later one" {
  supply = Supply { usable: 10, holds: [hold(7, 0, 2)] }
  shares = supply.share_out([hold(8, 1, 4), hold(9, 3, 5), hold(2, 3, 4), hold(10, 5, 6)])
  expect shares.map(share => share.count) == [3, 7, 0, 10]
}

expect Supply { usable: 0 }.share_out([]).is_empty()

// Every screen shares out each part, and the server stops a request after ten seconds.
test "two years of a hundred bookings a day are shared out in moments" {
  wanted = List.filled_by(73_000, i => hold(1, i / 100, i / 100 + 2))
  shares = Supply { usable: 199 }.share_out(wanted)
  expect shares.count(share => share.count == 0) == 365
}
