// The arithmetic of one part's pieces over time. A day here is a number, from `Date.day_number`.
import ./counts { Count }

// Later than any date.
pub const forever = Int.max_value()

// Pieces that are spoken for from one day up to, but not including, another.
pub data Hold { count: Count = 0, from: Int = 0, until: Int = 0 }

pub fn Hold.count_on(self, day: Int) -> Count {
  if @from <= day < @until { @count } else { 0 }
}

// `usable` is every piece that isn't broken or missing.
pub data Supply { usable: Count, holds: List<Hold> = [] }

spec fn held_on(holds: [Hold], day: Int) -> Int {
  holds.sum(hold => if hold.from <= day < hold.until { hold.count } else { 0 })
}

pub spec fn Supply.spare_on(self, day: Int) -> Int { @usable - held_on(@holds, day) }

// This is negative on a day for which more has been promised than there now is.
pub fn Supply.free_on(self, day: Int) -> Int {
  claim result == @spare_on(day)

  @usable - @holds.sum(hold => hold.count_on(day))
}

// The most that can be taken for a run of days, and a day that allows no more.
pub data Limit { count: Count, day: Int }

// A booking that's being changed can keep what it `had` on each day, even if that has since run
// short. Otherwise a short booking couldn't be cut by a little, or have its note corrected.
pub fn Supply.limit(self, from: Int, until: Int, had: Hold = Hold {}) -> Limit {
  require from < until

  // It never offers a piece that's taken, and never holds back one that's free on every day.
  claim every day in from..until {
    result.count <= @spare_on(day) or result.count <= had.count_on(day)
  }

  claim from <= result.day < until
  claim result.count >= @spare_on(result.day) and result.count >= had.count_on(result.day)

  var tightest = @limit_on(from, had)
  for day in from..until {
    limit = @limit_on(day, had)
    if limit.count < tightest.count { tightest = limit }
  }

  tightest
}

fn Supply.limit_on(self, day: Int, had: Hold) -> Limit {
  Limit { count: max(@free_on(day), had.count_on(day)), day }
}

// What's left of a supply while it's shared out. Each day from today on is counted once and then
// kept up to date, so a booking costs the same however many are ahead of it.
pub data Remainder { supply: Supply, today: Int, counted: List<Int> = [] }

pub spec fn Remainder.spare_on(self, day: Int) -> Int {
  @counted.get(day - @today) else @supply.spare_on(day)
}

fn Remainder.free_on(self, day: Int) -> Int {
  claim result == @spare_on(day)

  @counted.get(day - @today) else @supply.free_on(day)
}

pub fn Remainder.most_for(self, request: Hold) -> Count {
  claim result <= request.count
  claim every day in request.from..request.until { result <= max(0, @spare_on(day)) }
  claim result == request.count
    or any day in request.from..request.until { result >= @spare_on(day) }

  var most = request.count
  for day in request.from..request.until { most = @free_on(day).clamp(0, most) }
  most
}

pub fn Remainder.deduct(edit self, share: Hold) {
  claim every day: Int {
    @spare_on(day) == (old self).spare_on(day) - share.count_on(day)
  }

  for day in @today + @counted.size..share.until { @counted.push(@supply.free_on(day)) }
  for day in share.from..share.until {
    invariant every other: Int {
      @spare_on(other)
        == (old self).spare_on(other) - if other < day { share.count_on(other) } else { 0 }
    }

    @counted[day - @today] -= share.count
  }
}
