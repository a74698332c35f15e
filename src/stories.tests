// Openings that the scenes of several files start from.
import calls { ExportCall }
import server/scenarios { TestClient, wait }
import ./bookings
import ./counts { Count }
import ./helpers { cancel, chafers, hand_out, joined, march, order_of, page_of, returning, stocked }
import ./loans { Tally }
import ./order { Order }
import ./orders
import ./storeroom
import ./washing

// ## A weekend's loan

// It's Saturday 6 March. Ann's booking A, for 14 chafing dishes, went out yesterday and is due
// today. Bo's B has 10 on Sunday, his C has 12 on Tuesday, and his D has 12 next Saturday.
pub data Weekend {
  manager: TestClient,
  ann: TestClient,
  bo: TestClient,
  a: Text,
  b: Text,
  c: Text,
  d: Text,
}

pub fn Weekend.new() -> Weekend {
  (manager, ann, bo) = (stocked(), joined("ann"), joined("bo"))
  a = ann.send(chafers(14, 5, 6, "A"))
  (b, c, d) = (
    bo.send(chafers(10, 7, 7, "B")),
    bo.send(chafers(12, 9, 9, "C")),
    bo.send(chafers(12, 13, 13, "D")),
  )
  wait(96h)
  hand_out(manager, a)
  wait(24h)
  Weekend { manager, ann, bo, a, b, c, d }
}

// A count of A in which everything but the lids is back whole.
pub fn Weekend.counting(
  self,
  back: Count,
  broken: Count = 0,
  to_come: Count = 0,
  day: Int? = none,
) -> ExportCall<()> {
  returning(
    @manager,
    @a,
    [Tally { part_id: "lid", back, broken, to_come }],
    day.map(it => march(it)),
  )
}

// All of A is back but ten lids, which are to come on Monday.
pub fn Weekend.without_ten_lids() -> Weekend {
  weekend = Weekend()
  weekend.manager.send(weekend.counting(4, to_come: 10, day: 8))
  weekend
}

// Each morning, the manager shelves the wash that's due.
pub fn Weekend.go_to(self, day: Int) {
  while @manager.send(Server.storeroom.calendar()).today < march(day) {
    wait(24h)
    today = @manager.send(Server.storeroom.calendar()).today
    due = @manager.send(Server.washing.list()).filter(load => load.ready <= today)
    @manager.send(Server.washing.shelve(due.map(load => load.id)))
  }
}

// Each of Bo's bookings that's short, as in "B: 4 of 10".
pub fn Weekend.short(self) -> List<Text> {
  @bo.send(Server.bookings.current())
    .flat_map(row => row.short_sets.map(it => "{row.client}: {it.whole} of {it.booked}"))
}

// ## A wedding

// The only booking is Ann's A, from Friday to Saturday.
pub data Wedding { manager: TestClient, ann: TestClient, a: Text }

pub fn okafor_order() -> Order {
  Order { ..order_of([(14, "chafer"), (2, "plates")], 5, 6, "Okafor wedding"), note: "Side door" }
}

pub fn Wedding.new() -> Wedding {
  (manager, ann) = (stocked(), joined("ann"))
  a = ann.send(Server.orders.book(okafor_order()))
  Wedding { manager, ann, a }
}

pub fn Wedding.canceled() -> Wedding {
  wedding = Wedding()
  cancel(wedding.ann, wedding.a)
  wedding
}

// Who did what to A, oldest first, by the first word of each line.
pub fn Wedding.history(self) -> List<Text> {
  page_of(@manager, @a).history.reversed().map(past => "{past.by}: {past.text.cut(' ').0}")
}
