// Saved rows that are written out by hand, for the tests that need no server.
import time { Date }
import server/private_rows { Private }
import ./booking { Booking, Client, Event, Line, Loan }
import ./counts { Counts }
import ./equipment { EquipmentSet, Part, Portion, Quantity, WashLoad }
import ./state { State }

// It's day 0. There are ten lids, which take two days to wash, and Ann has six for days 5 and 6.
// There are ten pans too. She has three of those out until tomorrow, and one that's overdue.
pub fn sample_state() -> State {
  var sample = State {}
  sample.parts.insert("lid", lid(Counts { owned: 10, shelved: 10 }))
  sample.sets.insert("lids", lids_set)
  sample.bookings.insert("first", anns)
  sample.clients.insert("first", client_of("ann"))
  sample.events.insert(("first", "1"), Event { at: Moment.epoch(), user_id: "ann", text: "Booked" })
  sample.parts.insert("pan", pan(Counts { owned: 10, shelved: 6, out: 4 }))
  sample.bookings.insert("lent", lent)
  sample.loans.insert(("lent", "pan"), Loan { part_id: "pan", taken: 3, out: 3 })
  sample.bookings.insert("overdue", overdue)
  sample.loans.insert(("overdue", "pan"), Loan { part_id: "pan", taken: 1, out: 1 })
  sample.bookings.insert("dropped", dropped)
  sample.parts.insert("urn", urn(urns))
  sample.wash.insert("load", two_urns(1))
  sample
}

pub const anns = Booking { ..lids_for("ann", 6, 5, 6), turn: 0 }
pub const lent = Booking { ..lids_for("ann", 1, 0, 1), lines: [pans(3)], turn: 1, stage: :out }
pub const overdue = Booking { ..lids_for("ann", 1, -2, -1), lines: [pans(1)], turn: 2, stage: :out }
pub const dropped = Booking { ..anns, turn: 3, stage: :canceled }
const lids_set = EquipmentSet { name: "Lids", category: "Buffet", contents: anns.lines[0].contents }
pub const next_turn = 4
pub const urns = Counts { owned: 8, shelved: 2, washing: 2, broken: 2, missing: 2 }

pub fn urn(counts: Counts) -> Part { Part { name: "Urn", wash_days: 2, counts } }

pub fn two_urns(ready: Int) -> WashLoad {
  WashLoad { part_id: "urn", count: 2, ready: Date.from_day_number(ready) }
}

pub fn pan(counts: Counts) -> Part { Part { name: "Pan", wash_days: 1, counts } }

pub fn pans(quantity: Quantity) -> Line {
  Line { set_id: "pans", quantity, contents: [Portion { part_id: "pan", count: 1 }] }
}

pub fn lid(counts: Counts) -> Part { Part { name: "Lid", wash_days: 2, counts } }

pub fn client_of(owner: Str) -> Private<Client> {
  Private(owner, Client { name: "Wedding", note: "" })
}

pub fn lids_for(caterer_id: Str, quantity: Quantity, pickup: Int, due: Int) -> Booking {
  Booking {
    caterer_id,
    pickup: Date.from_day_number(pickup),
    due: Date.from_day_number(due),
    lines: [Line { set_id: "lids", quantity, contents: [Portion { part_id: "lid", count: 1 }] }],
    turn: next_turn,
  }
}
