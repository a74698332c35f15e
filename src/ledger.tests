// The manager's Monday arithmetic, done slowly on paper from what people did. It's written from
// NOTES.md, and shares no code with the server. The random weeks in plan.tests keep one, and
// compare it with the server after each step.
import time { Date }
import ./counts { Counts }
import ./equipment { Portion }
import ./loans { Tally }
import ./order { Terms }

pub data Ledger {
  today: Date,
  bins: Map<Text, Bin>,  // by part
  sets: Map<Text, List<Portion>>,
  loads: List<Load> = [],
  entries: List<Entry> = [],  // the open bookings, in turn
  canceled: List<Entry> = [],
  slips: Map<(Text, Text), Slip> = Map(),  // by booking and part
}

// What has become of the pieces of one part that a booking was handed.
pub data Slip { pickup: Date, out: Int, sound: Int = 0, broken: Int = 0, missing: Int = 0 }

// The pieces that are out or washing are those of the slips and the loads.
pub data Bin { owned: Int, wash_days: Int, broken: Int = 0, missing: Int = 0 }

pub data Load { part_id: Text, count: Int, ready: Int }

// `sets` has each set's contents as they were when the last of it was added, and `lent` what was
// handed over.
pub data Entry {
  id: Text,
  terms: Terms,
  sets: Map<Text, List<Portion>>,
  lent: Map<Text, Int>? = none,
}

// ## What people do

fn Ledger.place_of(self, id: Str) -> Int {
  @entries.find_where(entry => entry.id == id) else panic("it's open")
}

pub fn Ledger.book(edit self, id: Str, terms: Terms) {
  @entries.push(Entry { id, terms, sets: Map() })
  @write_terms(@entries.size - 1, terms)
}

// Whoever asked last for a piece is last in turn.
pub fn Ledger.change(edit self, id: Str, terms: Terms) {
  place = @place_of(id)
  before = @entries[place].pieces_by_day()
  @write_terms(place, terms)
  if @entries[place].pieces_by_day().any((key, count) => count > (before.get(key) else 0)) {
    entry = @entries.remove(place)
    @entries.push(entry)
  }
}

fn Ledger.write_terms(edit self, place: Int, terms: Terms) {
  @entries[place].sets = Map.of(terms.items, item => {
    had = @entries[place].terms.items.first_where(it => it.set_id == item.set_id)?.quantity else 0
    promised = if item.quantity <= had { @entries[place].sets.get(item.set_id) } else { none }
    (item.set_id, copy (promised else @sets[item.set_id]))
  })

  @entries[place].terms = terms
}

pub fn Ledger.cancel(edit self, id: Str) { @canceled.push(@entries.remove(@place_of(id))) }

// It comes back with the sets that it had, and is the last to have asked for its pieces.
pub fn Ledger.undo(edit self, id: Str) {
  place = @canceled.find_where(entry => entry.id == id) else panic("it's canceled")
  @entries.push(@canceled.remove(place))
}

pub fn Ledger.serve_first(edit self, id: Str) {
  entry = @entries.remove(@place_of(id))
  @entries.insert(0, entry)
}

pub fn Ledger.hand_over(edit self, id: Str) {
  lent = @gets(id)
  pickup = @entries[@place_of(id)].terms.pickup
  for part_id, out in lent { @slips[(id, part_id)] = Slip { pickup, out } }
  @entries[@place_of(id)].lent = lent
}

// Every part but the tallies' comes back whole, and what's to come is due on `day`.
pub fn Ledger.count_return(edit self, id: Str, tallies: [Tally], day: Date) {
  for part_id in @gets(id).keys() {
    var slip = @slips[(id, part_id)]
    tally = tallies.first_where(it => it.part_id == part_id) else Tally { part_id, back: slip.out }
    missing = slip.out - tally.back - tally.to_come
    slip.out = tally.to_come
    slip.missing += missing
    @slips[(id, part_id)] = slip
    @bins[part_id].missing += missing
    @take_in(id, part_id, tally.back, tally.broken)
  }

  if tallies.any(tally => tally.to_come > 0) {
    @entries[@place_of(id)].terms.due = day
  } else {
    @entries.retain(entry => entry.id != id)
  }
}

pub fn Ledger.turn_up(edit self, id: Str, part_id: Str, count: Int, broken: Int) {
  @slips[(id, part_id)].missing -= count
  @bins[part_id].missing -= count
  @take_in(id, part_id, count, broken)
}

fn Ledger.take_in(edit self, id: Str, part_id: Str, count: Int, broken: Int) {
  @slips[(id, part_id)].sound += count - broken
  @slips[(id, part_id)].broken += broken
  @bins[part_id].broken += broken
  @wash(part_id, count - broken)
}

pub fn Ledger.correct(edit self, part_id: Str, step: counts.Step, count: Int) {
  is_back = step is :found | :repaired
  away = if is_back { -count } else { count }
  if step is :lost | :found {
    @bins[part_id].missing += away
  } else {
    @bins[part_id].broken += away
  }

  if is_back { @wash(part_id, count) }
}

fn Ledger.wash(edit self, part_id: Str, count: Int) {
  @loads.push(Load { part_id, count, ready: @today.day_number() + @bins[part_id].wash_days })
}

pub fn Ledger.shelve_what_is_due(edit self) {
  today = @today.day_number()
  @loads.retain(load => load.ready > today)
}

// ## What they should then see

pub fn Ledger.counts(self, part_id: Str) -> Counts {
  Bin { owned, broken, missing, .. } = @bins[part_id]
  out = @entries.sum(entry => @out_with(entry, part_id))
  washing = @loads.sum(load => if load.part_id == part_id { load.count } else { 0 })
  Counts { owned, shelved: owned - out - washing - broken - missing, out, washing, broken, missing }
}

// How many pieces could be picked up and returned on each of the next two weeks' days.
pub fn Ledger.bookable(self, part_id: Str) -> List<Int> {
  left = @unpromised(part_id)
  List.filled_by(14, day => max(left[day..day + @bins[part_id].wash_days].min() else 0, 0))
}

// Whether there's enough for everyone of each piece that a booking holds, on each of its days.
pub fn Ledger.has_room_for(self, id: Str) -> Bool {
  entry = @entries[@place_of(id)]
  entry.needs().all((part_id, needed) => {
    count = if entry.lent is none { needed } else { @out_with(entry, part_id) }
    left = @unpromised(part_id)
    count == 0 or @days_of(entry, part_id).all(day => left[day] >= 0)
  })
}

// What a booking has been handed, or else its share, by part.
pub fn Ledger.gets(self, id: Str) -> Map<Text, Int> {
  copy @entries[@place_of(id)].lent else copy @pack()[id].pieces
}

// What's put aside for a waiting booking: its whole sets by set, and all of its pieces by part.
pub data Trolley { sets: Map<Text, Int>, pieces: Map<Text, Int> }

// Packs one set at a time for as long as there's a whole one, and then one piece at a time.
pub fn Ledger.pack(self) -> Map<Text, Trolley> {
  var left = Map.of(@bins.keys(), part_id => (copy part_id, @on_hand(part_id)))
  var trolleys = Map<Text, Trolley>()
  for entry in @waiting() {
    var trolley = Trolley {
      sets: Map.of(entry.terms.items, item => (item.set_id, 0)),
      pieces: Map.of(entry.needs().keys(), part_id => (copy part_id, 0)),
    }

    for item in entry.terms.items {
      while trolley.sets[item.set_id] < item.quantity
          and @load(edit trolley, edit left, entry, entry.sets[item.set_id]) {
        trolley.sets[item.set_id] += 1
      }
    }

    trolleys[entry.id] = trolley
  }

  for entry in @waiting() {
    for part_id, needed in entry.needs() {
      for _ in trolleys[entry.id].pieces[part_id]..needed {
        _ = @load(edit trolleys[entry.id], edit left, entry, [Portion { part_id, count: 1 }])
      }
    }
  }

  trolleys
}

// Takes all of these pieces if they're left on each of the booking's days, or else takes none.
fn Ledger.load(
  self,
  edit trolley: Trolley,
  edit left: Map<Text, List<Int>>,
  entry: Entry,
  portions: [Portion],
) -> Bool {
  for Portion { part_id, count } in portions {
    if @days_of(entry, part_id).any(day => left[part_id][day] < count) { return false }
  }

  for Portion { part_id, count } in portions {
    for day in @days_of(entry, part_id) { left[part_id][day] -= count }
    trolley.pieces[part_id] += count
  }

  true
}

fn Entry.needs(self) -> Map<Text, Int> {
  var needed = Map<Text, Int>()
  for item in @terms.items {
    for portion in @sets[item.set_id] {
      needed[portion.part_id] = (needed.get(portion.part_id) else 0) + item.quantity * portion.count
    }
  }

  needed
}

fn Entry.pieces_by_day(self) -> Map<(Text, Int), Int> {
  var pieces = Map<(Text, Int), Int>()
  for part_id, count in @needs() {
    for day in @terms.pickup.day_number()..=@terms.due.day_number() {
      pieces[(part_id, day)] = count
    }
  }

  pieces
}

fn Ledger.out_with(self, entry: Entry, part_id: Str) -> Int {
  @slips.get((entry.id, part_id))?.out else 0
}

fn Ledger.waiting(self) -> List<Entry> { @entries.filter(entry => entry.lent is none) }

// From here on, a day is a number of days from today.
const all_days: List<Int> = List.filled_by(28, day => day)

// The clean pieces that would be in the storeroom on each day, if nothing more went out.
fn Ledger.on_hand(self, part_id: Str) -> List<Int> {
  bin = @bins[part_id]
  var left = all_days.map(_ => bin.owned - bin.broken - bin.missing)
  for load in @loads.filter(it => it.part_id == part_id) {
    ready = load.ready - @today.day_number()
    for day in 0..(if ready < 0 { 1 } else { ready }) { left[day] -= load.count }
  }

  for entry in @entries {
    for day in @days_of(entry, part_id) { left[day] -= @out_with(entry, part_id) }
  }

  left
}

// What would be left on each day if every booking got all that it asked for.
fn Ledger.unpromised(self, part_id: Str) -> List<Int> {
  var left = @on_hand(part_id)
  for entry in @waiting() {
    for day in @days_of(entry, part_id) { left[day] -= entry.needs().get(part_id) else 0 }
  }

  left
}

fn Ledger.days_of(self, entry: Entry, part_id: Str) -> List<Int> {
  pickup = entry.terms.pickup.day_number() - @today.day_number()
  due = entry.terms.due.day_number() - @today.day_number()
  if due < 0 and entry.lent is none { return [] }

  // A loan that was due three days ago is expected in three days.
  all_days.filter(day => pickup <= day < due.abs() + @bins[part_id].wash_days)
}
