// Random weeks in a busy, careless storeroom. They test what people would be hurt by, without
// repeating how the plan is worked out: a grid that misleads, and a promise that can't be kept.
// Each step is also written in a ledger, whose figures the server's have to match.
import calls { CallError, Edit, Seen }
import random
import server/scenarios { TestClient, wait }
import ./booking_page { BookingPage, PackingRow }
import ./bookings { BookingRow }
import ./catalog { SetDetails }
import ./counts { Step }
import ./equipment { Portion }
import ./grid
import ./helpers {
  cancel, change, finding, hand_out, joined, march, page_of, pick, returning, stocked, undo,
}
import ./ledger { Bin, Ledger }
import ./loans { Tally }
import ./losses
import ./main { play }
import ./order { Item, Order, Terms }
import ./orders
import ./quotes { Quote }
import ./shortages { Effect }
import ./stock { PartDetails }
import ./washing

test "the grid predicts every answer, and every share that's shown can be handed over"
    with scenarios {
  set_time_limit(5m)
  seed = each(0..12)
  play(() => {
    var week = Week(u64(seed))
    for _ in 0..145 {
      week.take_a_step()
      week.check_against_the_ledger()
      week.check_shortages_show()
      week.check_what_going_first_would_do()
      week.check_each_sees_their_own()
    }

    week.check_figures_and_losses()
    week.check_promises_are_kept()
  })
}

// `caterers` is by name, and `today` counts from March 1.
data Week {
  manager: TestClient,
  caterers: Map<Text, TestClient>,
  dice: random.Rng,
  ledger: Ledger,
  today: Int = 1,
}

fn Week.new(seed: u64) -> Week {
  manager = stocked()
  caterers = Map.of(["ann", "bo", "cy"], name => (Text(name), joined(name)))
  bins = Map.of(manager.send(Server.stock.list()), part => {
    (part.id, Bin { owned: part.counts.owned, wash_days: part.wash_days })
  })

  sets: Map<Text, List<Portion>> =
    Map.of(manager.send(Server.catalog.list()), set => (set.id, set.details.contents))
  Week { manager, caterers, dice: random.new(seed), ledger: Ledger { today: march(1), bins, sets } }
}

// Most of these share a part with another.
const set_ids: List<Text> = ["chafer", "soup", "cold", "coffee", "juice", "guest_linen"]
const scarce_parts: List<Text> = ["lid", "water_pan", "urn", "tap"]

fn Week.take_a_step(edit self) {
  match @dice.below(23) {
    0..=4 => @book()
    5 => @next_day()
    6 => @shelve_what_is_due()
    7 => allowing_refusal(() => @correct_stock())
    8 => @change_a_washing_time()
    9 => @change_a_set()
    10 | 11 => @change_an_order()
    12 => @count_a_return()
    13 => @find_missing_pieces()
    14 => @call_off_an_event()
    15 | 16 => @undo_a_cancellation()
    else => allowing_refusal(() => @act_on_a_booking())
  }
}

// A broken rule or a panic isn't a refusal, and fails the test.
fn allowing_refusal(step: fn() fails CallError) {
  step() catch e { expect e.kind is :invalid }
}

// Takes up to three sets, working out from the grid how many of each there's room for.
fn Week.book(edit self) {
  caterer = pick(edit @dice, @caterers.values())
  first = @dice.below(4)
  last = first + @dice.below(3)
  (pickup, due) = (march(@today + first), march(@today + last))
  before = caterer.send(Server.grid.show())
  var rows = before.rows.filter(row => set_ids.has(row.id))
  @dice.shuffle(edit rows)
  rows.truncate(1 + @dice.below(3))

  var items = List<Item>(), taken = Map<Text, Int>()
  for row in rows {
    most = row.parts
        .map(part => {
          free = part.free[first..last + 1].min() else never
          (free - (taken.get(part.id) else 0)) / part.per_set
        })
        .min()
      else never
    if items.is_empty() {
      expect row.cells[first..last + 1].map(cell => cell.sets).min() == most
    }

    too_many = Terms { pickup, due, items: items + [Item { set_id: row.id, quantity: most + 1 }] }
    expect caterer.send(Server.quotes.quote(too_many))?.most.last()?.sets == most
    expect caterer.send(Server.orders.book(Order { terms: too_many, client: "Gala" })) fails e
      and e.message.contains("runs out")
    expect caterer.send(Server.grid.show()) == before
    if most == 0 { continue }

    quantity = pick(edit @dice, [most, most.ceil_div(2), most.ceil_div(4)])
    items.push(Item { set_id: row.id, quantity })
    for part in row.parts { taken.get_or_insert(part.id, 0) += quantity * part.per_set }
  }

  if items.is_empty() { return }
  terms = Terms { pickup, due, items }
  @ledger.book(caterer.send(Server.orders.book(Order { terms, client: "Gala" })), terms)
}

// The form's quote has to foretell the answer, and no change may be the start of a shortage.
fn Week.change_an_order(edit self) {
  before = @current()
  waiting = before.filter(row => row.status is :booked | :to_collect)
  if waiting.is_empty() { return }
  row = pick(edit @dice, waiting)
  caterer = copy @caterers[row.caterer]
  order = page_of(caterer, row.id).order
  changed = Order { ..order, terms: @vary(order.terms) }
  quote = caterer.send(Server.quotes.quote(changed.terms, row.id)) else panic("it has terms")
  if quote.problems.min_by(problem => (fraction_free(problem), copy problem)) is some(problem) {
    expect problem.contains("runs out")
    expect change(caterer, row.id, changed) fails e and e.message.starts_with(problem)
    expect @current() == before
    return
  }

  change(caterer, row.id, changed)
  @ledger.change(row.id, changed.terms)
  @check_quote_was_honest(row.id, changed.terms, quote)
  expect page_of(caterer, row.id).order == changed
  expect short_parts(@current()).all(part_id => short_parts(before).has(part_id))
}

// A problem ends with something like "14 needed, 8 free."
fn fraction_free(problem: Str) -> F64 {
  [.., needed, _, free, _] = problem.words().list() else panic("it's too short")
  (free.to_float() else panic("not a number")) / (needed.to_float() else panic("not a number"))
}

// The form warns, and shows a quantity as too high, just when there isn't enough to go round.
fn Week.check_quote_was_honest(self, id: Str, terms: Terms, quote: Quote) {
  has_room = @ledger.has_room_for(id)
  expect quote.warnings.is_empty() == has_room

  // The sets of a booking that's out can't change, so it's given no numbers.
  if quote.most.is_empty() { return }
  expect terms.items.all(item => {
    quote.most.any(most => most.set_id == item.set_id and item.quantity <= most.sets)
  }) == has_room
}

fn Week.vary(edit self, terms: Terms) -> Terms {
  if @dice.below(3) == 0 {
    pickup = @today + @dice.below(4)
    return Terms { ..terms, pickup: march(pickup), due: march(pickup + @dice.below(3)) }
  }

  // This adds a set, drops one, or changes how many there are.
  set_id = if @dice.below(3) == 0 {
    pick(edit @dice, set_ids)
  } else {
    pick(edit @dice, terms.items).set_id
  }

  had = terms.items.first_where(item => item.set_id == set_id)?.quantity else 0
  var items = terms.items.filter(item => item.set_id != set_id)
  quantity = pick(edit @dice, [0, had / 2, had + 1, had + 3])
  if quantity > 0 or items.is_empty() { items.push(Item { set_id, quantity: max(quantity, 1) }) }
  Terms { ..terms, items }
}

fn Week.change_a_washing_time(edit self) {
  part_id = pick(edit @dice, scarce_parts)
  was = @manager.send(Server.stock.one(part_id)).details
  now = PartDetails { ..was, wash_days: 1 + @dice.below(4) }
  _ = @manager.send(Server.stock.update(part_id, Edit.of(was, now)))
  @ledger.bins[part_id].wash_days = now.wash_days
}

// This adds a part to a set, drops one, or changes how many it takes. No booking may notice.
fn Week.change_a_set(edit self) {
  (before, part_id, count) = (@current(), pick(edit @dice, scarce_parts), @dice.below(3))
  set = pick(edit @dice, @manager.send(Server.catalog.list()).filter(it => set_ids.has(it.id)))
  var contents = set.details.contents.filter(portion => portion.part_id != part_id)
  if count > 0 { contents.push(Portion { part_id, count }) }
  now = SetDetails { ..set.details, contents }
  _ = @manager.send(Server.catalog.update(set.id, Edit.of(set.details, now)))
  @ledger.sets[set.id] = contents
  expect @current() == before
}

fn Week.next_day(edit self) {
  wait(24h)
  @today += 1
  @ledger.today = march(@today)
}

fn Week.shelve_what_is_due(edit self) {
  due = @manager.send(Server.washing.list()).filter(load => load.ready <= march(@today))
  @manager.send(Server.washing.shelve(due.map(load => load.id)))
  @ledger.shelve_what_is_due()
}

fn Week.correct_stock(edit self) {
  part_id = pick(edit @dice, scarce_parts)
  step = pick(edit @dice, [Step.lost, :broke, :found, :repaired])
  count = 1 + @dice.below(3)
  @manager.send(Server.stock.correct(part_id, step, count))
  @ledger.correct(part_id, step, count)
}

fn Week.act_on_a_booking(edit self) {
  rows = @current()
  if rows.is_empty() { return }
  row = pick(edit @dice, rows)
  match (@dice.below(4), row.status) {
    (0, _) => {
      order = page_of(@caterers[row.caterer], row.id).order
      terms = Terms { ..order.terms, due: march(@today + @dice.below(5)) }
      quote = @manager.send(Server.quotes.quote(terms, row.id)) else panic("it has terms")
      expect row.status is not :overdue or quote.problems.is_empty()
      change(@manager, row.id, Order { ..order, terms }) catch e {
        expect not quote.problems.is_empty()
        fail e
      }

      @ledger.change(row.id, terms)
      @check_quote_was_honest(row.id, terms, quote)
    }
    (_, :to_collect) => {
      hand_out(@manager, row.id)
      @ledger.hand_over(row.id)
    }
    (1, :booked) | (_, :not_collected) => {
      cancel(@caterers[row.caterer], row.id)
      @ledger.cancel(row.id)
    }
    (_, :booked) => {
      outcome = @manager.send(Server.shortages.if_served_first(row.id))
      @manager.send(Server.shortages.serve_first(Seen.of(outcome)))
      @ledger.serve_first(row.id)
    }
    else => @count_a_return()
  }
}

fn Week.call_off_an_event(edit self) {
  waiting = @current().filter(row => row.status is :booked | :to_collect)
  if waiting.is_empty() { return }
  row = pick(edit @dice, waiting)
  cancel(pick(edit @dice, [@manager, @caterers[row.caterer]]), row.id)
  @ledger.cancel(row.id)
}

// The ledger has to foretell the answer, and nobody who was waiting may be the worse for it.
fn Week.undo_a_cancellation(edit self) {
  if @ledger.canceled.is_empty() { return }

  // It's one of the last two, as the older ones have mostly lapsed.
  id = pick(
    edit @dice,
    @ledger.canceled[max(@ledger.canceled.size - 2, 0)..].map(entry => entry.id),
  )
  (page, before) = (page_of(@manager, id), @current())
  is_in_time = march(@today) <= page.row.due
  person = pick(edit @dice, [@manager, @caterers[page.row.caterer]])
  expect page.offers_undoing == is_in_time
  var undone = copy @ledger
  undone.undo(id)
  if not is_in_time or not undone.has_room_for(id) {
    reason = if is_in_time { "runs out" } else { "return day has passed" }
    expect undo(person, id) fails e and e.message.contains(reason)
    expect page_of(@manager, id) == page and @current() == before
    return
  }

  undo(person, id)
  @ledger = undone
  expect page_of(person, id).order == page.order
  expect @current().filter(row => row.id != id) == before
}

// Up to two parts aren't all back whole. However short that leaves others, it isn't refused.
fn Week.count_a_return(edit self) {
  loans = @current().filter(row => row.status is :out | :due_back | :overdue)
  if loans.is_empty() { return }
  id = pick(edit @dice, loans).id
  var parts = copy page_of(@manager, id).outstanding.pieces
  was_out = parts.sum(out => out.count)
  @dice.shuffle(edit parts)
  parts.truncate(1 + @dice.below(2))

  var tallies = List<Tally>()
  for out in parts {
    back = out.count * @dice.below(4) / 4
    to_come = pick(edit @dice, [0, (out.count - back) / 2, out.count - back])
    tallies.push(Tally { part_id: out.part_id, back, broken: back / 3, to_come })
  }

  day = march(@today + @dice.below(4))
  counting = returning(@manager, id, tallies, day)
  if tallies.sum(tally => tally.to_come) == was_out {
    expect @manager.send(counting) fails e and e.message.starts_with("Everything is still to come")
    return
  }

  @manager.send(counting) catch e { panic("a fair count was refused: {e.message}") }
  @ledger.count_return(id, tallies, day)
}

fn Week.find_missing_pieces(edit self) {
  keys = @ledger.slips.keys().filter(key => @ledger.slips[key].missing > 0)
  if keys.is_empty() { return }
  (id, part_id) = pick(edit @dice, keys)
  most = min(@ledger.slips[(id, part_id)].missing, @ledger.bins[part_id].missing)
  expect @manager.send(finding(@manager, id, most + 1, part_id: part_id)) fails e
    and e.message.contains("has only")
  if most == 0 { return }

  count = 1 + @dice.below(most)
  broken = @dice.below(count + 1)
  @manager.send(finding(@manager, id, count, broken: broken, part_id: part_id))
  @ledger.turn_up(id, part_id, count, broken)
}

// The manager is shown each booking whose share would change, and just how.
fn Week.check_what_going_first_would_do(self) {
  last = @current().last_where(row => not row.short.is_empty()) else return
  outcome = @manager.send(Server.shortages.if_served_first(last.id))
  expect outcome.own.id == last.id and outcome.others.all(other => other.id != last.id)
  var decided = copy @ledger
  decided.serve_first(last.id)
  before = @ledger.pack()
  for id, after in decided.pack() {
    effect = ([outcome.own] + outcome.others).first_where(it => it.id == id)
    expect (effect is none) == (id != outcome.own.id and after == before[id])
    Effect { gains, loses, sets, .. } = effect else continue
    var foretold = copy before[id].pieces
    for gain in gains { foretold[gain.part_id] += gain.count }
    for loss in loses { foretold[loss.part_id] -= loss.count }
    expect foretold == after.pieces
    expect sets.map(set => (set.before, set.after))
      == after.sets
        .map((set_id, whole) => (before[id].sets[set_id], whole))
        .filter(((had, gets)) => had != gets)
  }
}

fn Week.current(self) -> List<BookingRow> { @manager.send(Server.bookings.current()) }

fn Week.check_against_the_ledger(self) {
  for part in @manager.send(Server.stock.list()) { expect part.counts == @ledger.counts(part.id) }

  for row in @manager.send(Server.grid.show()).rows {
    for part in row.parts { expect part.free == @ledger.bookable(part.id) }
    for day, cell in row.cells {
      scarcest = row.parts.min_by(part => part.free[day] / part.per_set) else never
      expect cell.sets == scarcest.free[day] / scarcest.per_set
      expect cell.is_short or cell.part == scarcest.name
    }
  }

  expect @current().map(row => row.id).sorted() == @ledger.entries.map(entry => entry.id).sorted()
  trolleys = @ledger.pack()
  for entry in @ledger.entries {
    page = page_of(@manager, entry.id)
    expect page.row.due == entry.terms.due
    if entry.lent is not none { @check_figures(page) }
    expect page.row.short_sets.map(it => (it.set_id, it.whole, it.booked))
      == entry.terms.items
        .map(item => {
          whole = trolleys.get(entry.id)?.sets.get(item.set_id) else item.quantity
          (item.set_id, whole, Int(item.quantity))
        })
        .filter(((_, whole, booked)) => whole < booked)
    expect Map.of(page.packing, row => (row.part_id, row.gets))
      == (entry.lent else trolleys[entry.id].pieces)
  }
}

fn Week.check_figures(self, page: BookingPage) {
  for row in page.packing {
    slip = @ledger.slips[(page.row.id, row.part_id)]
    expect (row.out, row.returned, row.broken, row.missing)
      == (slip.out, slip.sound, slip.broken, slip.missing)
  }
}

fn Week.check_figures_and_losses(edit self) {
  from = march(1 + @dice.below(3))
  to = march(@today - @dice.below(2))
  var lost = Map<(Text, Text), (Int, Int)>()
  for (id, part_id), slip in @ledger.slips {
    page = page_of(@manager, id)
    @check_figures(page)
    if slip.pickup < from or slip.pickup > to or (slip.broken, slip.missing) == (0, 0) { continue }
    (broken, missing) = lost.get((page.row.caterer, part_id)) else (0, 0)
    lost[(page.row.caterer, part_id)] = (broken + slip.broken, missing + slip.missing)
  }

  totals = @manager.send(Server.losses.totals(from, to)).rows
  expect Map.of(totals, row => ((row.caterer, row.part_id), (row.broken, row.missing))) == lost
  for name, caterer in @caterers {
    expect caterer.send(Server.losses.totals(from, to)).rows
      == totals.filter(row => row.caterer == name)
  }
}

fn short_parts(rows: [BookingRow]) -> List<Text> {
  rows.flat_map(row => row.short.map(shortage => shortage.part_id))
}

// A part that's no longer in any set has no cell to show its shortage in.
fn Week.check_shortages_show(self) {
  short = short_parts(@current())
  for row in @caterers["ann"].send(Server.grid.show()).rows {
    expect row.cells.any(cell => cell.is_short) == row.parts.any(part => short.has(part.id))
  }
}

fn Week.check_each_sees_their_own(self) {
  rows = @current()
  for name, caterer in @caterers {
    expect caterer.send(Server.bookings.current()) == rows.filter(row => row.caterer == name)
  }
}

// From here on, nothing is lost and everyone is on time, which for an overdue loan is the day that
// it's now expected. A wash that's already late is only shelved in the evening.
fn Week.check_promises_are_kept(edit self) {
  return_days = Map.of(@current(), row => (row.id, row.expected else row.due))
  promised = Map.of(@current(), row => (row.id, page_of(@caterers[row.caterer], row.id).packing))
  for _ in 0..5 {
    loads = @manager.send(Server.washing.list()).filter(load => load.ready == march(@today))
    @manager.send(Server.washing.shelve(loads.map(load => load.id)))
    for row in @current() {
      if row.status is not :to_collect or promised[row.id].all(it => it.gets == 0) { continue }
      hand_out(@manager, row.id)
      expect page_of(@caterers[row.caterer], row.id).packing
        == promised[row.id].map(it => PackingRow { ..it, out: it.gets })
    }

    for row in @current() {
      if row.status is not :due_back | :overdue or return_days[row.id] != march(@today) { continue }
      @manager.send(returning(@manager, row.id))
    }

    @shelve_what_is_due()
    @next_day()
  }
}
