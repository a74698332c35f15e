// What the scenes share, so that no file of tests has to import another. stories.tests has the
// longer openings.
//
// `Server.FILE.NAME(…)` makes the call that the page would. A client's `send` sends it and returns
// the result, or fails as it would on the page. `post_call` returns the whole reply. A helper whose
// name ends in "ing" only makes its call, so that a test can send it late, twice or in a race.
import calls { Edit, ExportCall, Seen }
import random
import test_tabs { BrowserTab, css }
import time { Date }
import server/scenarios {
  Checkpoint, TestClient, anonymous, as_user, becomes_true, checkpoint, last_as_reply,
}
import ../share/days
import ./account
import ./booking_page { BookingPage }
import ./bookings
import ./counts { Count, Counts }
import ./equipment { Quantity }
import ./finds { Figures, Find }
import ./grid
import ./loans { Handover, ReturnCount, Tally }
import ./order { Item, Order, Terms }
import ./orders
import ./people
import ./reset
import ./roles { Role }
import ./sample
import ./stock

// ## People

// The settings in `play` add an admin, who is `signed_in("admin")`.
pub fn signed_in(name: Str) -> TestClient {
  signing_in = Server.account.sign_in("{name}@example.com", "a-password")
  as_user(name).with_login(anonymous().post_call(signing_in))
}

// Returns the code in their link, which they haven't used yet.
pub fn invite(manager: TestClient, name: Str, role: Role = :caterer) -> Text {
  since = checkpoint()
  manager.send(Server.people.invite(name, "{name}@example.com", role))
  mailed_code(name, since)
}

// Someone who has accepted the admin's invitation, and signed in.
pub fn joined(name: Str, role: Role = :caterer) -> TestClient {
  code = invite(signed_in("admin"), name, role)
  anonymous().send(Server.reset.set_password(code, "a-password"))
  signed_in(name)
}

pub fn id_of(staff: TestClient, name: Str) -> Text {
  everyone = staff.send(Server.people.list())
  copy (everyone.first_where(it => it.email == "{name}@example.com") else panic("not listed")).id
}

// Returns the code in the newest mail to them, which starts with a link that ends in it.
pub fn mailed_code(name: Str, since: Checkpoint) -> Text {
  to_them: Text = "MAIL {name.lower_ascii()}@example.com"
  expect becomes_true(20s, () => not since.outgoing_calls(to_them).is_empty())
  line = copy last_as_reply(since.outgoing_calls(to_them)).body.lines()[0]
  Text(line.cut('#').1 else panic("it has a link"))
}

// ## The stock

// Loads the sample catalog, and returns the manager.
pub fn stocked() -> TestClient {
  manager = signed_in("admin")
  manager.send(Server.sample.load())
  manager
}

pub fn lose(manager: TestClient, count: Count, part_ids: [Str]) {
  for part_id in part_ids { manager.send(Server.stock.correct(part_id, :lost, count)) }
}

pub fn lids(manager: TestClient) -> Counts { manager.send(Server.stock.one("lid")).counts }

// ## Bookings

// A scene starts on Monday, March 1.
pub fn march(day: Int) -> Date { days.plus(Date { year: 2027, month: 3, day: 1 }, day - 1) }

pub fn order_of(items: [(Quantity, Str)], pickup: Int, due: Int, client: Str = "Wedding") -> Order {
  listed = items.map(((quantity, set_id)) => Item { set_id, quantity })
  Order { terms: Terms { pickup: march(pickup), due: march(due), items: listed }, client }
}

pub fn chafers(
  quantity: Quantity,
  pickup: Int,
  due: Int,
  client: Str = "Wedding",
) -> ExportCall<Text> {
  Server.orders.book(order_of([(quantity, "chafer")], pickup, due, client))
}

pub fn book(caterer: TestClient, client: Str, items: [(Quantity, Str)], day: Int = 1) -> Text {
  caterer.send(Server.orders.book(order_of(items, day, day, client)))
}

pub fn page_of(person: TestClient, id: Str) -> BookingPage {
  person.send(Server.booking_page.show(id))
}

pub fn changing(person: TestClient, id: Str, order: Order) -> ExportCall<Order> {
  Server.orders.change(id, Edit.of(page_of(person, id).order, order))
}

pub fn change(person: TestClient, id: Str, order: Order) {
  _ = person.send(changing(person, id, order))
}

pub fn cancel(person: TestClient, id: Str) {
  person.send(Server.orders.cancel(Seen.of(page_of(person, id).snapshot)))
}

pub fn undoing(person: TestClient, id: Str) -> ExportCall<()> {
  Server.orders.undo_cancellation(Seen.of(page_of(person, id).snapshot))
}

pub fn undo(person: TestClient, id: Str) { person.send(undoing(person, id)) }

// The chafing dishes that the grid offers on each day from `first` through `last`.
pub fn chafers_left(person: TestClient, first: Int, last: Int) -> List<Int> {
  rows = person.send(Server.grid.show(march(first))).rows
  chafer = rows.first_where(row => row.id == "chafer") else panic("it's in the sample")
  chafer.cells[..last - first + 1].map(cell => cell.sets)
}

// ## Loans

pub fn handing_over(manager: TestClient, id: Str) -> ExportCall<()> {
  shown = page_of(manager, id)
  Server.loans.hand_over(Seen.of(Handover { snapshot: shown.snapshot, packing: shown.packing }))
}

pub fn hand_out(manager: TestClient, id: Str) { manager.send(handing_over(manager, id)) }

// Everything comes back whole, apart from the parts in `exceptions`.
pub fn returning(
  manager: TestClient,
  id: Str,
  exceptions: [Tally] = [],
  day: Date? = none,
) -> ExportCall<()> {
  shown = page_of(manager, id)
  tallies = shown.packing.filter(row => row.out > 0).map(row => {
    exceptions.first_where(it => it.part_id == row.part_id)
      else Tally { part_id: row.part_id, back: row.out }
  })

  Server.loans.count_return(Seen.of(shown.outstanding), ReturnCount { tallies, day })
}

pub fn finding(
  manager: TestClient,
  id: Str,
  count: Count,
  broken: Count = 0,
  part_id: Str = "lid",
) -> ExportCall<()> {
  seen = Seen.of(Figures { id, packing: page_of(manager, id).packing })
  Server.finds.record(seen, Find { part_id, count, broken })
}

// A booking's lids: handed over, still out, back sound, broken and missing.
pub fn lids_of(person: TestClient, id: Str) -> List<Int> {
  row = page_of(person, id).packing.first_where(it => it.part_id == "lid") else panic("it has lids")
  [row.gets, row.out, row.returned, row.broken, row.missing]
}

// ## Shortages

// Each short booking's client and what it lacks, as in "Rotary: 2 Lid".
pub fn short_list(person: TestClient) -> List<Text> {
  person.send(Server.bookings.current())
    .flat_map(row => row.short.map(it => "{row.client}: {it.count} {it.part}"))
}

// A booking's share, or what it was handed, as in "18 Frame, 14 Lid".
pub fn share_of(person: TestClient, id: Str) -> Text {
  page_of(person, id).packing.map(row => "{row.gets} {row.part}").join(", ")
}

// The sets that a booking gets too few of, as in "14 of 18 Chafing dish".
pub fn too_few(person: TestClient, id: Str) -> List<Text> {
  page_of(person, id).row.short_sets.map(it => "{it.whole} of {it.booked} {it.set}")
}

// ## The page

pub fn sign_in_by_form(tab: BrowserTab, name: Str, password: Str) {
  tab.type("Email", "{name}@example.com")
  tab.type("Password", password)
  tab.click("Sign in")
}

// What's in one column of the screen's table, counting from 1.
pub fn column_of(tab: BrowserTab, number: Int) -> List<Text> {
  tab.texts(css("tbody td:nth-child({number})"))
}

pub fn cell_at(set: Str, day: Str) -> Text { css("[data-set='{set}'][data-day='{day}']") }

// What a set's first seven cells show, as in "18 Lid".
pub fn week_of(tab: BrowserTab, set: Str) -> List<Text> {
  tab.texts(css("[data-set='{set}']"))[..7]
}

// ## Random runs

pub fn pick<T: Copy + Owned>(edit dice: random.Rng, choices: [T]) -> T {
  choices[dice.below(choices.size)]
}
