// What the server saves. Rows are held in memory, and each change is synced to a log on disk before
// the reply is sent. rules.stet has the rules that each change has to follow.
part rules
part account_rules
part booking_rules
part loan_rules
part stock_rules

import time { Date }
import server/members
import server/private_rows { Private }
import server/saved_state
import server/store
import ../share/days
import ./booking { Booking, BookingIndexes, Client, Event, Line, Loan, Stage }
import ./counts { Counts }
import ./equipment { EquipmentSet, Move, Part, PartIndexes, SetIndexes, WashLoad }
import ./free_pieces
import ./overbooking
import ./roles { Role }
import ./storeroom

// A form shows the message that follows each `where`.
pub type UserName = Text
  where not it.is_blank() and it.char_count() <= 100, "Enter a name of up to 100 characters."

// A table's key is its rows' id, unless it says otherwise.
pub type State {
  // By user id. Show these to others, and not email addresses.
  pub names: store.Table<Text, UserName> = store.Table(),

  // Who last sent each invitation that's waiting, by the invitee's id. Older invitations have no
  // row, as their senders weren't saved.
  pub senders: store.Table<Text, Text> = store.Table(),

  pub parts: store.Table<Text, Part, store.InMemory, PartIndexes> = store.Table(),
  pub sets: store.Table<Text, EquipmentSet, store.InMemory, SetIndexes> = store.Table(),
  pub wash: store.Table<Text, WashLoad> = store.Table(),
  pub moves: store.Table<(Text, Text), Move> = store.Table(),  // by part, oldest first
  pub bookings: store.Table<Text, Booking, store.InMemory, BookingIndexes> = store.Table(),
  pub clients: store.Table<Text, Private<Client>> = store.Table(),  // by booking
  pub loans: store.Table<(Text, Text), Loan> = store.Table(),       // by booking and part
  pub events: store.Table<(Text, Text), Event> = store.Table(),     // by booking, oldest first
  pub zone: Text = "UTC",
  pub turns_retaken: Int = 0,  // how many times a booking has been sent to the back
}

pub State is store.Tables

// Bookings are never removed, so this is after every turn that has been taken.
pub fn State.next_turn(self) -> Int { @bookings.size() + @turns_retaken }

// Saves a booking that already has a row, and sends it to the back. Only a new row moves the next
// turn on by itself, so this has to count the one that it takes.
pub fn State.save_last_in_turn(edit self, id: Str, booking: Booking) {
  @bookings.put(id, Booking { ..booking, turn: @next_turn() })
  @turns_retaken += 1
}

// Parts and sets are never removed, so every id in a saved row has one.
pub fn State.part_name(self, id: Str) -> Text { @parts.get(id)?.name else "Unknown part" }
pub fn State.set_name(self, id: Str) -> Text { @sets.get(id)?.name else "Unknown set" }

pub const database = saved_state.Database<State>.new()

// Users sign in with an email address that they've shown is theirs. Their session is in a cookie.
pub const store_options: saved_state.Options = saved_state.Options {
  members: members.Options {
    token_transport: :cookie,
    names: :confirmed_emails,
    top_role: Role.manager.rank(),  // so that a manager who leaves can be disabled by another
  },
}
