// What the server saves, and the rules that it follows. Rows are held in memory, and each change is
// synced to a log on disk before the reply is sent.
import server/members
import server/saved_state
import server/store
import ./equipment { EquipmentSet, Move, Part, PartIndexes, SetIndexes, WashLoad }
import ./roles { Role }

// A form shows the message that follows each `where`.
pub type UserName = Text
  where not it.is_blank() and it.char_count() <= 100, "Enter a name of up to 100 characters."

// A table's key is its rows' id, unless it says otherwise.
pub type State {
  // By user id. Show these to others, and not email addresses.
  pub names: store.Table<Text, UserName> = store.Table(),
  pub parts: store.Table<Text, Part, store.InMemory, PartIndexes> = store.Table(),
  pub sets: store.Table<Text, EquipmentSet, store.InMemory, SetIndexes> = store.Table(),
  pub wash: store.Table<Text, WashLoad> = store.Table(),
  pub moves: store.Table<(Text, Text), Move> = store.Table(),  // by part, and then oldest first
  pub zone: Text = "UTC",
}

pub State is store.Tables

// A part is never removed, so every id in a saved row has one.
pub fn State.part_name(self, id: Str) -> Text { @parts.get(id)?.name else "Unknown part" }

pub const database = saved_state.Database<State>.new()

// Users sign in with an email address that they've shown is theirs. Their session is in a cookie.
pub const store_options: saved_state.Options = saved_state.Options {
  members: members.Options {
    token_transport: :cookie,
    names: :confirmed_emails,
    top_role: Role.manager.rank(),  // so that a manager who leaves can be disabled by another
  },
}

pub State is saved_state.Stored {
  keeps_members = true
  keeps_jobs = true
  staff_role = Role.manager.rank()  // The lowest rank for an export that takes `Staff`.

  // This runs after every change, whichever mutation, job or sign-up made it. If a rule is broken,
  // nothing is saved. Each rule with a `proved require` is also proved of every mutation.
  fn rules(before: State, after: State, edit tx: saved_state.Tx) {
    State { names, parts, sets, wash, moves, zone } = after
    is_manager = roles.is_manager(tx.role)

    only_own_name = names.all_changes(before.names, (member_id, _, _) => member_id == tx.user_id)
    tx.guard_rule("only a manager can set someone else's name", only_own_name or is_manager)

    is_storeroom_untouched = parts.all_changes(before.parts, (_, _, _) => false)
      and sets.all_changes(before.sets, (_, _, _) => false)
      and wash.all_changes(before.wash, (_, _, _) => false)
      and moves.all_changes(before.moves, (_, _, _) => false)
      and zone == before.zone
    kept_storeroom =
      tx.keeps_rule("only a manager changes the storeroom", is_manager or is_storeroom_untouched)
    proved require kept_storeroom

    history_is_fixed = moves.all_old_rows(before.moves, _ => false)
    kept_history = tx.keeps_rule("a part's history is never rewritten", history_is_fixed)
    proved require kept_history
  }

  // How the tables agree with one another. A release also tests these on the rows that it starts
  // with.
  fn invariants(before: State, after: State, edit checks: saved_state.Checks) {
    washing_adds_up = after.wash.totals_match(
      before.wash,
      key: load => load.part_id,
      amount: load => load.count,
      totals: after.parts,
      totals_before: before.parts,
      total: part => part.counts.washing,
    )
    kept_washing = checks.keeps_rule("what's counted as washing is in the wash", washing_adds_up)
    proved require kept_washing
  }
}
