// The rules about a part's counts and its wash. These compare the saved rows, and don't use
// counts.stet's table of steps, so they'd notice a slip in that table or a mutation that went round
// it.
part of state

inline fn check_stock(before: State, after: State, edit tx: saved_state.Tx, today: Date) {
  is_clean = only_shelves_what_is_clean(before, after)
  kept_clean = tx.keeps_rule("nothing reaches the shelf unwashed", is_clean)
  proved require kept_clean

  has_time = allows_time_to_wash(before, after, today)
  kept_time = tx.keeps_rule("a load is due after its part's washing time", has_time)
  proved require kept_time

  is_accounted_for = accounts_for_what_is_owned(before, after)
  kept_owned = tx.keeps_rule("only buying and giving up change what's owned", is_accounted_for)
  proved require kept_owned
}

inline fn check_wash_agrees(before: State, after: State, edit checks: saved_state.Checks) {
  washing_adds_up = after.wash.totals_match(
    before.wash,
    key: load => load.part_id,
    amount: load => load.count,
    totals: after.parts,
    totals_before: before.parts,
    total: part => part.counts.washing,
  )
  kept_washing_total =
    checks.keeps_rule("what's counted as washing is in the wash", washing_adds_up)
  proved require kept_washing_total
}

// The shelf gains no more than has left the wash or is new. So pieces can't go into the wash and
// out of it in one change, either.
inline fn only_shelves_what_is_clean(before: State, after: State) -> Bool {
  after.parts.all_changes(before.parts, (_, old_part, new_part) => {
    (was, now) = (counts_of(old_part), counts_of(new_part))
    now.shelved - was.shelved <= max(was.washing - now.washing, 0) + max(now.owned - was.owned, 0)
  })
}

// Pieces can be booked from the day that their load is ready, so that day is never brought forward.
inline fn allows_time_to_wash(before: State, after: State, today: Date) -> Bool {
  after.wash.all_changes(before.wash, (_, was, now) => {
    load = now else return true
    was is none
      and after.parts.get(load.part_id) is some(part)
      and load.ready == days.plus(today, part.wash_days)
  })
}

// Each part that gains or loses pieces has a line in its history that says so, and all of those
// lines together account for the number.
inline fn accounts_for_what_is_owned(before: State, after: State) -> Bool {
  after.parts.total_change(before.parts, part => part.counts.owned)
      == after.moves.total_change(before.moves, move => gained_by(move))
    and after.parts.all_changes(before.parts, (id, was, now) => {
      gain = counts_of(now).owned - counts_of(was).owned
      gain == 0 or not after.moves.all_changes(before.moves, (key, _, added) => {
        not (key.0 == id and added is some(move) and gained_by(move) == gain)
      })
    })
}

fn gained_by(move: Move) -> Int {
  match move.step {
    :bought => move.count
    :scrapped | :written_off | :sold => -move.count
    else => 0
  }
}

fn counts_of(part: Part?) -> Counts { part?.counts else Counts {} }
