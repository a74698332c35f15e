// Two people who act at the same moment, on what they both saw a moment before. Either may win, but
// the other has to be refused and leave no trace. The sample has 18 lids and 22 water pans.
import calls { ExportCall, Seen }
import tasks
import server/scenarios { Reply, TestClient }
import ./bookings
import ./counts { Counts }
import ./helpers {
  book, chafers, chafers_left, changing, finding, hand_out, handing_over, joined, lids, lids_of,
  lose, order_of, page_of, returning, share_of, stocked, undoing,
}
import ./main { play }
import ./orders
import ./shortages
import ./stories { Wedding, Weekend }
import ./washing

with scenarios

data Race { is_won_by_first: Bool, refusal: Reply }

// Each call is started first in turn, and the tasks then run in many orders.
fn race<A: Owned, B: Owned>(
  one: TestClient,
  first: ExportCall<A>,
  other: TestClient,
  second: ExportCall<B>,
) -> Race {
  place = each(0, 1)
  replies = simulate(only: [], () => {
    tasks.map_index(2, i => if i == place { one.post_call(first) } else { other.post_call(second) })
  })

  [refusal] = replies.filter(reply => reply.status() >= 300) else panic("just one is refused")
  Race { is_won_by_first: replies[place].status() < 300, refusal }
}

test "two different sets race for the part that they share" {
  set_time_limit(2m)
  play(() => {
    (_, ann, bo) = (stocked(), joined("ann"), joined("bo"))
    end = race(ann, chafers(12, 6, 6), bo, Server.orders.book(order_of([(11, "cold")], 5, 6)))
    expect end.refusal.contains("Water pan runs out on Sat 6 Mar")
    expect chafers_left(ann, 5, 6) == if end.is_won_by_first { [18, 6] } else { [11, 11] }
  })
}

test "a change races a new booking for the last pieces" {
  set_time_limit(2m)
  play(() => {
    (_, ann, bo) = (stocked(), joined("ann"), joined("bo"))
    id = ann.send(chafers(10, 6, 6))
    (was, more) = (page_of(ann, id).order, order_of([(16, "chafer")], 6, 6, "Gala"))
    end = race(ann, changing(ann, id, more), bo, chafers(5, 6, 6))
    (reason, saved, left) = if end.is_won_by_first {
      ("5 needed, 2 free", more, 2)
    } else {
      ("16 needed, 13 free", was, 3)
    }

    expect end.refusal.contains(reason)
    expect page_of(ann, id).order == saved and chafers_left(ann, 6, 6) == [left]
  })
}

test "a longer loan races another booking's move to the same day" {
  set_time_limit(2m)
  play(() => {
    (manager, ann, bo) = (stocked(), joined("ann"), joined("bo"))
    (lent, later) = (ann.send(chafers(12, 1, 1)), bo.send(chafers(10, 3, 3)))
    hand_out(manager, lent)
    longer = changing(ann, lent, order_of([(12, "chafer")], 1, 2))
    end = race(ann, longer, bo, changing(bo, later, order_of([(10, "chafer")], 2, 2)))
    expect end.refusal.contains("Lid runs out on Tue 2 Mar")
    expect chafers_left(ann, 2, 3) == if end.is_won_by_first { [6, 8] } else { [8, 18] }
  })
}

test "a handover races a change, and what's out is always what the booking says" {
  set_time_limit(2m)
  play(() => {
    (manager, ann) = (stocked(), joined("ann"))
    id = ann.send(chafers(10, 1, 1))
    fewer = changing(ann, id, order_of([(4, "chafer")], 1, 1))
    end = race(manager, handing_over(manager, id), ann, fewer)
    (reason, booked, out) = if end.is_won_by_first {
      ("only its return day", 10, 10)
    } else {
      ("changed_elsewhere", 4, 0)
    }

    expect end.refusal.contains(reason)
    expect page_of(ann, id).row.sets == "{booked} × Chafing dish"
    expect page_of(ann, id).row.status == if out > 0 { :due_back } else { :to_collect }
    expect lids(manager) == Counts { owned: 18, shelved: 18 - out, out }
    expect chafers_left(ann, 1, 1) == [18 - booked]
  })
}

test "a handover races a cancellation, and no piece leaves with a canceled booking" {
  set_time_limit(2m)
  play(() => {
    (manager, ann) = (stocked(), joined("ann"))
    id = ann.send(chafers(10, 1, 1))
    canceling = Server.orders.cancel(Seen.of(page_of(ann, id).snapshot))
    end = race(manager, handing_over(manager, id), ann, canceling)
    (stage, out) = if end.is_won_by_first { ("out", 10) } else { ("canceled", 0) }
    expect end.refusal.contains("This booking is already {stage}")
    expect page_of(ann, id).snapshot.stage.name == stage
    expect lids(manager) == Counts { owned: 18, shelved: 18 - out, out }
    expect chafers_left(ann, 1, 1) == [18 - out]
  })
}

test "its caterer and the manager undo a cancellation at once, and it comes back once" {
  set_time_limit(2m)
  play(() => {
    wedding = Wedding.canceled()
    Wedding { manager, ann, a, .. } = wedding
    end = race(ann, undoing(ann, a), manager, undoing(manager, a))
    expect end.refusal.contains("isn't canceled")
    winner = if end.is_won_by_first { "ann" } else { "Manager" }
    expect wedding.history() == ["ann: Booked", "ann: Canceled", "{winner}: Cancellation"]
    expect manager.send(Server.bookings.current()).map(row => row.id) == [a]
    expect manager.send(Server.bookings.finished()).is_empty()
    expect chafers_left(wedding.manager, 5, 7) == [4, 4, 18]
  })
}

test "undoing a cancellation races a new booking for the pieces that it let go" {
  set_time_limit(2m)
  play(() => {
    (wedding, bo) = (Wedding.canceled(), joined("bo"))
    Wedding { ann, a, .. } = wedding
    end = race(ann, undoing(ann, a), bo, chafers(5, 6, 6))
    expect end.refusal.contains("Lid runs out on Sat 6 Mar")
    expect page_of(ann, a).row.status == if end.is_won_by_first { :booked } else { :canceled }
    expect chafers_left(wedding.manager, 5, 7)
      == if end.is_won_by_first { [4, 4, 18] } else { [18, 13, 18] }
  })
}

test "a handover races a decision to serve another first, and no pan goes to both" {
  set_time_limit(2m)
  play(() => {
    (manager, ann, bo) = (stocked(), joined("ann"), joined("bo"))
    (a, b) = (book(ann, "A", [(18, "chafer")]), book(bo, "B", [(4, "cold")]))
    lose(manager, 4, ["water_pan"])
    outcome = manager.send(Server.shortages.if_served_first(b))
    end = race(
      manager,
      handing_over(manager, a),
      manager,
      Server.shortages.serve_first(Seen.of(outcome)),
    )
    expect end.refusal.contains("changed_elsewhere")
    (for_a, for_b) = if end.is_won_by_first { (18, 0) } else { (14, 4) }
    expect share_of(ann, a) == "18 Frame, {for_a} Water pan, 18 Lid, 36 Burner"
    expect share_of(bo, b) == "{for_b} Water pan, 4 Full pan, 8 Tongs"
  })
}

test "two managers who do the same job at once only do it once" {
  set_time_limit(2m)
  play(() => {
    (manager, deputy) = (stocked(), joined("max", :manager))
    id = deputy.send(chafers(5, 1, 1))
    (job, reason, counts) = match each(0, 1, 2) {
      0 => (handing_over(manager, id), "already out", Counts { owned: 18, shelved: 13, out: 5 })
      1 => {
        hand_out(manager, id)
        (returning(manager, id), "already returned", Counts { owned: 18, shelved: 13, washing: 5 })
      }
      else => {
        hand_out(manager, id)
        manager.send(returning(manager, id))
        loads = manager.send(Server.washing.list()).map(load => load.id)
        (Server.washing.shelve(loads), "already shelved", Counts { owned: 18, shelved: 18 })
      }
    }

    expect race(manager, job, deputy, job).refusal.contains(reason)
    expect lids(manager) == counts
  })
}

test "of two managers who count the same lids at once, only one counts them in" {
  set_time_limit(2m)

  // Two lids back and two to come would still fit after either count.
  (back, to_come) = each((4, 6), (2, 2))
  play(() => {
    (weekend, deputy) = (Weekend.without_ten_lids(), joined("max", :manager))
    end = race(
      weekend.manager,
      weekend.counting(4, to_come: 6, day: 8),
      deputy,
      weekend.counting(back, to_come: to_come, day: 8),
    )
    (washing, out) = if end.is_won_by_first { (8, 6) } else { (4 + back, to_come) }
    missing = 14 - washing - out
    expect end.refusal.contains("Another count")
    expect lids_of(weekend.ann, weekend.a) == [14, out, washing, 0, missing]
    expect lids(weekend.manager) == Counts { owned: 18, shelved: 4, out, washing, missing }
  })
}

test "of two managers who record the same lids as turned up, only one counts them in" {
  set_time_limit(2m)
  play(() => {
    (weekend, deputy) = (Weekend(), joined("max", :manager))
    Weekend { manager, a, .. } = weekend
    manager.send(weekend.counting(4))
    found = finding(manager, a, 3)
    expect race(manager, found, deputy, found).refusal.contains("figures have just changed")
    expect lids_of(manager, a) == [14, 0, 7, 0, 7]
    expect lids(manager) == Counts { owned: 18, shelved: 4, washing: 7, missing: 7 }
  })
}
