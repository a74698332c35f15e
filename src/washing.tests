import server/scenarios { wait }
import ./counts { Counts }
import ./helpers { signed_in }
import ./main { play }
import ./stock
import ./storeroom

with scenarios

test "found pieces stay in the wash until they're shelved, and are shelved once" {
  play(() => {
    manager = signed_in("admin")
    lid = manager.send(Server.stock.add("Lid", 2, 12))
    manager.send(Server.stock.correct(lid, :lost, 5))
    manager.send(Server.stock.correct(lid, :found, 3))
    wait(72h)
    [load] = manager.send(Server.washing.list()) else panic("there's one load")
    expect load.count == 3 and "{load.ready}" == "2027-03-03"

    manager.send(Server.washing.shelve([load.id]))
    expect manager.send(Server.washing.shelve([load.id])) fails e
      and e.message == "Someone has already shelved that."
    expect manager.send(Server.stock.list())[0].counts
      == Counts { owned: 12, shelved: 10, missing: 2 }
  })
}

test "a wash is timed by the storeroom's own calendar" {
  play(() => {
    manager = signed_in("admin")
    expect manager.send(Server.storeroom.set_zone("Mars/Olympus")) fails e and e.kind is :invalid

    // It's still the last day of February there.
    manager.send(Server.storeroom.set_zone("Pacific/Honolulu"))
    lid = manager.send(Server.stock.add("Lid", 1, 12))
    manager.send(Server.stock.correct(lid, :broke, 1))
    manager.send(Server.stock.correct(lid, :repaired, 1))
    expect "{manager.send(Server.washing.list())[0].ready}" == "2027-03-01"
  })
}
