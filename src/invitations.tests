// What becomes of a manager's invitations when she's disabled or demoted. The admin is Meg.
import calls { ExportCall }
import random
import tasks
import test_tabs { css }
import server/members
import server/password_reset
import server/rules
import server/saved_state
import server/scenarios { TestClient, anonymous, checkpoint, kill, set_peer, start, wait }
import ./account
import ./helpers { id_of, invite, joined, mailed_code, pick, signed_in }
import ./main { play, scene_settings }
import ./people
import ./reset
import ./roles { Role }
import ./state { database }

with scenarios, test_tabs

type Dismissal = disable | demote

fn Dismissal.of(self, id: Str) -> ExportCall<()> {
  match self {
    :disable => Server.people.set_disabled(id, true)
    :demote => Server.people.set_role(id, :caterer)
  }
}

fn reinstate(manager: TestClient, id: Str) {
  manager.send(Server.people.set_disabled(id, false))
  manager.send(Server.people.set_role(id, :manager))
}

// This uses the link up.
fn lets_in(code: Str) -> Bool {
  anonymous().send(Server.reset.set_password(code, "a-password")) catch refusal {
    expect refusal.kind is :forbidden | :invalid
    return false
  }

  true
}

fn waiting(manager: TestClient) -> List<Text> {
  invitees = manager.send(Server.people.list()).filter(it => it.is_invited)
  invitees.map(it => Text(it.email.cut('@').0)).sorted()
}

test "a manager's waiting invitations go with her for good, and their addresses are free" {
  dismissal = each(Dismissal.all)
  play(() => {
    (meg, di) = (signed_in("admin"), joined("di", :manager))
    di_id = id_of(meg, "di")
    (alias, old_link, cy) = (invite(di, "dee", :manager), invite(di, "ed"), invite(meg, "cy"))
    tab = meg.open_tab("/people")
    tab.click(
      if dismissal is :disable { "Disable di@example.com" } else { "Make di@example.com caterer" }
    )
    expect tab.texts(css("tbody td:first-child")) == ["cy", "di", "Manager"]
    expect not lets_in(alias) and not lets_in(old_link)
    tab.close()

    reinstate(meg, di_id)
    expect not lets_in(alias) and not lets_in(old_link)
    kill()
    start([])
    expect not lets_in(alias) and not lets_in(old_link)
    expect lets_in(cy)

    new_link = invite(meg, "ed")
    expect not lets_in(old_link) and lets_in(new_link) and not lets_in(old_link)
  })
}

test "an invitation stays if it was accepted, or if another manager has sent it since" {
  (dismissal, role) = (each(Dismissal.all), each(Role.all))
  play(() => {
    (meg, di) = (signed_in("admin"), joined("di", :manager))
    di_id = id_of(meg, "di")
    expect lets_in(invite(di, "ed", role))
    _ = (invite(di, "flo", role), invite(meg, "gus", role))
    (flo, gus) = (invite(meg, "flo", role), invite(di, "gus", role))
    meg.send(dismissal.of(di_id))
    expect signed_in("ed").send(Server.account.my_name()) == "ed"
    expect waiting(meg) == ["flo"]
    expect lets_in(flo) and not lets_in(gus)
  })
}

// Before it serves, this saves an invitation as the earlier releases did, with no sender.
fn main_with_old_data() -> u8 {
  if Env.get("OLD_INVITEE") is some(email) {
    invite_with_no_sender(email) catch _ { return 1 }
  }

  main.main()
}

fn invite_with_no_sender(email: Str) {
  with saved_state.Store = database.open(state.store_options) {
    database.change(rules.no_caller(), (_, tx) => {
      _ = password_reset.invite(edit tx, email, members.allowed_by_app(), database)
    })
  }
}

test "an invitation whose sender isn't known goes with any manager, and with nobody else" {
  dismissal = each(Dismissal.all)
  scenarios.run(main_with_old_data, settings: scene_settings(), () => {
    (meg, _, _) = (signed_in("admin"), joined("di", :manager), joined("bo"))
    di_id = id_of(meg, "di")
    (_, cy, since) = (invite(meg, "hal", :manager), invite(meg, "cy"), checkpoint())
    start(["OLD_INVITEE=gus@example.com"])
    gus = mailed_code("gus", since)

    // Hal hasn't accepted, so he has never been a manager.
    for name in ["bo", "hal"] { meg.send(dismissal.of(id_of(meg, name))) }
    reinstate(meg, di_id)
    expect waiting(meg) == ["cy", "gus", "hal"]

    meg.send(dismissal.of(di_id))
    expect waiting(meg) == ["cy", "hal"]
    expect not lets_in(gus) and lets_in(cy)
  })
}

test "an invitation doesn't come back by a forgotten password, or by a mail that was held up" {
  play(() => {
    (meg, di) = (signed_in("admin"), joined("di", :manager))
    di_id = id_of(meg, "di")
    _ = invite(di, "dee", :manager)
    wait(11m)
    asked = checkpoint()
    anonymous().send(Server.reset.send_link("dee@example.com"))
    second_link = mailed_code("dee", asked)
    set_peer("smtp", :down)
    di.send(Server.people.invite("ed", "ed@example.com", :manager))

    meg.send(Server.people.set_disabled(di_id, true))
    since = checkpoint()
    set_peer("smtp", :ok)
    anonymous().send(Server.reset.send_link("dee@example.com"))
    _ = invite(meg, "cy")
    wait(5m)
    expect since.outgoing_calls("MAIL").size == 1 and not lets_in(second_link)
  })
}

test "nothing is left waiting if she invites, and a link is used, just as she's dismissed" {
  set_time_limit(2m)
  (dismissal, first) = (each(Dismissal.all), each(0..3))
  play(() => {
    (meg, di) = (signed_in("admin"), joined("di", :manager))
    di_id = id_of(meg, "di")
    link = invite(di, "ed")
    replies = simulate(only: [], () => {
      tasks.map_index(3, i => match (first + i) % 3 {
        0 => meg.post_call(dismissal.of(di_id))
        1 => di.post_call(Server.people.invite("dee", "dee@example.com", :manager))
        else => anonymous().post_call(Server.reset.set_password(link, "a-password"))
      })
    })

    expect replies[(3 - first) % 3].status() == 200 and replies.all(it => it.status() < 500)
    expect waiting(meg).is_empty()
    has_account = meg.send(Server.people.list()).any(it => it.name == "ed")
    expect has_account == (replies[(5 - first) % 3].status() == 200)
  })
}

test "a crash leaves a manager with both her place and her invitations, or with neither" {
  set_time_limit(2m)
  play(() => {
    (meg, di) = (signed_in("admin"), joined("di", :manager))
    di_id = id_of(meg, "di")
    link = invite(di, "dee", :manager)
    _ = simulate(() => meg.post_call(Server.people.set_disabled(di_id, true)))
    kill()
    start([])
    expect lets_in(link) == not meg.send(Server.people.list()).any(it => it.is_disabled)
  })
}

test "whatever the managers do to each other, a link works just while its sender stays one" {
  set_time_limit(2m)
  seed = each(0..10)
  play(() => {
    var office = Office { dice: random.new(u64(seed)) }
    office.accounts["admin"] = Account { role: :manager }
    for name in ["di", "mo"] {
      _ = joined(name, :manager)
      office.accounts[name] = Account { role: :manager }
    }

    for _ in 0..60 {
      office.take_a_step()
      expect office.listed() == office.accounts
    }

    for link in office.links { expect lets_in(link.code) == not link.is_dead }
  })
}

// Who should have an account, by name, and every link that has been mailed.
data Office { dice: random.Rng, accounts: Map<Text, Account> = Map(), links: List<Link> = [] }

data Account { role: Role, is_invited: Bool = false, is_disabled: Bool = false }
data Link { code: Text, to: Text, sender: Text, is_dead: Bool = false }

fn Office.managers(self) -> List<Text> {
  @accounts.keys().filter(name => @accounts[name] == Account { role: :manager })
}

fn Office.listed(self) -> Map<Text, Account> {
  Map.of(signed_in(@managers()[0]).send(Server.people.list()), it => {
    (
      Text(it.email.cut('@').0),
      Account { role: it.role, is_invited: it.is_invited, is_disabled: it.is_disabled },
    )
  })
}

fn Office.end_links_to(edit self, name: Str) {
  for edit link in @links {
    if link.to == name { link.is_dead = true }
  }
}

fn Office.take_a_step(edit self) {
  (actor, role) = (pick(edit @dice, @managers()), pick(edit @dice, Role.all))
  manager = signed_in(actor)
  others = manager.send(Server.people.list()).filter(it => it.may_change)
  target = pick(edit @dice, others)
  name = Text(target.email.cut('@').0)
  match @dice.below(10) {
    0..=2 => @invite(manager, actor, "guest{@links.size}", role)
    3 if target.is_invited and not target.is_disabled => @invite(manager, actor, name, role)
    4 if target.is_invited => {
      manager.send(Server.people.withdraw(target.id))
      @delete(name)
    }
    5 if not @links.is_empty() => {
      link = pick(edit @dice, @links)
      expect lets_in(link.code) == not link.is_dead
      if not link.is_dead {
        @accounts[link.to].is_invited = false
        @end_links_to(link.to)
      }
    }
    6 | 7 => {
      manager.send(Server.people.set_role(target.id, role))
      @accounts[name].role = role
    }
    else => {
      manager.send(Server.people.set_disabled(target.id, not target.is_disabled))
      @accounts[name].is_disabled = not target.is_disabled
      @end_links_to(name)
    }
  }

  for invitee in @accounts.keys().filter(it => @accounts[it].is_invited) {
    newest = @links.last_where(link => link.to == invitee) else panic("they were mailed")
    if not @managers().has(newest.sender) { @delete(invitee) }
  }
}

fn Office.invite(edit self, manager: TestClient, sender: Str, to: Str, role: Role) {
  @end_links_to(to)
  @links.push(Link { code: invite(manager, to, role), to, sender })
  @accounts[to] = Account { role, is_invited: true }
}

fn Office.delete(edit self, name: Str) {
  @end_links_to(name)
  _ = @accounts.swap_remove(name)
}
