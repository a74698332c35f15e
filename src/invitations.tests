// What becomes of a manager's invitations when she's disabled or demoted. The admin is Meg.
import calls { ExportCall }
import random
import test_tabs { css }
import server/scenarios { TestClient, anonymous, checkpoint, kill, start }
import ./account { mailed_code, signed_in }
import ./main { play }
import ./people { invited }
import ./reset
import ./roles { Role }

with scenarios, test_tabs

type Dismissal = disable | demote

fn Dismissal.of(self, id: Str) -> ExportCall<()> {
  match self {
    :disable => Server.people.set_disabled(id, true)
    :demote => Server.people.set_role(id, :caterer)
  }
}

fn reinstate(manager: TestClient, id: Str) {
  manager.send(Server.people.set_disabled(id, false))
  manager.send(Server.people.set_role(id, :manager))
}

// Returns the code in their link.
fn invite(manager: TestClient, name: Str, role: Role = :caterer) -> Text {
  since = checkpoint()
  manager.send(Server.people.invite(name, "{name}@example.com", role))
  mailed_code(name, since)
}

// This uses the link up.
fn lets_in(code: Str) -> Bool {
  anonymous().send(Server.reset.set_password(code, "a-password")) catch refusal {
    expect refusal.kind is :forbidden | :invalid
    return false
  }

  true
}

fn waiting(manager: TestClient) -> List<Text> {
  manager.send(Server.people.list()).filter(it => it.is_invited).map(it => it.name).sorted()
}

test "a manager's waiting invitations go with her for good, and their addresses are free" {
  dismissal = each(Dismissal.all)
  play(() => {
    (meg, (di, di_id)) = (signed_in("admin"), invited("di", :manager))
    (alias, old_link, cy) = (invite(di, "dee", :manager), invite(di, "ed"), invite(meg, "cy"))
    tab = meg.open_tab("/people")
    tab.click(
      if dismissal is :disable { "Disable di@example.com" } else { "Make di@example.com caterer" }
    )
    expect tab.texts(css("tbody td:first-child")) == ["cy", "di", "Manager"]
    expect not lets_in(alias) and not lets_in(old_link)
    tab.close()

    reinstate(meg, di_id)
    expect not lets_in(alias) and not lets_in(old_link)
    kill()
    start([])
    expect not lets_in(alias) and not lets_in(old_link)
    expect lets_in(cy)

    new_link = invite(meg, "ed")
    expect not lets_in(old_link) and lets_in(new_link) and not lets_in(old_link)
  })
}

test "an invitation stays if it was accepted, or if another manager has sent it since" {
  (dismissal, role) = (each(Dismissal.all), each(Role.all))
  play(() => {
    (meg, (di, di_id)) = (signed_in("admin"), invited("di", :manager))
    expect lets_in(invite(di, "ed", role))
    _ = (invite(di, "flo", role), invite(meg, "gus", role))
    (flo, gus) = (invite(meg, "flo", role), invite(di, "gus", role))
    meg.send(dismissal.of(di_id))
    expect signed_in("ed").send(Server.account.my_name()) == "ed"
    expect waiting(meg) == ["flo"]
    expect lets_in(flo) and not lets_in(gus)
  })
}

test "whatever the managers do to each other, a link works just while its sender stays one" {
  set_time_limit(2m)
  seed = each(0..10)
  play(() => {
    var office = Office { dice: random.new(u64(seed)) }
    office.accounts["admin"] = Account { role: :manager }
    for name in ["di", "mo"] {
      _ = invited(name, :manager)
      office.accounts[name] = Account { role: :manager }
    }

    for _ in 0..60 {
      office.take_a_step()
      expect office.listed() == office.accounts
    }

    for link in office.links { expect lets_in(link.code) == not link.is_dead }
  })
}

// Who should have an account, by name, and every link that has been mailed.
data Office { dice: random.Rng, accounts: Map<Text, Account> = Map(), links: List<Link> = [] }

data Account { role: Role, is_invited: Bool = false, is_disabled: Bool = false }
data Link { code: Text, to: Text, sender: Text, is_dead: Bool = false }

fn Office.pick<T: Copy + Owned>(edit self, choices: [T]) -> T { choices[@dice.below(choices.size)] }

fn Office.managers(self) -> List<Text> {
  @accounts.keys().filter(name => @accounts[name] == Account { role: :manager })
}

fn Office.listed(self) -> Map<Text, Account> {
  Map.of(signed_in(@managers()[0]).send(Server.people.list()), it => {
    (
      Text(it.email.cut('@').0),
      Account { role: it.role, is_invited: it.is_invited, is_disabled: it.is_disabled },
    )
  })
}

fn Office.end_links_to(edit self, name: Str) {
  for edit link in @links {
    if link.to == name { link.is_dead = true }
  }
}

fn Office.take_a_step(edit self) {
  (actor, role) = (@pick(@managers()), @pick(Role.all))
  manager = signed_in(actor)
  others = manager.send(Server.people.list()).filter(it => it.may_change)
  target = @pick(others)
  name = Text(target.email.cut('@').0)
  match @dice.below(10) {
    0..=2 => @invite(manager, actor, "guest{@links.size}", role)
    3 if target.is_invited and not target.is_disabled => @invite(manager, actor, name, role)
    4 if target.is_invited => {
      manager.send(Server.people.withdraw(target.id))
      @delete(name)
    }
    5 if not @links.is_empty() => {
      link = @pick(@links)
      expect lets_in(link.code) == not link.is_dead
      if not link.is_dead {
        @accounts[link.to].is_invited = false
        @end_links_to(link.to)
      }
    }
    6 | 7 => {
      manager.send(Server.people.set_role(target.id, role))
      @accounts[name].role = role
    }
    else => {
      manager.send(Server.people.set_disabled(target.id, not target.is_disabled))
      @accounts[name].is_disabled = not target.is_disabled
      @end_links_to(name)
    }
  }

  for invitee in @accounts.keys().filter(it => @accounts[it].is_invited) {
    newest = @links.last_where(link => link.to == invitee) else panic("they were mailed")
    if not @managers().has(newest.sender) { @delete(invitee) }
  }
}

fn Office.invite(edit self, manager: TestClient, sender: Str, to: Str, role: Role) {
  @end_links_to(to)
  @links.push(Link { code: invite(manager, to, role), to, sender })
  @accounts[to] = Account { role, is_invited: true }
}

fn Office.delete(edit self, name: Str) {
  @end_links_to(name)
  _ = @accounts.swap_remove(name)
}
