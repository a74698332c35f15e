// What becomes of a manager's invitations when she's disabled or demoted. The admin is Meg.
import calls { ExportCall }
import test_tabs { css }
import server/scenarios { TestClient, anonymous, checkpoint, kill, start }
import ./account { mailed_code, signed_in }
import ./main { play }
import ./people { invited }
import ./reset
import ./roles { Role }

with scenarios, test_tabs

type Dismissal = disable | demote

fn Dismissal.of(self, id: Str) -> ExportCall<()> {
  match self {
    :disable => Server.people.set_disabled(id, true)
    :demote => Server.people.set_role(id, :caterer)
  }
}

fn reinstate(manager: TestClient, id: Str) {
  manager.send(Server.people.set_disabled(id, false))
  manager.send(Server.people.set_role(id, :manager))
}

// Returns the code in their link.
fn invite(manager: TestClient, name: Str, role: Role = :caterer) -> Text {
  since = checkpoint()
  manager.send(Server.people.invite(name, "{name}@example.com", role))
  mailed_code(name, since)
}

// This uses the link up.
fn lets_in(code: Str) -> Bool {
  anonymous().send(Server.reset.set_password(code, "a-password")) catch refusal {
    expect refusal.kind is :forbidden | :invalid
    return false
  }

  true
}

fn waiting(manager: TestClient) -> List<Text> {
  manager.send(Server.people.list()).filter(it => it.is_invited).map(it => it.name).sorted()
}

test "a manager's waiting invitations go with her for good, and their addresses are free" {
  dismissal = each(Dismissal.all)
  play(() => {
    (meg, (di, di_id)) = (signed_in("admin"), invited("di", :manager))
    (alias, old_link, cy) = (invite(di, "dee", :manager), invite(di, "ed"), invite(meg, "cy"))
    tab = meg.open_tab("/people")
    tab.click(
      if dismissal is :disable { "Disable di@example.com" } else { "Make di@example.com caterer" }
    )
    expect tab.texts(css("tbody td:first-child")) == ["cy", "di", "Manager"]
    expect not lets_in(alias) and not lets_in(old_link)
    tab.close()

    reinstate(meg, di_id)
    expect not lets_in(alias) and not lets_in(old_link)
    kill()
    start([])
    expect not lets_in(alias) and not lets_in(old_link)
    expect lets_in(cy)

    new_link = invite(meg, "ed")
    expect not lets_in(old_link) and lets_in(new_link) and not lets_in(old_link)
  })
}

test "an invitation stays if it was accepted, or if another manager has sent it since" {
  (dismissal, role) = (each(Dismissal.all), each(Role.all))
  play(() => {
    (meg, (di, di_id)) = (signed_in("admin"), invited("di", :manager))
    expect lets_in(invite(di, "ed", role))
    _ = (invite(di, "flo", role), invite(meg, "gus", role))
    (flo, gus) = (invite(meg, "flo", role), invite(di, "gus", role))
    meg.send(dismissal.of(di_id))
    expect signed_in("ed").send(Server.account.my_name()) == "ed"
    expect waiting(meg) == ["flo"]
    expect lets_in(flo) and not lets_in(gus)
  })
}
