import test_tabs { open_tab }
import server/scenarios { anonymous, start }
import ./bookings
import ./helpers { chafers, invite, joined, sign_in_by_form, signed_in, stocked }
import ./main { play }
import ./people
import ./reset

test "signing in takes the right password, which its owner can change" with scenarios, test_tabs {
  play(() => {
    (_, tab) = (joined("ann"), open_tab("/"))
    sign_in_by_form(tab, "ann", "a-wrong-one")
    expect tab.is_visible("Those details don't match an account.")
    sign_in_by_form(tab, "ann", "a-password")
    tab.visit("/account")
    tab.type("Current password", "a-password")
    tab.type("New password", "another-password")
    tab.click("Change password")
    expect tab.is_visible("Your password has been changed.")
  })
}

test "a visitor needs an invitation to join, whether or not the site can send mail" with scenarios {
  (has_mail, code) = (each(true, false), each(none, some("123456")))
  play(() => {
    if not has_mail { start(["MAIL_FROM="]) }
    joining = Server.account.join("bo", "bo@example.com", "a-password", code)
    expect anonymous().send(joining) fails e
      and e.kind is :forbidden
      and e.message == "You need an invitation to join."
    expect anonymous().send(Server.account.sign_in("bo@example.com", "a-password")) fails _
  })
}

test "with no sender's address, nobody is invited or sent a link, but caterers still book"
    with scenarios {
  play(() => {
    (manager, ann) = (stocked(), joined("ann"))
    start(["MAIL_FROM="])
    refusal = "This site can't send email yet."
    expect invite(manager, "cy") fails e and e.message == refusal
    expect manager.send(Server.people.list()).map(person => person.name).sorted()
      == ["Manager", "ann"]
    expect anonymous().send(Server.reset.send_link("ann@example.com")) fails e
      and e.message == refusal
    _ = ann.send(chafers(1, 6, 6))
  })
}

test "a form outlasts its session, and is saved once after signing in again"
    with scenarios, test_tabs {
  play(() => {
    (manager, tab) = (stocked(), joined("ann").open_tab("/bookings"))
    tab.click("New booking")
    tab.type("Add a set", "chafing")
    tab.press("enter")
    tab.type("Client", "Okafor wedding")
    signed_in("ann").send(Server.account.change_password("a-password", "another-password"))
    if not tab.is_visible("Your session has ended.") { tab.click("Book") }
    expect tab.title() == "Sign in again" and tab.is_visible("Your session has ended.")

    sign_in_by_form(tab, "ann", "another-password")
    expect (tab.value("How many of Chafing dish"), tab.value("Client")) == ("1", "Okafor wedding")
    tab.click("Book")
    expect manager.send(Server.bookings.current()).map(row => "{row.client}: {row.sets}")
      == ["Okafor wedding: 1 × Chafing dish"]
  })
}
