import test_tabs { becomes_true, css, open_tab }
import server/scenarios { anonymous, checkpoint, wait }
import ./cast { gardener, illustrator, invited, mailed_code, signed_in }
import ./helpers { offer_rose, span }
import ./main { play }
import ./page_steps { sign_in_by_form }
import ./people
import ./reset
import ./visits

test "signing in takes the right password, which its owner can change" with scenarios, test_tabs {
  play(() => {
    (_, tab) = (illustrator("ann"), open_tab("/"))
    sign_in_by_form(tab, "ann", "a-wrong-one")
    expect tab.is_visible("Those details don't match an account.")
    sign_in_by_form(tab, "ann", "a-password")
    tab.visit("/account")
    tab.type("Current password", "a-password")
    tab.type("New password", "another-password")
    tab.click("Change password")
    expect tab.is_visible("Your password has been changed.")
  })
}

test "someone who has no invitation is refused, and gets no code and no account" with scenarios {
  play(() => {
    (since, members) = (checkpoint(), signed_in("admin").send(Server.people.list()))
    joining =
      Server.account.join("Eve", "eve@example.com", "a-password", each(none, some("123456")))
    expect anonymous().send(joining) fails e and e.message == "You need an invitation to join."
    anonymous().send(Server.reset.send_link("eve@example.com"))
    wait(1m)
    expect since.outgoing_calls("MAIL").is_empty()
    expect signed_in("admin").send(Server.people.list()) == members
  })
}

test "the sign-in page says to ask the staff, and a gardener's invitation lets someone in"
    with scenarios, test_tabs {
  play(() => {
    ((gus, _), tab, since) = (invited("gus", :gardener), open_tab("/"), checkpoint())
    expect tab.is_visible("New here? Ask the garden's staff for an invitation.")
    expect not tab.is_visible("Create an account")

    gus.send(Server.people.invite("di", "di@example.com", :illustrator))
    anonymous().send(Server.reset.set_password(mailed_code("di", since), "a-password"))
    signed_in("di").send(Server.visits.add(span(0, 4)))
    expect gus.send(Server.visits.coming()).map(visitor => visitor.name) == ["di"]
  })
}

test "anyone can change the name that they go by" with scenarios, test_tabs {
  play(() => {
    coordinator = signed_in("admin")
    tab = coordinator.open_tab("/account")
    tab.type("Name, as others see it", "Cora Lindley")
    tab.click("Save name")
    expect coordinator.send(Server.account.me()).name == "Cora Lindley"
  })
}

test "a session that ends hides the screen, and signing in there keeps what was typed"
    with scenarios, test_tabs {
  play(() => {
    (rose, (ann, ann_id)) = (offer_rose(gardener("Gus")), invited("Ann"))
    tab = ann.open_tab("/plants/{rose}")
    tab.type("Note", "Back on Friday.")
    expect tab.screen().contains("Rosa canina")
    for is_disabled in [true, false] {
      signed_in("admin").send(Server.people.set_disabled(ann_id, is_disabled))
    }

    expect becomes_true(1m, () => tab.is_visible("Your session has ended."))
    expect not tab.screen().contains("Rosa") and not tab.title().contains("Rosa")

    sign_in_by_form(tab, "ann", "a-password")
    expect tab.value("Note") == "Back on Friday."
    tab.click("Add note")
    expect tab.texts(css(".journal p"))[0] == "Ann wrote: Back on Friday."
  })
}
