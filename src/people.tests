import calls { Edit }
import tasks
import test_tabs { BrowserTab, css, open_tab }
import server/scenarios { anonymous, checkpoint, wait }
import ./account
import ./cast { gardener, id_of, illustrator, invited, mailed_code, signed_in }
import ./garden
import ./helpers { claiming, offer_rose, span, statuses }
import ./main { play }
import ./people
import ./reset
import ./sample_garden { plant_garden }
import ./visits

test "a coordinator invites someone as a gardener, demotes them, and disables them"
    with scenarios, test_tabs {
  play(() => {
    (office, since) = (signed_in("admin").open_tab("/account"), checkpoint())
    office.click("Account")
    office.click("People")
    office.type("Their name", "ann")
    office.type("Their email", "ann@example.com")
    office.type("Their role", "gardener")
    office.click("Invite")
    anonymous().send(Server.reset.set_password(mailed_code("ann", since), "a-password"))

    ann = signed_in("ann")
    expect ann.send(Server.people.list()).size == 2
    office.click("Manage ann@example.com")
    office.click("Make illustrator")
    expect ann.send(Server.people.list()) fails e and e.kind is :forbidden
    office.click("Manage ann@example.com")
    office.click("Disable")
    office.click("Go ahead")
    expect ann.send(Server.people.list()) fails e and e.kind is :signed_out
  })
}

// Each account on People, as in "Ann: Active".
fn accounts_shown(tab: BrowserTab) -> List<Text> {
  cells = tab.texts(css("tbody td:is(:nth-child(1), :nth-child(4))"))
  cells.chunks(2).map(row => "{row[0]}: {row[1]}").sorted()
}

test "withdrawing an invitation removes its row, ends its link and frees its name"
    with scenarios, test_tabs {
  play(() => {
    (gus, bo) = (gardener("Gus"), illustrator("Bo"))
    since = checkpoint()
    gus.send(Server.people.invite("Cy", "cy@example.com", :illustrator))
    code = mailed_code("Cy", since)
    tab = gus.open_tab("/people")
    expect accounts_shown(tab).has("Cy: Invited")
    tab.click("Manage cy@example.com")
    tab.click("Withdraw invitation")
    expect accounts_shown(tab) == ["Bo: Active", "Coordinator: Active", "Gus: Active"]

    cy = open_tab("/reset#{code}", browser: "phone")
    cy.type("Password", "a-password")
    cy.click("Set password")
    expect cy.is_visible("This link has been used or has expired.")
    expect bo.send(Server.account.rename(Edit.of("Bo", "Cy"))) == "Cy"
  })
}

test "an illustrator who is enabled again can sign in, and has her claims but no visits"
    with scenarios, test_tabs {
  play(() => {
    gus = gardener("Gus")
    rose = offer_rose(gus)
    illustrator("Ann", [span(0, 5)]).send(claiming(rose, [:bud]))
    tab = gus.open_tab("/people")
    tab.click("Manage ann@example.com")
    tab.click("Disable")
    tab.click("Go ahead")
    expect accounts_shown(tab)[0] == "Ann: Disabled"
    tab.click("Manage ann@example.com")
    tab.click("Enable")
    expect accounts_shown(tab)[0] == "Ann: Active"

    ann = signed_in("Ann")
    expect ann.send(Server.visits.mine()).is_empty()
    bud = ann.send(Server.garden.one(rose)).stages[0]
    expect bud.held?.is_mine == true and bud.status == :at_risk
  })
}

test "gardeners can't give a role, or change their equals or a coordinator" with scenarios {
  play(() => {
    ((ann, _), _) = (invited("ann", :gardener), invited("bo", :gardener))
    inviting = Server.people.invite("cy", "cy@example.com", :gardener)
    expect ann.send(inviting) fails e and e.kind is :forbidden
    for person in ann.send(Server.people.list()) {
      expect ann.send(Server.people.set_disabled(person.id, true)) fails e and e.kind is :forbidden
    }
  })
}

test "a coordinator can disable another, even the first, but not themselves" with scenarios {
  play(() => {
    ((ann, ann_id), first) = (invited("ann", :coordinator), signed_in("admin"))
    ann.send(Server.people.set_disabled(id_of(ann, "admin"), true))
    expect first.send(Server.people.list()) fails e and e.kind is :signed_out
    expect ann.send(Server.people.set_disabled(ann_id, true)) fails e and e.kind is :forbidden
  })
}

test "when an illustrator leaves or joins the staff, their claims stay and show as at risk"
    with scenarios {
  play(() => {
    (sample, coordinator) = (plant_garden(), signed_in("admin"))
    ann_id = id_of(coordinator, "ann")
    coordinator.send(
      each(Server.people.set_disabled(ann_id, true), Server.people.set_role(ann_id, :gardener))
    )
    expect statuses(coordinator, sample.magnolia) == [:drawn, :at_risk, :at_risk]
  })
}

test "a visit that's on its way when its artist leaves or joins the staff isn't saved"
    with scenarios {
  play(() => {
    ((ann, ann_id), coordinator) = (invited("ann"), signed_in("admin"))
    leaving = each(
      Server.people.set_disabled(ann_id, true),
      Server.people.set_role(ann_id, :gardener),
      Server.people.set_role(ann_id, :coordinator),
    )

    replies = tasks.map_index(2, i => {
      if i == 0 {
        return ann.with_slow_body(4s).post_call(Server.visits.add(span(0, 4)))
      }

      wait(1s)
      coordinator.post_call(leaving)
    })

    expect replies[1].status() == 200
    expect coordinator.send(Server.visits.coming()).is_empty()
  })
}
