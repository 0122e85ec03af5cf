// The steps under "Try it" in README.md.
import test_tabs { css, open_tab }
import server/scenarios { checkpoint, wait }
import ./cast { mailed_code }
import ./main { play }
import ./page_steps { sign_in_by_form }

test "a newcomer gets from signing in to a claim that's at risk" with scenarios, test_tabs {
  set_time_limit(2m)
  play(() => {
    (office, since) = (open_tab("/"), checkpoint())
    sign_in_by_form(office, "admin", "a-password")
    office.click("Offer a plant")
    office.type("Botanical name", "Rosa canina")
    office.type("Where it grows", "Hedge")
    office.click("Offer this plant")

    office.click("Account")
    office.click("People")
    office.type("Their name", "Ann")
    office.type("Their email", "ann@example.com")
    office.click("Invite")

    ann = open_tab("/reset#{mailed_code("Ann", since)}", browser: "private")
    ann.type("Password", "pencil-and-ink")
    ann.click("Set password")
    ann.click("Sign in with it")
    sign_in_by_form(ann, "ann", "pencil-and-ink")
    ann.click("My visits")
    ann.click("Add visit")
    ann.click("Matches")
    expect ann.texts(css(".group-alone a")) == ["Rosa canina"]
    ann.click("Claim all three of Rosa canina")

    office.click("Season")
    office.click("Rosa canina")
    office.click("Revise dates")
    office.click("A week later")
    expect office.is_visible("Ann's claim on the bud would be at risk.")
    revised = checkpoint()
    office.click("Save dates")
    office.click("Season")
    wait(1m)
    expect office.texts(css(".group-at_risk strong")) == ["Bud", "Flower", "Fruit"]
    expect ann.is_visible("Notices, 3 unread")
    expect revised.outgoing_calls("MAIL ann@example.com").size == 3
  })
}
