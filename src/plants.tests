import test_tabs { css }
import server/scenarios { anonymous }
import ./cast { gardener, illustrator, signed_in }
import ./garden
import ./helpers { offer_of, offer_rose, span, usual_season }
import ./main { play }
import ./page_steps { pick_weeks }

with scenarios

test "an illustrator can't offer a plant, and a stranger can't see one" {
  play(() => {
    offering = Server.plants.offer(offer_of("Rosa canina"))
    expect illustrator("ann").send(offering) fails e
      and e.message == "Only a gardener can offer a plant."

    id = gardener("gus").send(offering)
    expect anonymous().send(Server.garden.plants()) fails e and e.kind is :signed_out
    expect anonymous().send(Server.garden.one(id)) fails e and e.kind is :signed_out
  })
}

test "only its gardener or a coordinator can describe or withdraw a plant" {
  play(() => {
    rose = offer_of("Rosa canina")
    id = gardener("gus").send(Server.plants.offer(rose))
    moving = Server.plants.describe(id, Edit.of(rose.details, Details {
      ..rose.details,
      location: "Wall",
    }))

    withdrawing = Server.plants.withdraw(id, Seen.of(rose.details))
    for other in [illustrator("ann"), gardener("hal")] {
      expect not other.send(Server.garden.one(id)).may_look_after
      expect other.send(moving) fails e and e.kind is :forbidden
      expect other.send(withdrawing) fails e and e.kind is :forbidden
    }

    coordinator = signed_in("admin")
    expect coordinator.send(moving).location == "Wall"
    expect coordinator.send(withdrawing) fails e and e.code == "changed_elsewhere"
  })
}

// ## Through the page

test "a gardener offers a plant, after correcting its weeks, and everyone sees it" with test_tabs {
  play(() => {
    tab = gardener("gus").open_tab("/plants")
    tab.click("Offer a plant")
    tab.type("Botanical name", "Rosa canina")
    tab.type("Where it grows", "Hedge")
    pick_weeks(tab, "Bud", span(0, 1))
    pick_weeks(tab, "Flower", span(4, 5))
    pick_weeks(tab, "Fruit", span(20, 80))
    tab.click("Offer this plant")
    expect tab.is_visible("Check the weeks for the fruit. That's longer than a year.")

    pick_weeks(tab, "Fruit", span(20, 23))
    tab.click("Offer this plant")
    expect tab.is_visible("Hedge · Offered by gus")

    ann = illustrator("ann")
    expect ann.send(Server.garden.plants())[0].season == usual_season()
    expect ann.open_tab("/plants").texts(css("tbody td"))
      == ["Rosa canina", "", "Hedge", "gus", "Open", "Open", "Open", ""]
  })
}

test "a name can have 80 characters and advice 1,000, however many bytes they take" with test_tabs {
  play(() => {
    tab = gardener("Gus").open_tab("/offer")
    (name, advice) = ("é".repeat(80), "é".repeat(1_000))
    tab.type("Where it grows", "Hedge")
    tab.type("Botanical name", "{name}é")
    tab.type("Advice for the artist", advice)
    tab.click("Offer this plant")
    expect tab.is_visible("Enter a botanical name of up to 80 characters.")

    tab.type("Botanical name", name)
    tab.type("Advice for the artist", "{advice}é")
    tab.click("Offer this plant")
    expect tab.is_visible("Keep this to 1,000 characters.") and tab.address() == "/offer"

    tab.type("Advice for the artist", advice)
    tab.click("Offer this plant")
    expect tab.texts(css("h1")) == [name]
    expect tab.texts(css("section:has(> .prose) > *")) == ["From the gardener", advice]
  })
}

test "a gardener edits a plant's details, and then withdraws it" with test_tabs {
  play(() => {
    gus = gardener("gus")
    tab = gus.open_tab("/plants/{gus.send(Server.plants.offer(offer_of("Rosa canina")))}")
    tab.click("More")
    tab.click("Edit details")
    tab.type("Common name", "Dog rose")
    tab.click("Save")
    expect tab.is_visible("Dog rose · Hedge · Offered by gus")

    tab.click("More")
    tab.click("Withdraw")
    tab.click("Withdraw plant")
    expect tab.address() == "/plants" and tab.is_visible("No plants have been offered yet.")
  })
}

test "dismissing the details asks first, if anything in them has been changed" with test_tabs {
  // The blank name doesn't fit its type.
  (field, typed) = each(
    ("Advice for the artist", "Come before ten."),
    ("Common name", "Dog rose"),
    ("Where it grows", "Wall"),
    ("Botanical name", " "),
  )

  play(() => {
    gus = gardener("gus")
    tab = gus.open_tab("/plants/{offer_rose(gus)}")
    tab.click("More")
    tab.click("Edit details")
    tab.press("escape")
    expect tab.count(css("dialog")) == 0

    tab.click("More")
    tab.click("Edit details")
    tab.type(field, typed)
    tab.press("escape")
    expect tab.is_visible("Discard your changes?")
    tab.click("Keep editing")
    expect tab.value(field) == typed
    tab.press("escape")
    tab.click("Discard")
    expect tab.count(css("dialog")) == 0 and tab.is_visible("Hedge · Offered by gus")
  })
}
