// These read back what the screens show, and compare it with answers that were worked out by hand.
import test_tabs { BrowserTab, css }
import server/scenarios { wait }
import ./cast { gardener, illustrator, signed_in }
import ./drawings
import ./helpers { claiming, offer_rose, revising, span, week }
import ./main { play }
import ./page_steps { release }
import ./sample_garden { Garden, magnolia_season, plant_garden }

with scenarios, test_tabs

fn finishable(tab: BrowserTab) -> List<Text> { tab.texts(css(".group-alone a")) }

test "an illustrator sees what they could finish alone, and what needs a second artist" {
  play(() => {
    tab = plant_garden().ann.open_tab("/")
    expect finishable(tab) == ["Magnolia stellata", "Prunus spinosa"]
    expect tab.texts(css(".group-shared a")) == ["Davidia involucrata"]
    expect tab.texts(css(".group-second a")) == ["Akebia quinata", "Paeonia mascula"]
    expect tab.texts(css(".group-beyond a")) == ["Rosa canina"]
    expect tab.texts(css("h2 .badge")) == ["2", "1", "2", "1"]
    expect tab.texts(css(".gap")) == [
      "You'd miss the fruit by just 1 week. cy could draw it.",
      "You'd miss the flower. Nobody else can see it.",
    ]

    tab.type("Search", "blackthorn")
    tab.click("Claim all three of Prunus spinosa")
    expect tab.texts(css(".caption")) == ["Bud · you", "Flower · you", "Fruit · you"]
  })
}

test "bars and visits are drawn over their own weeks" {
  play(() => {
    // The timeline runs from week -1 to week 38, so each week takes 2.5% of it.
    tab = plant_garden().bo.open_tab("/")
    tab.type("Search", "Rosa")
    expect tab.attribute(css(".stage-flower .bar"), "style") == "left: 35%; width: 12.5%;"
    expect tab.attribute(css(".track .visit-band"), "style") == "left: 12.5%; width: 22.5%;"
  })
}

test "a plant stops being finishable when a stage passes undrawn, but not when it's drawn" {
  play(() => {
    _ = plant_garden()
    wait(24h * 21)
    tab = signed_in("ann").open_tab("/")
    expect finishable(tab) == ["Magnolia stellata"]
    expect tab.is_visible("Bud: Its weeks went by with no artist, so it needs new dates.")
    tab.click("Prunus spinosa")
    expect tab.is_visible("You could draw the flower and fruit. It needs new dates for the bud.")
  })
}

test "a plant's own screen gives the same verdict" {
  play(() => {
    tab = plant_garden().ann.open_tab("/")
    tab.click("Akebia quinata")
    expect tab.is_visible(
      "You could draw the bud and flower. It needs a second artist for the fruit."
    )
    tab.click("Claim bud and flower of Akebia quinata")
    expect tab.texts(css(".panel .badge")) == ["Claimed", "Claimed", "Open"]
  })
}

test "a plant still needs a second artist once the first has drawn all that they can" {
  play(() => {
    (rose, ann) = (offer_rose(gardener("gus")), illustrator("ann", [span(0, 1)]))
    bo = illustrator("bo", [span(5, 20)])
    ann.send(claiming(rose, [:bud]))
    ann.send(Server.drawings.record(rose, :bud, week(0)))

    tab = ann.open_tab("/")
    expect tab.texts(css(".group-second a")) == ["Rosa canina"]
    expect tab.texts(css(".gap")) == [
      "You'd miss the flower by just 3 weeks. bo could draw it.",
      "You'd miss the fruit. bo could draw it.",
    ]

    tab.click("Rosa canina")
    expect tab.is_visible(
      "You've drawn the bud. It needs a second artist for the flower and fruit."
    )
    bo.send(claiming(rose, [:flower, :fruit]))
    tab.reload()
    expect tab.is_visible("You've drawn the bud, and the rest is in other artists' hands.")
  })
}

test "a newcomer to an empty garden is told what to do" {
  play(() => {
    tab = illustrator("ann").open_tab("/")
    expect tab.is_visible("No plants are waiting for an artist just now.")
    tab.click("Add a visit")
    expect tab.is_visible("You haven't entered a visit yet.")
  })
}

// ## After a revision

fn garden_with_late_fruit() -> Garden {
  sample = plant_garden()
  _ = sample.gus.send(
    revising(sample.magnolia, magnolia_season(), magnolia_season().shifted([:fruit], 3))
  )
  sample
}

test "an artist's matches warn of their own claims at risk, and nobody else's" {
  play(() => {
    sample = garden_with_late_fruit()
    tab = sample.ann.open_tab("/")
    expect tab.has_text(css(".alert"), "You have 1 claim at risk.")
    expect finishable(tab) == ["Prunus spinosa"]
    expect sample.bo.open_tab("/").count(css(".alert")) == 0
  })
}

test "a gardener sees whose claims are at risk and who could step in, and releases one" {
  play(() => {
    tab = garden_with_late_fruit().gus.open_tab("/")
    expect tab.texts(css(".stats dd")) == ["14", "2", "0", "1", "1", "0 of 6"]
    expect tab.texts(css(".group-at_risk li p"))
      == ["Fruit · ann has no week left to see it. cy could draw it."]
    expect tab.texts(css(".row-label:has(.gap) a")) == ["Paeonia mascula", "Rosa canina"]

    release(tab, :fruit)
    expect tab.texts(css(".stats dd")) == ["15", "2", "0", "0", "1", "0 of 6"]
  })
}

test "another gardener sees the risk and the stages that have passed, but has no Release" {
  play(() => {
    _ = garden_with_late_fruit()
    wait(24h * 21)
    tab = gardener("hal").open_tab("/")
    expect tab.texts(css(".group-passed a")) == ["Prunus spinosa"]
    expect tab.count(css(".group-at_risk li")) == 1 and not tab.is_visible("Release fruit")
    tab.click("Only my plants")
    expect not tab.is_visible("Prunus spinosa")
  })
}

test "only staff see who is visiting when" {
  play(() => {
    sample = garden_with_late_fruit()
    tab = sample.gus.open_tab("/illustrators")
    expect tab.texts(css(".row-label strong")) == ["ann", "bo", "cy"]
    expect tab.texts(css(".row-label small")) == [
      "1 on course · 0 overbooked · 1 at risk · 1 drawn",
      "1 on course · 0 overbooked · 0 at risk · 0 drawn",
      "No claims yet",
    ]
    expect tab.texts(css(".caption")) == [
      "1 Mar – 11 Apr 2027",
      "16 Aug – 12 Sep 2027",
      "29 Mar – 30 May 2027",
      "27 Sep – 14 Nov 2027",
    ]
    expect sample.ann.open_tab("/illustrators")
      .is_visible("Only the garden's staff can see everyone's visits.")
  })
}

test "the table of plants gives each stage's status" {
  play(() => {
    tab = garden_with_late_fruit().bo.open_tab("/plants")
    expect tab.texts(css("tbody .badge"))[3..9]
      == ["Open", "Claimed", "Open", "Drawn", "Claimed", "At risk"]
  })
}

test "an artist who could step in is told so, and isn't named to themselves" {
  play(() => {
    (sample, cy) = (garden_with_late_fruit(), signed_in("cy"))
    expect cy.open_tab("/plants/{sample.magnolia}")
      .is_visible("ann has no week left to see it. You could step in, if it's released.")
    expect cy.send(Server.garden.one(sample.magnolia)).stages[2].could_draw.is_empty()
  })
}

test "up to five artists who could draw a stage are named, and more are counted" {
  play(() => {
    gus = gardener("Gus")
    rose = offer_rose(gus)
    _ = illustrator("Flo", [span(0, 1)])
    for name in ["Eve", "Di", "Cy", "Bo", "Ann"] { _ = illustrator(name, [span(0, 4)]) }
    tab = gus.open_tab("/plants/{rose}")
    expect tab.texts(css(".standing")) == [
      "Any of 6 artists could draw it.",
      "Ann, Bo, Cy, Di or Eve could draw it.",
      "Nobody is visiting then.",
    ]

    tab.click("Season")
    expect tab.texts(css(".gap")) == ["Nobody is visiting for the fruit."]
  })
}

test "Matches says when no plant's names or place match the search" {
  play(() => {
    _ = offer_rose(gardener("Gus"))
    tab = illustrator("Ann", [span(0, 5)]).open_tab("/")
    expect tab.is_visible("Rosa canina") and not tab.is_visible("No plant matches that search.")
    tab.type("Search", "oak")
    expect tab.is_visible("No plant matches that search.") and not tab.is_visible("Rosa canina")
  })
}

// A bar's tip has only its dates, which a plant's screen or the bar's caption also gives.
test "every tooltip but a bar's is on something that the keyboard can reach" {
  play(() => {
    sample = plant_garden()
    tab = each(sample.ann, sample.gus).open_tab("/")
    plant: Text = "/plants/{sample.magnolia}"
    lists: List<Text> = [
      "/", "/claims", "/visits", "/illustrators", "/plants", "/plates", "/notices",
    ]
    for address in lists + [plant, "{plant}/dates"] {
      tab.visit(address)
      expect tab.count(css(`[data-tip]:not(a):not(button):not([tabindex="0"]):not(.bar)`)) == 0
    }
  })
}
