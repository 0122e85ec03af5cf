// These read back what the screens show, and compare it with answers that were worked out by hand.
import test_tabs { BrowserTab, css }
import server/scenarios { wait }
import ./account { joined, signed_in }
import ./main { play }
import ./sample_garden { plant_garden }

with scenarios, test_tabs

fn finishable(tab: BrowserTab) -> List<Text> { tab.texts(css(".group-alone a")) }

test "an illustrator sees what they could finish alone, and what needs a second artist" {
  play(() => {
    tab = plant_garden().ann.open_tab("/")
    expect finishable(tab) == ["Magnolia stellata", "Prunus spinosa"]
    expect tab.texts(css(".group-shared a")) == ["Davidia involucrata"]
    expect tab.texts(css(".group-second a")) == ["Akebia quinata", "Paeonia mascula"]
    expect tab.texts(css(".group-beyond a")) == ["Rosa canina"]
    expect tab.texts(css("h2 .badge")) == ["2", "1", "2", "1"]
    expect tab.texts(css(".gap")) == [
      "You'd miss the fruit by just 1 week. cy could draw it.",
      "You'd miss the flower. Nobody else can see it.",
    ]

    tab.type("Search", "blackthorn")
    tab.click("Claim all three of Prunus spinosa")
    expect tab.texts(css(".caption")) == ["Bud · you", "Flower · you", "Fruit · you"]
  })
}

test "bars and visits are drawn over their own weeks" {
  play(() => {
    // The timeline runs from week -1 to week 38, so each week takes 2.5% of it.
    tab = plant_garden().bo.open_tab("/")
    tab.type("Search", "Rosa")
    expect tab.attribute(css(".stage-flower .bar"), "style") == "left: 35%; width: 12.5%;"
    expect tab.attribute(css(".track .visit-band"), "style") == "left: 12.5%; width: 22.5%;"
  })
}

test "a plant stops being finishable when a stage passes undrawn, but not when it's drawn" {
  play(() => {
    _ = plant_garden()
    wait(24h * 21)
    tab = signed_in("ann").open_tab("/")
    expect finishable(tab) == ["Magnolia stellata"]
    expect tab.is_visible("Bud: Its weeks went by with no artist, so it needs new dates.")
  })
}

test "a plant's own screen gives the same verdict" {
  play(() => {
    tab = plant_garden().ann.open_tab("/")
    tab.click("Akebia quinata")
    expect tab.is_visible(
      "You could draw the bud and flower. It needs a second artist for the fruit."
    )
    tab.click("Claim bud and flower of Akebia quinata")
    expect tab.texts(css(".panel .badge")) == ["Claimed", "Claimed", "Open"]
  })
}

test "a newcomer to an empty garden is told what to do" {
  play(() => {
    tab = joined("ann").open_tab("/")
    expect tab.is_visible("No plants are waiting for an artist just now.")
    tab.click("Add a visit")
    expect tab.is_visible("You haven't entered a visit yet.")
  })
}
