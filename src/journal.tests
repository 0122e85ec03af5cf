import test_tabs { css }
import server/scenarios
import ./cast { signed_in }
import ./claims
import ./drawings
import ./helpers { holding, news, revising, week }
import ./main { play }
import ./sample_garden { magnolia_season, plant_garden }

with scenarios, test_tabs

test "the journal tells a plant's story, newest first" {
  play(() => {
    sample = plant_garden()
    (gus, id) = (copy sample.gus, copy sample.magnolia)
    _ = gus.send(revising(id, magnolia_season(), magnolia_season()))
    _ = gus.send(revising(id, magnolia_season(), magnolia_season().shifted([:fruit], 3)))
    gus.send(Server.claims.release(holding(gus, id, :fruit)))
    sample.ann.send(Server.claims.release(holding(gus, id, :flower)))
    gus.send(Server.journal.write(id, "Frost tonight."))

    tab = sample.bo.open_tab("/plants/{id}")
    tab.click("Show earlier entries")
    expect tab.texts(css(".journal p")) == [
      "gus wrote: Frost tonight.",
      "ann gave up the flower.",
      "gus released ann's claim on the fruit.",
      "gus revised the dates. Fruit: 23 Aug – 3 Oct 2027 → 13 Sep – 24 Oct 2027",
      "ann drew the bud.",
      "ann claimed the bud, flower and fruit.",
      "gus offered this plant.",
    ]
  })
}

test "the journal says who took back a drawing, and whose it was" {
  play(() => {
    sample = plant_garden()
    (ann, id) = (copy sample.ann, copy sample.magnolia)
    ann.send(Server.drawings.take_back(holding(ann, id, :bud)))
    ann.send(Server.drawings.record(id, :flower, week(0)))
    signed_in("admin").send(Server.drawings.take_back(holding(ann, id, :flower)))
    expect sample.bo.open_tab("/plants/{id}").texts(css(".journal p"))[..3] == [
      "Coordinator marked ann's flower as not drawn.",
      "ann drew the flower.",
      "ann marked the bud as not drawn.",
    ]
  })
}

test "a note reaches the plant's gardener and each of its artists once" {
  play(() => {
    sample = plant_garden()
    tab = sample.bo.open_tab("/plants/{sample.magnolia}")
    tab.type("Note", " ")
    tab.click("Add note")
    expect tab.is_visible("Write a note of up to 1,000 characters.")

    tab.type("Note", "It's opening!")
    tab.click("Add note")
    expect news(sample.ann) == ["bo wrote: It's opening!"] and news(sample.gus) == news(sample.ann)
    expect news(sample.bo).is_empty()
  })
}
