import test_tabs { css }
import server/scenarios
import ./account { signed_in }
import ./helpers {
  claiming, gardener, holding, illustrator, news, offer_rose, span, statuses, week,
}
import ./main { play }
import ./sample_garden { plant_garden }
import ./visits

with scenarios

test "only its artist records a drawing, for a week of their visit that has begun" {
  play(() => {
    (gus, ann) = (gardener("gus"), illustrator("ann", [span(-1, 4)]))
    rose = offer_rose(gus)
    recording = Server.drawings.record(rose, :bud, week(-1))
    expect ann.send(recording) fails e and e.kind is :not_found

    ann.send(claiming(rose, [:bud]))
    for other in [gus, signed_in("admin"), illustrator("bo", [span(-1, 4)])] {
      expect other.send(recording) fails e and e.kind is :forbidden
    }

    expect ann.send(Server.drawings.record(rose, :bud, week(1))) fails e
      and e.message == "That week hasn't begun yet."
    expect ann.send(Server.drawings.record(rose, :bud, week(-2))) fails e
      and e.message.contains("you weren't visiting")
    ann.send(recording)
    expect statuses(ann, rose) == [:drawn, :open, :open]
    expect ann.send(recording) fails e and e.message == "You've already recorded that drawing."
  })
}

test "a drawing can't be released, and only its artist or a coordinator can take it back" {
  play(() => {
    (gus, ann) = (gardener("gus"), illustrator("ann", [span(0, 4)]))
    rose = offer_rose(gus)
    ann.send(claiming(rose, [:bud]))
    for allowed in [copy ann, signed_in("admin")] {
      ann.send(Server.drawings.record(rose, :bud, week(0)))
      drawn = holding(gus, rose, :bud)
      expect gus.send(Server.claims.release(drawn)) fails e and e.message.contains("has been drawn")
      expect gus.send(Server.drawings.take_back(drawn)) fails e and e.kind is :forbidden
      allowed.send(Server.drawings.take_back(drawn))
      expect statuses(ann, rose) == [:claimed, :open, :open]
    }

    expect news(ann) == ["Coordinator marked your bud as not drawn after all."]
  })
}

test "removing a visit puts its claims at risk, and leaves its drawings alone" {
  play(() => {
    (rose, ann) = (offer_rose(gardener("gus")), illustrator("ann", [span(0, 4)]))
    ann.send(claiming(rose, [:bud, :flower]))
    ann.send(Server.drawings.record(rose, :bud, week(0)))
    ann.send(Server.visits.remove(Seen.of(ann.send(Server.visits.mine())[0])))
    expect statuses(ann, rose) == [:drawn, :at_risk, :open]
  })
}

// ## Through the page

test "a claim falls at risk as its weeks pass, until its artist records the drawing"
    with test_tabs {
  play(() => {
    _ = plant_garden()
    scenarios.wait(24h * 7 * 6)
    tab = signed_in("ann").open_tab("/claims")
    expect tab.texts(css(".group-at_risk strong")) == ["Flower"]
    expect tab.texts(css(".group-claimed li p")) == ["Fruit · Yours to draw, 23 Aug – 12 Sep 2027."]

    tab.click("Mark flower as drawn")
    expect tab.count(css("dialog option")) == 6  // Her first visit was from week 0 to week 5.
    tab.type("In the week of", "8–14 Mar 2027")
    expect tab.has_text(css("dialog"), "outside the expected weeks, 15 Mar – 11 Apr 2027")
    tab.type("In the week of", "22–28 Mar 2027")
    tab.click("Record drawing")
    expect tab.count(css(".group-at_risk")) == 0
    expect tab.texts(css(".group-drawn .standing"))
      == ["Drawn by you, 1–7 Mar 2027.", "Drawn by you, 22–28 Mar 2027."]

    tab.click("Take back bud")
    tab.click("Mark as not drawn")
    expect tab.texts(css(".group-at_risk strong")) == ["Bud"]
  })
}
