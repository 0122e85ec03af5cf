import test_tabs { css }
import server/scenarios
import ../share/season { Season }
import ./cast { gardener, illustrator, signed_in }
import ./helpers {
  Rose, claimed_rose, claiming, holding, news, offer_rose, revising, span, statuses, usual_season,
  week,
}
import ./main { play }
import ./page_steps { take_back }
import ./sample_garden { plant_garden }
import ./visits

with scenarios

test "only its artist records a drawing, for a week of their visit that has begun" {
  play(() => {
    (gus, ann) = (gardener("gus"), illustrator("ann", [span(-1, 4)]))
    rose = offer_rose(gus)
    recording = Server.drawings.record(rose, :bud, week(-1))
    expect ann.send(recording) fails e and e.kind is :not_found

    ann.send(claiming(rose, [:bud]))
    for other in [gus, signed_in("admin"), illustrator("bo", [span(-1, 4)])] {
      expect other.send(recording) fails e and e.kind is :forbidden
    }

    expect ann.send(Server.drawings.record(rose, :bud, week(1))) fails e
      and e.message == "That week hasn't begun yet."
    expect ann.send(Server.drawings.record(rose, :bud, week(-2))) fails e
      and e.message.contains("you weren't visiting")
    ann.send(recording)
    expect statuses(ann, rose) == [:drawn, :open, :open]
    expect ann.send(recording) fails e and e.message == "You've already recorded that drawing."
  })
}

test "a drawing can't be released, and only its artist or a coordinator can take it back" {
  play(() => {
    (gus, ann) = (gardener("gus"), illustrator("ann", [span(0, 4)]))
    rose = offer_rose(gus)
    ann.send(claiming(rose, [:bud]))
    for allowed in [copy ann, signed_in("admin")] {
      ann.send(Server.drawings.record(rose, :bud, week(0)))
      drawn = holding(gus, rose, :bud)
      expect gus.send(Server.claims.release(drawn)) fails e and e.message.contains("has been drawn")
      expect gus.send(Server.drawings.take_back(drawn)) fails e and e.kind is :forbidden
      allowed.send(Server.drawings.take_back(drawn))
      expect statuses(ann, rose) == [:claimed, :open, :open]
    }

    expect news(ann) == ["Coordinator marked your bud as not drawn after all."]
  })
}

test "removing a visit puts its claims at risk, and leaves its drawings alone" {
  play(() => {
    (rose, ann) = (offer_rose(gardener("gus")), illustrator("ann", [span(0, 4)]))
    ann.send(claiming(rose, [:bud, :flower]))
    ann.send(Server.drawings.record(rose, :bud, week(0)))
    ann.send(Server.visits.remove(Seen.of(ann.send(Server.visits.mine())[0])))
    expect statuses(ann, rose) == [:drawn, :at_risk, :open]
  })
}

// ## Too early

fn is_too_early(rose: Rose, stage: Stage, number: Int, earliest: Int) -> Bool {
  reply = rose.ann.post_call(Server.drawings.record(rose.id, stage, week(number)))
  reply.status() == 400 and reply.contains(span(earliest, earliest).dates())
}

test "a drawing can't be recorded more than four weeks before its stage is expected" {
  play(() => {
    rose = claimed_rose()
    expect rose.ann.send(Server.drawings.record(rose.id, :fruit, week(0))) fails e
      and e.message
        == "That's too early for the fruit. The earliest week is 21–27 Jun 2027. If it has come sooner, a gardener can revise the dates."
    expect is_too_early(rose, :flower, -1, earliest: 0)
    expect is_too_early(rose, :bud, -5, earliest: -4)

    rose.ann.send(Server.drawings.record(rose.id, :flower, week(0)))
    rose.ann.send(Server.drawings.record(rose.id, :bud, week(-4)))
    expect statuses(rose.ann, rose.id) == [:drawn, :drawn, :claimed]
  })
}

test "a drawing can be recorded for a week long after its stage was expected" {
  play(() => {
    rose = claimed_rose()
    scenarios.wait(24h * 7 * 20)
    signed_in("ann").send(Server.drawings.record(rose.id, :bud, week(20)))
  })
}

test "a revision can allow an earlier week, but can't take away one that came with the claim" {
  play(() => {
    rose = claimed_rose()
    revised = Season { ..usual_season(), bud: span(52, 53), fruit: span(3, 6) }
    _ = rose.gus.send(revising(rose.id, usual_season(), revised))
    expect is_too_early(rose, :fruit, -2, earliest: -1)
    rose.ann.send(Server.drawings.record(rose.id, :fruit, week(-1)))
    rose.ann.send(Server.drawings.record(rose.id, :bud, week(0)))

    // It's still the same claim after its drawing has been taken back.
    rose.ann.send(Server.drawings.take_back(holding(rose.ann, rose.id, :bud)))
    expect is_too_early(rose, :bud, -5, earliest: -4)
    rose.ann.send(Server.drawings.record(rose.id, :bud, week(-4)))

    _ = rose.gus.send(revising(rose.id, revised, usual_season()))
    expect statuses(rose.ann, rose.id) == [:drawn, :claimed, :drawn]
  })
}

// ## Through the page

test "the page offers only the weeks that can be recorded" with test_tabs {
  play(() => {
    rose = claimed_rose()
    tab = rose.ann.open_tab(each("/plants/{rose.id}", "/claims"))
    expect tab.is_visible("Mark flower as drawn") and not tab.is_visible("Mark fruit as drawn")
    tab.click("Mark bud as drawn")
    expect tab.texts(css("dialog option")) == [0, -1, -2, -3, -4].map(it => span(it, it).dates())
    tab.click("Cancel")

    revised = Season { ..usual_season(), bud: span(52, 53), fruit: span(3, 6) }
    _ = rose.gus.send(revising(rose.id, usual_season(), revised))
    tab.reload()
    expect tab.is_visible("Mark bud as drawn")
    tab.click("Mark fruit as drawn")
    expect tab.texts(css("dialog option")) == ["1–7 Mar 2027", "22–28 Feb 2027"]
  })
}

test "a claim falls at risk as its weeks pass, until its artist records the drawing"
    with test_tabs {
  play(() => {
    _ = plant_garden()
    scenarios.wait(24h * 7 * 6)
    tab = signed_in("ann").open_tab("/claims")
    expect tab.texts(css(".group-at_risk strong")) == ["Flower"]
    expect tab.texts(css(".group-claimed li p")) == ["Fruit · Yours to draw, 23 Aug – 12 Sep 2027."]

    tab.click("Mark flower as drawn")
    expect tab.count(css("dialog option")) == 6  // Her first visit was from week 0 to week 5.
    tab.type("In the week of", "8–14 Mar 2027")
    expect tab.has_text(css("dialog"), "outside the expected weeks, 15 Mar – 11 Apr 2027")
    tab.type("In the week of", "22–28 Mar 2027")
    tab.click("Record drawing")
    expect tab.count(css(".group-at_risk")) == 0
    expect tab.texts(css(".group-drawn .standing"))
      == ["Drawn by you, 1–7 Mar 2027.", "Drawn by you, 22–28 Mar 2027."]

    take_back(tab, :bud)
    expect tab.texts(css(".group-at_risk strong")) == ["Bud"]
  })
}
