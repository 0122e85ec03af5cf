import tasks
import test_tabs { css }
import server/scenarios { becomes_true, wait }
import ./cast { gardener, illustrator, signed_in }
import ./garden
import ./helpers { claiming, holding, offer_of, offer_rose, revising, span, statuses, usual_season }
import ./main { play }
import ./page_steps { ask_to_release, confirm_release, release }
import ./plants
import ./visits

with scenarios

test "a claim for several stages gets all of them or none" {
  play(() => {
    rose = offer_rose(gardener("gus"))
    (ann, bo) = (illustrator("ann", [span(1, 4)]), illustrator("bo", [span(5, 6)]))
    expect ann.send(claiming(rose, [:bud, :fruit])) fails e
      and e.message == "You won't be visiting while it's in fruit, 19 Jul – 15 Aug 2027."

    bo.send(claiming(rose, [:flower]))
    expect ann.send(claiming(rose, [:bud, :flower])) fails e
      and e.message == "bo has already claimed the flower."
    expect statuses(ann, rose) == [:open, :claimed, :open]
  })
}

test "a stage can't be claimed by a gardener, or once its weeks have passed" {
  play(() => {
    gus = gardener("gus")
    (rose, _) = (offer_rose(gus), illustrator("ann", [span(1, 4)]))
    expect gus.send(claiming(rose, [:bud])) fails e and e.kind is :forbidden
    wait(24h * 14)
    expect signed_in("ann").send(claiming(rose, [:bud])) fails e
      and e.message == "The weeks for the bud have passed."
  })
}

test "four artists race for one stage, and exactly one gets it" {
  play(() => {
    rose = offer_rose(gardener("gus"))
    artists = ["ann", "bo", "cy", "di"].map(name => illustrator(name, [span(1, 4)]))
    simulate(only: [], () => {
      replies = tasks.map_index(artists.size, i => artists[i].post_call(claiming(rose, [:bud])))
      expect replies.count(reply => reply.status() == 200) == 1
      expect replies.count(reply => reply.contains("has already claimed the bud")) == 3
    })
  })
}

test "a claim is saved once, even if the server crashes or its disk fails" {
  play(() => {
    (rose, ann) = (offer_rose(gardener("gus")), illustrator("ann", [span(1, 4)]))
    same_call = ann.with_header("idempotency-key", "first-claim")
    _ = simulate(() => same_call.post_call(claiming(rose, [:bud, :flower])))
    same_call.send(claiming(rose, [:bud, :flower]))
    expect statuses(ann, rose) == [:claimed, :claimed, :open]
  })
}

test "only its artist, the plant's gardener or a coordinator can release a claim" {
  play(() => {
    (gus, ann) = (gardener("gus"), illustrator("ann", [span(1, 4)]))
    rose = offer_rose(gus)
    ann.send(claiming(rose, [:bud]))
    releasing = Server.claims.release(holding(ann, rose, :bud))
    for other in [illustrator("bo", []), gardener("hal")] {
      expect other.send(Server.garden.one(rose)).stages[0].held?.allowed.is_empty() == true
      expect other.send(releasing) fails e and e.kind is :forbidden
    }

    for allowed in [copy ann, gus, signed_in("admin")] {
      allowed.send(releasing)
      expect statuses(ann, rose) == [:open, :open, :open]
      ann.send(claiming(rose, [:bud]))
    }
  })
}

test "a gardener whose screen is behind doesn't release the next artist's claim" {
  play(() => {
    (gus, ann, bo) =
      (gardener("gus"), illustrator("ann", [span(1, 4)]), illustrator("bo", [span(0, 0)]))
    rose = offer_rose(gus)
    ann.send(claiming(rose, [:bud]))
    releasing = Server.claims.release(holding(gus, rose, :bud))
    ann.send(releasing)
    bo.send(claiming(rose, [:bud]))
    expect gus.send(releasing) fails e and e.code == "changed_elsewhere"
  })
}

test "a plant can't be withdrawn from under an artist" {
  play(() => {
    gus = gardener("gus")
    rose = offer_rose(gus)
    illustrator("ann", [span(1, 4)]).send(claiming(rose, [:bud]))
    expect gus.send(Server.plants.withdraw(rose, Seen.of(offer_of("Rosa canina").details))) fails e
      and e.message == "A plant can't be withdrawn while any of its stages is claimed or drawn."
  })
}

// ## Through the page

test "a plate says what an artist could draw, and lets them claim and release it" with test_tabs {
  play(() => {
    (rose, _) = (offer_rose(gardener("gus")), illustrator("bo", [span(23, 30)]))
    tab = illustrator("ann", [span(1, 3)]).open_tab("/plants/{rose}")
    expect tab.texts(css(".standing")) == [
      "You could draw it 8–14 Mar 2027.",
      "You'd miss the flower by just 1 week. Nobody else can see it.",
      "You'd miss the fruit. bo could draw it.",
    ]
    expect tab.texts(css(".panel button")) == ["Claim bud"]

    tab.click(css(".panel button"))
    expect tab.texts(css(".panel .badge")) == ["Claimed", "Open", "Open"]
    expect tab.is_visible("Yours to draw, 8–14 Mar 2027.")
    expect tab.texts(css(".caption")) == ["Bud · you", "Flower", "Fruit"]

    release(tab, :bud)
    expect tab.texts(css(".panel .badge")) == ["Open", "Open", "Open"]
  })
}

test "of two artists who both see a stage as open, the second is told who has it" with test_tabs {
  play(() => {
    address = "/plants/{offer_rose(gardener("gus"))}"
    ann = illustrator("ann", [span(0, 0)]).open_tab(address)
    bo = illustrator("bo", [span(1, 1)]).open_tab(address)
    bo.set_network(:late_request(2s))
    bo.click(css(".panel button"))
    ann.click(css(".panel button"))
    expect becomes_true(5s, () => bo.is_visible("ann has already claimed the bud."))
    expect bo.is_visible("ann will draw it.") and bo.count(css(".panel button")) == 0
  })
}

test "a claim isn't released for being at risk if its artist has just rescued it" with test_tabs {
  play(() => {
    (gus, ann) = (gardener("gus"), illustrator("ann", [span(0, 4)]))
    rose = offer_rose(gus)
    ann.send(claiming(rose, [:flower]))
    _ = gus.send(revising(rose, usual_season(), usual_season().shifted([:flower], 5)))

    tab = gus.open_tab(each("/plants/{rose}", "/"))
    ask_to_release(tab, :flower)
    ann.send(Server.visits.add(span(9, 9)))
    wait(5s)
    if tab.is_visible("Release claim") { confirm_release(tab) }
    expect statuses(gus, rose) == [:open, :claimed, :open]
  })
}
