import tasks
import test_tabs { css }
import server/scenarios { TestClient, becomes_true, checkpoint, kill, start, wait }
import ../share/matching { Status }
import ./busy_garden { busy_garden, planned, rose_season }
import ./cast { gardener, illustrator }
import ./drawings
import ./helpers { claiming, news, offer_rose, revising, span, statuses, usual_season, week }
import ./main { play }
import ./page_steps { pick_weeks }
import ./sample_garden { plant_garden }
import ./notices

with scenarios

fn late_season() -> Season {
  Season { bud: span(8, 9), flower: span(10, 11), fruit: span(22, 25) }
}

test "revised dates keep every claim and drawing, and each artist is told how they stand" {
  play(() => {
    (gus, hal) = (gardener("gus"), gardener("hal"))
    (ann, bo) = (illustrator("ann", [span(0, 4)]), illustrator("bo", [span(22, 22)]))
    (rose, since) = (offer_rose(gus), checkpoint())
    ann.send(claiming(rose, [:bud, :flower]))
    ann.send(Server.drawings.record(rose, :bud, week(0)))
    bo.send(claiming(rose, [:fruit]))

    _ = hal.send(revising(rose, usual_season(), late_season()))
    wait(1m)
    expect since.outgoing_calls("MAIL ann@example.com").size == 1
    expect since.outgoing_calls("MAIL bo@example.com").is_empty()
    kill()
    start([])
    expect statuses(gus, rose) == [:drawn, :at_risk, :claimed]
    expect news(ann) == ["hal moved the flower to 10–23 May 2027. Your claim is now at risk."]
    expect news(bo) == ["hal moved the fruit to 2–29 Aug 2027. You can still see it."]

    _ = gus.send(revising(rose, late_season(), Season { ..late_season(), flower: span(4, 4) }))
    expect statuses(gus, rose) == [:drawn, :claimed, :claimed]
    expect news(ann)[0].ends_with("Your claim is no longer at risk.") and news(bo).size == 1
  })
}

test "a claim that's at risk is still its artist's, and they can still record its drawing" {
  play(() => {
    (gus, ann) = (gardener("gus"), illustrator("ann", [span(0, 4)]))
    rose = offer_rose(gus)
    ann.send(claiming(rose, [:bud]))
    _ = gus.send(revising(rose, usual_season(), late_season()))
    expect illustrator("bo", [span(8, 9)]).send(claiming(rose, [:bud], late_season())) fails e
      and e.message == "ann has already claimed the bud."
    ann.send(Server.drawings.record(rose, :bud, week(0)))
  })
}

test "a claim that races a revision is either refused, or kept and reported" {
  play(() => {
    (gus, ann) = (gardener("gus"), illustrator("ann", [span(0, 4)]))
    rose = offer_rose(gus)
    simulate(only: [], () => {
      replies = tasks.map_index(2, i => match i {
        0 => ann.post_call(claiming(rose, [:bud]))
        else => gus.post_call(revising(rose, usual_season(), late_season()))
      })

      if replies[0].status() == 200 {
        expect statuses(ann, rose)[0] == :at_risk and news(ann).size == 1
      } else {
        expect statuses(ann, rose)[0] == :open and replies[0].contains("dates have been revised")
      }
    })
  })
}

test "dates can't be revised by an illustrator, to years away, or over a colleague's revision" {
  play(() => {
    (gus, ann) = (gardener("gus"), illustrator("ann", []))
    rose = offer_rose(gus)
    delaying = revising(rose, usual_season(), late_season())
    expect ann.send(delaying) fails e and e.kind is :forbidden
    expect ann.send(Server.revisions.holders(rose)) fails e and e.kind is :forbidden
    expect gus.send(revising(rose, usual_season(), usual_season().shifted([:bud], 200))) fails e
      and e.message == "Check the weeks for the bud. That's more than two years away."

    _ = gardener("hal").send(delaying)
    expect gus.send(revising(rose, usual_season(), usual_season().shifted([:bud], 1))) fails e
      and e.code == "changed_elsewhere"
  })
}

test "a gardener sees who would be at risk before saving, and the artist sees it after"
    with test_tabs {
  play(() => {
    sample = plant_garden()
    address = "/plants/{sample.magnolia}"
    (gus, ann) = (sample.gus.open_tab(address), sample.ann.open_tab(address))
    expect not ann.is_visible("Revise dates")

    gus.click("Revise dates")
    for _ in 0..4 { gus.click("A week later") }
    gus.click("A week earlier")
    expect gus.texts(css(".outcome")) == [
      "ann has drawn the bud, and that stays.",
      "ann can still see the flower.",
      "ann's claim on the fruit would be at risk.",
    ]

    pick_weeks(gus, "Flower", span(6, 7))
    gus.click("Save dates")
    expect gus.texts(css(".panel .muted"))
      == ["Expected 1–14 Mar 2027", "Expected 12–25 Apr 2027", "Expected 13 Sep – 24 Oct 2027"]
    expect gus.is_visible("ann has no week left to see it. bo could draw it.")
    expect becomes_true(
      20s,
      () => ann.texts(css(".panel .badge")) == ["Drawn", "At risk", "At risk"],
    )
  })
}

test "the preview says of each artist's claim what they're told once it's saved" with test_tabs {
  // Ann is here until week 4, and Bo in week 22 alone.
  (flower, previewed, status, told) = each(
    (span(4, 4), "ann could see the flower again.", Status.claimed, "no longer at risk."),
    (
      span(22, 22),
      "ann's claim on the flower would still be at risk.",
      Status.at_risk,
      "still at risk.",
    ),
    (
      span(-1, -1),
      "ann's claim on the flower would still be at risk.",
      Status.at_risk,
      "still at risk.",
    ),
  )

  play(() => {
    gus = gardener("gus")
    (ann, bo) = (illustrator("ann", [span(-1, 4)]), illustrator("bo", [span(22, 22)]))
    rose = offer_rose(gus)
    ann.send(claiming(rose, [:flower]))
    bo.send(claiming(rose, [:fruit]))
    _ = gus.send(revising(rose, usual_season(), late_season()))

    tab = gus.open_tab("/plants/{rose}/dates")
    pick_weeks(tab, "Flower", flower)
    pick_weeks(tab, "Fruit", span(4, 21))
    expect tab.texts(css(".outcome"))
      == ["Nobody has claimed the bud.", previewed, "bo's claim on the fruit would be at risk."]

    tab.click("Save dates")
    expect statuses(gus, rose) == [:open, status, :at_risk]
    expect news(ann)[0].ends_with(told) and news(bo)[0].ends_with("now at risk.")
  })
}

// ## Lost weeks

// Gives the oldest first.
fn told(artist: TestClient) -> List<Text> {
  artist.send(Server.notices.mine()).reversed().map(it => {
    "{if it.is_urgent { "urgent" } else { "routine" }}, {it.plant_name}: {it.text}"
  })
}

test "moving one plant can cost another its week, which is previewed and mailed" with test_tabs {
  play(() => {
    busy = busy_garden()
    busy.ann.send(busy.claiming_iris([:bud]))
    (tab, since) = (busy.gus.open_tab("/plants/{busy.rose}/dates"), checkpoint())
    expect tab.count(css(".crowded")) == 0
    pick_weeks(tab, "Bud", span(0, 0))
    expect tab.texts(css(".crowded")) == ["ann's claim on the bud of Iris would be overbooked."]

    tab.click("Save dates")
    expect statuses(busy.ann, busy.rose) == [:claimed, :claimed, :open]
    expect statuses(busy.ann, busy.iris) == [:overbooked, :open, :open]

    early = Season { ..rose_season(), bud: span(0, 0) }
    _ = busy.gus.send(revising(busy.rose, early, rose_season()))
    expect planned(busy.ann).size == 3
    expect told(busy.ann) == [
      "routine, Rosa: gus moved the bud to 1–7 Mar 2027. You can still see it.",
      "urgent, Iris: Your claim on the bud is now overbooked, because gus moved the dates of Rosa.",
      "routine, Rosa: gus moved the bud to 1–21 Mar 2027. You can still see it.",
    ]

    wait(1m)
    letters = since.outgoing_calls("MAIL ann@example.com")
    expect letters.size == 1 and letters[0].body.contains("/plants/{busy.iris}")
  })
}

test "a stage that moves and is overbooked gets one notice, which says so" with test_tabs {
  play(() => {
    busy = busy_garden()
    (tab, since) = (busy.gus.open_tab("/plants/{busy.rose}/dates"), checkpoint())
    for stage in ["Bud", "Flower"] { pick_weeks(tab, stage, span(1, 1)) }
    expect tab.texts(css(".outcome, .crowded")) == [
      "ann can still see the bud.",
      "ann's claim on the flower would be overbooked.",
      "Nobody has claimed the fruit.",
    ]

    tab.click("Save dates")
    expect planned(busy.ann) == ["1 Rosa bud"]
    expect told(busy.ann) == [
      "routine, Rosa: gus moved the bud to 8–14 Mar 2027. You can still see it.",
      "urgent, Rosa: gus moved the flower to 8–14 Mar 2027. Your claim is now overbooked.",
    ]

    wait(1m)
    expect since.outgoing_calls("MAIL ann@example.com").size == 1
  })
}

test "the preview and the notice agree about a claim that's overbooked before or after"
    with test_tabs {
  // The rose's bud has week 1. Its flower is in week 1 too, or else in week 9, when Ann has left.
  (was, now, previewed, urgency, ending) = each(
    (
      1,
      span(-1, 0),
      "ann's plan would have a week for the flower again.",
      "routine",
      "no longer overbooked.",
    ),
    (1, span(9, 9), "ann's claim on the flower would be at risk.", "urgent", "now at risk."),
    (
      9,
      span(1, 1),
      "ann could see the flower again, but it would be overbooked.",
      "routine",
      "but it's overbooked.",
    ),
  )

  play(() => {
    busy = busy_garden()
    squeezed = Season { ..rose_season(), bud: span(1, 1), flower: span(was, was) }
    _ = busy.gus.send(revising(busy.rose, rose_season(), squeezed))
    tab = busy.gus.open_tab("/plants/{busy.rose}/dates")
    if was == 1 {
      expect tab.is_visible("ann's claim on the flower would still be overbooked.")
    }

    pick_weeks(tab, "Flower", now)
    expect tab.texts(css(".outcome"))[1] == previewed
    tab.click("Save dates")
    [_, _, latest] = told(busy.ann) else panic("each move gives one notice")
    expect latest.starts_with(urgency) and latest.ends_with(ending)
  })
}

test "a stage that stays put can lose its week to another of its own plant" {
  play(() => {
    busy = busy_garden()
    tight = Season { ..rose_season(), flower: span(1, 1) }
    _ = busy.gus.send(revising(busy.rose, rose_season(), tight))
    _ = busy.gus.send(revising(busy.rose, tight, Season { ..tight, bud: span(1, 1) }))
    expect told(busy.ann)[1..] == [
      "routine, Rosa: gus moved the bud to 8–14 Mar 2027. You can still see it.",
      "urgent, Rosa: Your claim on the flower is now overbooked, because gus moved the dates of Rosa.",
    ]
  })
}

test "a claim that races a revision of another plant is refused, or told that it lost its week" {
  play(() => {
    busy = busy_garden()
    early = Season { ..rose_season(), bud: span(0, 0) }
    simulate(only: [], () => {
      replies = tasks.map_index(2, i => match i {
        0 => busy.ann.post_call(busy.claiming_iris([:bud]))
        else => busy.gus.post_call(revising(busy.rose, rose_season(), early))
      })

      if replies[0].status() == 200 {
        expect statuses(busy.ann, busy.iris)[0] == :overbooked
          and told(busy.ann)[1].starts_with("urgent, Iris")
      } else {
        expect replies[0].contains("no room") and told(busy.ann).size == 1
      }
    })
  })
}
