import test_tabs { css, role }
import server/scenarios { TestClient, kill, start }
import ./busy_garden { busy_garden }
import ./cast { gardener, illustrator }
import ./helpers { span, week }
import ./main { play }
import ./page_steps { pick_weeks }
import ./sample_garden { plant_garden }

with scenarios

fn stays(artist: TestClient) -> List<Span> {
  artist.send(Server.visits.mine()).map(visit => visit.weeks)
}

test "visits are kept in order, and last through a restart" {
  play(() => {
    ann = illustrator("ann", [span(20, 22), span(1, 4)])
    kill()
    start([])
    expect stays(ann) == [span(1, 4), span(20, 22)]
  })
}

test "a visit can't overlap another, though it can overlap where it was" {
  play(() => {
    ann = illustrator("ann", [span(1, 4), span(8, 9)])
    expect ann.send(Server.visits.add(span(4, 5))) fails e
      and e.message == "That overlaps your visit of 8 Mar – 4 Apr 2027. Change that one instead."

    id = ann.send(Server.visits.mine())[0].id
    expect ann.send(Server.visits.change(id, Edit.of(span(1, 4), span(2, 8)))) fails e
      and e.message.contains("overlaps")
    _ = ann.send(Server.visits.change(id, Edit.of(span(1, 4), span(2, 7))))
    expect stays(ann) == [span(2, 7), span(8, 9)]
  })
}

test "a visit can't be years away, or a gardener's" {
  play(() => {
    expect illustrator("ann", []).send(Server.visits.add(span(500, 501))) fails e
      and e.message == "That's more than two years away."
    expect gardener("gus").send(Server.visits.add(span(1, 2))) fails e and e.kind is :forbidden
  })
}

test "a visit isn't removed by someone else, or from a screen that's out of date" {
  play(() => {
    (ann, bo) = (illustrator("ann", [span(1, 4)]), illustrator("bo", []))
    seen = copy ann.send(Server.visits.mine())[0]
    expect bo.send(Server.visits.remove(Seen.of(seen))) fails e and e.kind is :not_found

    _ = ann.send(Server.visits.change(seen.id, Edit.of(span(1, 4), span(2, 7))))
    expect ann.send(Server.visits.remove(Seen.of(seen))) fails e and e.code == "changed_elsewhere"
  })
}

test "an artist can have 100 visits, and no more" {
  play(() => {
    ann = illustrator("ann", List.filled_by(100, i => span(i, i)))
    expect ann.send(Server.visits.add(span(100, 100))) fails e
      and e.message.contains("too many visits")
  })
}

test "the staff's list leaves out visits that are over, and begins with whoever comes first" {
  play(() => {
    _ = illustrator("ann", [span(-9, -8), span(6, 7)])
    _ = illustrator("bo", [span(-2, 0)])
    _ = illustrator("cy", [span(-2, -1)])
    visitors = gardener("gus").send(Server.visits.coming())
    expect visitors.map(it => it.name) == ["bo", "ann"] and visitors[1].visits == [span(6, 7)]
  })
}

// ## Through the page

test "an illustrator adds, changes and removes visits" with test_tabs {
  play(() => {
    tab = illustrator("ann", [span(-5, -1)]).open_tab("/visits")
    tab.type("New visit from", "Mon 15 Mar 2027")
    tab.type("New visit until", "Sun 4 Apr 2027")
    tab.click("Add visit")
    expect tab.texts(css(".visits strong")) == ["25 Jan – 28 Feb 2027", "15 Mar – 4 Apr 2027"]
    expect tab.texts(css(".visits small")) == ["5 weeks, now over", "3 weeks, starting in 2 weeks"]

    tab.click("Change 15 Mar – 4 Apr 2027")
    pick_weeks(tab, "Visit", span(0, 0))
    tab.click("Save")
    tab.click("Remove 25 Jan – 28 Feb 2027")
    tab.click("Remove visit")
    expect tab.texts(css(".visits small")) == ["1 week, and you're here now"]
  })
}

test "a new visit starts on the first week that's in no other" with test_tabs {
  play(() => {
    (ann, bo) = (illustrator("ann", [span(0, 2)]), illustrator("bo", [span(-3, -1), span(1, 2)]))
    expect bo.open_tab("/visits").value("New visit from") == "{week(0)}"
    tab = ann.open_tab("/visits")
    expect tab.value("New visit from") == "{week(3)}"
      and tab.value("New visit until") == "{week(3)}"

    for (added, next) in [(span(5, 6), 3), (span(3, 4), 7)] {
      pick_weeks(tab, "New visit", added)
      tab.click("Add visit")
      expect tab.value("New visit from") == "{week(next)}"
    }

    tab.click("Add visit")
    expect stays(ann) == [span(0, 2), span(3, 4), span(5, 6), span(7, 7)]
    tab.reload()
    expect tab.value("New visit from") == "{week(8)}"
  })
}

test "a visit is added once, whatever the network does" with test_tabs {
  play(() => {
    ann = illustrator("ann", [])
    tab = ann.open_tab("/visits")
    tab.type("New visit from", "Mon 15 Mar 2027")
    tab.set_network(each(:lost_request(1), :lost_reply(1)))
    tab.click("Add visit")
    scenarios.wait(45s)
    expect stays(ann) == [span(2, 2)] and not tab.screen().contains("overlaps")
  })
}

test "an artist is warned before they shorten or remove a visit that a claim needs" with test_tabs {
  play(() => {
    tab = plant_garden().ann.open_tab("/visits")
    tab.click("Change 16 Aug – 12 Sep 2027")
    pick_weeks(tab, "Visit", span(24, 25))
    expect not tab.screen().contains("would miss")
    pick_weeks(tab, "Visit", span(24, 24))
    expect tab.is_visible("You would miss the fruit of Magnolia stellata, which you've claimed.")

    tab.click("Remove 1 Mar – 11 Apr 2027")
    expect tab.is_visible("You would miss the flower of Magnolia stellata, which you've claimed.")
  })
}

test "an artist is warned of a claim that would be overbooked, and of one that already is"
    with test_tabs {
  play(() => {
    busy = busy_garden()
    busy.ann.send(busy.claiming_iris([:bud]))
    tab = busy.ann.open_tab("/visits")
    tab.click("Change 1–21 Mar 2027")
    pick_weeks(tab, "Visit", span(0, 1))
    expect tab.is_visible("That would leave the flower of Rosa overbooked.")
    tab.click("Save")

    tab.click("Change 1–14 Mar 2027")
    pick_weeks(tab, "Visit", span(0, 0))
    expect tab.is_visible(
      "You would miss the flower of Rosa, which you've claimed. That would leave the bud of Rosa overbooked."
    )
  })
}

test "the chart counts each week's open stages, and not those that are claimed" with test_tabs {
  play(() => {
    tab = plant_garden().ann.open_tab("/visits")
    expect tab.attribute(role(:img, "8–14 Mar 2027: 2 open stages"), "style")
      == "left: 5%; width: 2.5%; height: 45%;"
    expect tab.attribute(role(:img, "5–11 Apr 2027: 4 open stages"), "style")
      == "left: 15%; width: 2.5%; height: 90%;"

    // Those are weeks 1 to 8, 10 to 17, and 24 to 37.
    expect tab.count(css(".column")) == 30
  })
}

test "the chart's weeks and counts can be read with a keyboard" with test_tabs {
  play(() => {
    tab = plant_garden().ann.open_tab("/visits")
    tab.focus("Save pace")
    tab.press("tab")
    scenarios.wait(1s)
    expect tab.texts(css("[role=tooltip]")) == ["8–14 Mar 2027: 2 open stages"]
  })
}
