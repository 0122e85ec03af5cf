// An illustrator can add to a journal and to other people's notices by repeating a call.
// These check that doing so doesn't keep anyone else from using the app.
import test_tabs { css }
import server/scenarios { TestClient, kill, start, wait }
import ../share/season { Stage }
import ./cast { illustrator, signed_in }
import ./claims
import ./drawings
import ./helpers { claiming, holding, offer_of, offer_rose, quick_season, span, week }
import ./journal
import ./main { play }
import ./notices
import ./plants

with scenarios

fn write_notes(author: TestClient, plant_id: Str, count: Int) {
  for i in 0..count {
    author.send(Server.journal.write(plant_id, "Note {i.zero_pad(3)}"))
  }
}

test "the replies that a gardener's screens wait for stop growing as notes pile up" {
  play(() => {
    (coordinator, bo) = (signed_in("admin"), illustrator("bo", []))
    rose = offer_rose(coordinator)
    write_notes(bo, rose, 150)
    replies = [
      coordinator.post_call(Server.journal.entries(rose)),
      coordinator.post_call(Server.notices.mine()),
    ]

    for reply in replies {
      expect reply.contains("Note 149") and not reply.contains("Note 000")
    }
  })
}

test "a long journal can be read to its start, a page at a time" with test_tabs {
  play(() => {
    (rose, bo) = (offer_rose(signed_in("admin")), illustrator("bo", []))
    write_notes(bo, rose, 51)
    tab = bo.open_tab("/plants/{rose}")
    tab.click("Show earlier entries")
    expect tab.texts(css(".journal p"))[49..] == ["bo wrote: Note 001"]
    tab.click("Earlier page")
    expect tab.texts(css(".journal p")) == ["bo wrote: Note 000", "Coordinator offered this plant."]
    expect not tab.is_visible("Earlier page")
    tab.click("Latest page")
    expect tab.texts(css(".journal p"))[0] == "bo wrote: Note 050"

    tab.click("Earlier page")
    tab.type("Note", "One more")
    tab.click("Add note")
    expect tab.texts(css(".journal p"))[0] == "bo wrote: One more"
  })
}

test "a pile of notes hides no urgent notice, and each is shown in its turn" with test_tabs {
  play(() => {
    (coordinator, ann) = (signed_in("admin"), illustrator("ann", [span(0, 4)]))
    rose = offer_rose(coordinator)
    ann.send(claiming(rose, [:bud, :flower]))
    coordinator.send(Server.claims.release(holding(ann, rose, :bud)))
    write_notes(illustrator("bo", []), rose, 52)
    kill()
    start([])

    tab = ann.open_tab("/notices")
    unread = css(".notices li:has(.badge) p")
    expect tab.is_visible("Notices, 53 unread")
    expect tab.is_visible("Once these are read, you'll see the 2 before them.")
    expect tab.texts(unread)[49..]
      == ["bo wrote: Note 002", "Coordinator released your claim on the bud."]
    tab.click("Mark these as read")
    expect tab.texts(unread) == ["bo wrote: Note 001", "bo wrote: Note 000"]
    tab.click("Mark all as read")
    expect tab.is_visible("Notices, 0 unread")
  })
}

test "an illustrator can finish 70 plates in a day, but can't go on adding to the journals" {
  set_time_limit(2m)
  play(() => {
    (coordinator, bo) = (signed_in("admin"), illustrator("bo", [span(0, 20)]))
    for _ in 0..70 {
      id = coordinator.send(Server.plants.offer(offer_of("Rosa canina", quick_season())))
      for stage in Stage.all {
        bo.send(claiming(id, [stage], quick_season()))
        bo.send(Server.drawings.record(id, stage, week(0)))
      }

      write_notes(bo, id, 1)
    }

    // These bring his entries from 490 to 500.
    rose = offer_rose(coordinator)
    bo.send(claiming(rose, [:bud, :flower]))
    bo.send(Server.drawings.record(rose, :bud, week(0)))
    write_notes(bo, rose, 8)
    further = [
      Server.journal.write(rose, "And another"),
      claiming(rose, [:fruit]),
      Server.claims.release(holding(bo, rose, :flower)),
      Server.drawings.take_back(holding(bo, rose, :bud)),
    ]

    for call in further {
      expect bo.send(call) fails e and e.message.contains("Try again tomorrow")
    }

    write_notes(illustrator("ann", []), rose, 1)
    write_notes(coordinator, rose, 500)
    wait(24h)
    for call in further { signed_in("bo").send(call) }
  })
}
