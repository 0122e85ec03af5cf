import calls { Seen }
import test_tabs { css }
import server/scenarios { becomes_true, checkpoint, last_as_reply, set_peer, wait }
import ./cast { gardener, illustrator }
import ./claims
import ./helpers { claimed_rose, claiming, holding, news, offer_of, offer_rose, span }
import ./journal
import ./main { play }
import ./plants

with scenarios

test "an artist whose claim is released by a gardener is told, here and by mail" with test_tabs {
  play(() => {
    (gus, ann) = (gardener("gus"), illustrator("ann", [span(0, 4)]))
    (rose, tab, since) = (offer_rose(gus), ann.open_tab("/"), checkpoint())
    ann.send(claiming(rose, [:bud]))
    gus.send(Server.claims.release(holding(gus, rose, :bud)))

    expect becomes_true(20s, () => since.outgoing_calls("MAIL ann@example.com").size == 1)
    expect last_as_reply(since.outgoing_calls("MAIL ann@example.com")).body.lines() == [
      "Rosa canina: gus released your claim on the bud.",
      "",
      "https://app.example/plants/{rose}",
    ]

    expect becomes_true(20s, () => tab.is_visible("Notices, 1 unread"))
    tab.click("Notices, 1 unread")
    expect tab.texts(css(".notices p")) == ["gus released your claim on the bud."]
    tab.click("Mark all as read")
    expect tab.is_visible("Notices, 0 unread") and news(gus).is_empty()
  })
}

test "a gardener hears of each stage that's given up, and only marks what they saw as read" {
  play(() => {
    (gus, ann) = (gardener("gus"), illustrator("ann", [span(0, 4)]))
    rose = offer_rose(gus)
    ann.send(claiming(rose, [:bud, :flower]))
    ann.send(Server.claims.release(holding(ann, rose, :bud)))
    seen = gus.send(Server.notices.mine()).map(notice => notice.id)
    ann.send(Server.claims.release(holding(ann, rose, :flower)))

    ann.send(Server.notices.mark_read(seen))
    expect gus.send(Server.notices.unread_count()) == 2
    gus.send(Server.notices.mark_read(seen))
    expect gus.send(Server.notices.unread_count()) == 1
    expect news(gus) == ["ann gave up the flower.", "ann gave up the bud."]
  })
}

test "others are sent the same journal whether or not an artist has read her notice" {
  play(() => {
    (rose, bo) = (claimed_rose(), illustrator("bo", []))
    rose.gus.send(Server.journal.write(rose.id, "Frost tonight."))
    (others, reading) = ([bo, copy rose.gus], Server.journal.entries(rose.id))
    while_unread = others.map(other => other.send(reading))
    expect rose.ann.send(Server.notices.unread_count()) == 1
    rose.ann.send(Server.notices.mark_read([rose.ann.send(Server.notices.mine())[0].id]))
    expect others.map(other => other.send(reading)) == while_unread
  })
}

test "an urgent letter is sent once the mail relay is back, even after ten days" {
  set_time_limit(2m)
  play(() => {
    (gus, ann) = (gardener("gus"), illustrator("ann", [span(0, 4)]))
    rose = offer_rose(gus)
    ann.send(claiming(rose, [:flower]))
    set_peer("smtp", each(:down, :status(550)))
    gus.send(Server.claims.release(holding(gus, rose, :flower)))
    wait(each(1h, 24h * 10))

    set_peer("smtp", :ok)
    since = checkpoint()
    wait(1h)
    expect since.outgoing_calls("MAIL ann@example.com").size == 1
  })
}

test "a notice outlasts its plant, and its link says that the plant is withdrawn" with test_tabs {
  play(() => {
    gus = gardener("Gus")
    rose = offer_rose(gus)
    illustrator("Ann").send(Server.journal.write(rose, "It has died."))
    gus.send(Server.plants.withdraw(rose, Seen.of(offer_of("Rosa canina").details)))

    tab = gus.open_tab("/notices")
    expect tab.texts(css(".notices :is(a, p)")) == ["Rosa canina", "Ann wrote: It has died."]
    tab.click("Rosa canina")
    expect tab.is_visible("That plant has been withdrawn.")
    tab.click("Back to the garden")
    expect tab.address() == "/" and tab.texts(css("h1")) == ["The season"]
  })
}
