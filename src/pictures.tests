import test_tabs { css }
import server/scenarios { anonymous, checkpoint, kill, start, wait }
import ../share/season { Season, Stage }
import ./cast { gardener, illustrator, signed_in }
import ./drawings
import ./helpers {
  claiming, holding, news, offer_of, png, revising, rose_with_picture, span, statuses, week,
}
import ./journal
import ./main { play }
import ./notices
import ./page_steps { add_picture, remove_picture }
import ./plants
import ./sample_garden { magnolia_season, plant_garden }

with scenarios

test "only its artist adds a drawing's picture, which outlasts a revision and a restart" {
  play(() => {
    sample = plant_garden()
    id = sample.magnolia
    expect sample.bo.send(Server.pictures.add(id, :bud, png())) fails e and e.kind is :forbidden
    expect sample.ann.send(Server.pictures.add(id, :fruit, png())) fails e
      and e.message == "Mark the fruit as drawn first."
    script = calls.Upload { ..png(), bytes: "<script>".bytes }
    expect sample.ann.send(Server.pictures.add(id, :bud, script)) fails e
      and e.message.contains("Choose a JPEG")

    sample.ann.send(Server.pictures.add(id, :bud, png()))
    _ = sample.gus.send(revising(id, magnolia_season(), magnolia_season().shifted([:bud], 52)))
    kill()
    start([])
    expect sample.bo.get("/pictures/{id}/bud?v=1").status() == 200
    expect anonymous().get("/pictures/{id}/bud").status() == 401

    removing = Server.pictures.remove(holding(sample.bo, id, :bud))
    expect sample.gus.send(removing) fails e and e.kind is :forbidden
    signed_in("admin").send(removing)
    expect sample.bo.get("/pictures/{id}/bud").status() == 404
      and statuses(sample.bo, id)[0] == :drawn
  })
}

test "an artist is told when a coordinator removes their picture, and the journal says who did"
    with test_tabs {
  play(() => {
    (rose, since) = (rose_with_picture(), checkpoint())
    signed_in("admin").send(Server.pictures.remove(holding(rose.ann, rose.id, :bud)))
    wait(1m)
    expect rose.ann.send(Server.notices.mine()).map(it => (it.plant_id, it.text, it.is_urgent))
      == [(rose.id, "Coordinator removed your picture of the bud.", true)]
    expect since.outgoing_calls("MAIL ann@example.com").size == 1
    expect rose.ann.open_tab("/plants/{rose.id}").texts(css(".journal p"))[..2]
      == ["Coordinator removed ann's picture of the bud.", "ann drew the bud."]
    expect statuses(rose.ann, rose.id)[0] == :drawn
  })
}

test "an artist is told that their picture went, when a coordinator takes back their drawing"
    with test_tabs {
  play(() => {
    (rose, since) = (rose_with_picture(), checkpoint())
    signed_in("admin").send(Server.drawings.take_back(holding(rose.ann, rose.id, :bud)))
    wait(1m)
    expect news(rose.ann)
      == ["Coordinator marked your bud as not drawn after all. That removed your picture of it."]
    expect since.outgoing_calls("MAIL ann@example.com").size == 1
    expect rose.ann.open_tab("/plants/{rose.id}").texts(css(".journal p"))[..2] == [
      "Coordinator removed ann's picture of the bud.",
      "Coordinator marked ann's bud as not drawn.",
    ]
  })
}

test "there's no notice or entry for one's own picture, or for removing one that isn't there" {
  play(() => {
    rose = rose_with_picture()
    entries = rose.ann.send(Server.journal.entries(rose.id))
    rose.ann.send(Server.pictures.add(rose.id, :bud, png()))
    for remover in [copy rose.ann, signed_in("admin")] {
      remover.send(Server.pictures.remove(holding(rose.ann, rose.id, :bud)))
    }

    expect news(rose.ann).is_empty() and rose.ann.send(Server.journal.entries(rose.id)) == entries
  })
}

test "an artist's picture shows on the plate and in the gallery" with test_tabs {
  play(() => {
    sample = plant_garden()
    tab = sample.ann.open_tab("/plants/{sample.magnolia}")
    add_picture(tab, :bud)
    tab.click("Enlarge bud")
    expect tab.is_visible("Magnolia stellata in bud, by ann")

    gallery = sample.bo.open_tab("/plates")
    expect gallery.texts(css(".gallery p")) == ["1 of 3 drawn, by ann"]
    expect gallery.count(css(".gallery img")) == 1 and gallery.count(css(".painted")) == 0

    early_fruit = magnolia_season().shifted([:fruit], -21)
    _ = sample.gus.send(revising(sample.magnolia, magnolia_season(), early_fruit))
    sample.ann.send(Server.drawings.record(sample.magnolia, :flower, week(0)))
    sample.ann.send(Server.drawings.record(sample.magnolia, :fruit, week(0)))
    gallery.reload()
    expect gallery.texts(css(".gallery p")) == ["Finished by ann"]
    expect sample.gus.open_tab("/").texts(css(".stats dd")) == ["14", "1", "0", "0", "3", "1 of 6"]
  })
}

test "a picture's artist and a coordinator can remove it from the page" with test_tabs {
  play(() => {
    sample = plant_garden()
    address = "/plants/{sample.magnolia}"
    sample.ann.send(Server.pictures.add(sample.magnolia, :bud, png()))
    for other in [copy sample.bo, copy sample.gus] {
      expect not other.open_tab(address).is_visible("Remove picture")
    }

    tab = signed_in(each("ann", "admin")).open_tab(address)
    remove_picture(tab, :bud)
    expect tab.count(css(".plate img")) == 0 and statuses(sample.bo, sample.magnolia)[0] == :drawn
  })
}

test "at her 1,000 pictures an artist is told of her own limit, and can make room" with test_tabs {
  set_time_limit(5m)
  play(() => {
    (gus, ann) = (gardener("gus"), illustrator("ann", [span(-1, 0)]))
    dates = Season { bud: span(0, 0), flower: span(0, 0), fruit: span(0, 0) }
    ids = List.filled_by(335, _ => gus.send(Server.plants.offer(offer_of("Rosa", dates))))
    for number, id in ids[..334] {
      if number % 125 == 124 { wait(24h) }  // for the limit on a day's journal entries
      ann.send(claiming(id, Stage.all, dates))
      for stage in Stage.all {
        ann.send(Server.drawings.record(id, stage, week(-1)))
        if number < 333 or stage is :bud { ann.send(Server.pictures.add(id, stage, png())) }
      }
    }

    tab = ann.open_tab("/plants/{ids[333]}")
    add_picture(tab, :flower)
    expect tab.is_visible("You've reached your limit of 1,000 pictures. Remove one to add another.")
    expect not tab.screen().contains("site") and not tab.screen().contains("again")

    // The limit is hers alone, and doesn't keep her from replacing a picture.
    bo = illustrator("bo", [span(0, 0)])
    bo.send(claiming(ids[334], [:bud], dates))
    bo.send(Server.drawings.record(ids[334], :bud, week(0)))
    bo.send(Server.pictures.add(ids[334], :bud, png()))
    ann.send(Server.pictures.add(ids[0], :bud, png()))

    tab.click("Remove picture")
    tab.click(css("dialog button", text: "Remove"))
    add_picture(tab, :flower)
    expect tab.is_visible("Enlarge flower")
  })
}
