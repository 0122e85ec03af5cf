import calls { Seen }
import test_tabs { css }
import server/backend
import server/members
import server/private_rows { Private }
import server/saved_state
import server/scenarios
import ../share/description { Details }
import ../share/season { Season, Stage }
import ../share/weeks
import ./busy_garden { Busy, busy_garden, planned, rose_season }
import ./cast { signed_in }
import ./claims
import ./drawings
import ./garden
import ./helpers { claiming, holding, news, revising, set_pace, span, statuses, week }
import ./main { play }
import ./page_steps { release }
import ./state { Claim, Itinerary, Plant, State, Visit, claim_key, database }
import ./visits

with scenarios

test "a slower pace is accepted, and flags what's overbooked with no notice" with test_tabs {
  play(() => {
    busy = busy_garden()
    set_pace(busy.ann, 2)
    busy.ann.send(busy.claiming_iris([:bud, :flower]))
    set_pace(busy.ann, 1)
    expect news(busy.ann).is_empty()

    tab = busy.ann.open_tab("/")
    expect tab.texts(css(".alert")) == ["You have 1 overbooked claim. See your plan"]
    expect tab.texts(css(".is-overbooked .caption")) == ["Flower · you, overbooked"]
    tab.click("See your plan")
    expect tab.texts(css(".group-overbooked li :is(a, .badge, p)"))
      == ["Iris", "Overbooked", "Flower · It's yours, but your plan has no week for it."]
    expect tab.count(css(".group-claimed li")) == 3
    tab.visit("/plants/{busy.iris}")
    expect tab.texts(css(".panel .badge")) == ["Claimed", "Overbooked", "Open"]
    tab.visit("/plants")
    expect tab.texts(css("tbody .badge"))[..3] == ["Claimed", "Overbooked", "Open"]
    expect busy.bo.open_tab("/").count(css(".alert")) == 0
  })
}

// The rose's bud and flower are now both in week 1 alone, so the flower is overbooked.
fn squeezed_garden() -> Busy {
  busy = busy_garden()
  _ = busy.gus.send(revising(busy.rose, rose_season(), squeezed_season()))
  busy
}

fn squeezed_season() -> Season {
  Season { ..rose_season(), bud: span(1, 1), flower: span(1, 1) }
}

test "the staff count an overbooked claim apart, and can release it" with test_tabs {
  play(() => {
    busy = squeezed_garden()
    tab = busy.gus.open_tab("/illustrators")
    expect tab.texts(css(".row-label small"))[0]
      == "1 on course · 1 overbooked · 0 at risk · 0 drawn"
    tab.click("Season")
    expect tab.texts(css(".stats :is(dt, dd)"))[2..8]
      == ["Claims on course", "1", "Claims overbooked", "1", "Claims at risk", "0"]
    expect tab.texts(css(".group-overbooked li p")) == ["Flower · ann's plan has no week for it."]

    release(tab, :flower)
    busy.bo.send(claiming(busy.rose, [:flower], squeezed_season()))
  })
}

test "to another illustrator an overbooked claim is simply claimed, whatever the pace" {
  play(() => {
    busy = squeezed_garden()
    expect statuses(busy.bo, busy.rose) == [:claimed, :claimed, :open]
    slow = (busy.bo.send(Server.garden.plants()), busy.bo.send(Server.garden.one(busy.rose)))
    set_pace(busy.ann, 7)
    expect slow
      == (busy.bo.send(Server.garden.plants()), busy.bo.send(Server.garden.one(busy.rose)))
  })
}

test "a stale release is stopped if the claim has been given a week, but not if it has lost one" {
  play(() => {
    busy = squeezed_garden()
    while_overbooked = holding(busy.gus, busy.rose, :flower)
    set_pace(busy.ann, 2)
    expect busy.gus.send(Server.claims.release(while_overbooked)) fails e
      and e.code == "changed_elsewhere"

    while_on_course = holding(busy.gus, busy.rose, :flower)
    set_pace(busy.ann, 1)
    busy.gus.send(Server.claims.release(while_on_course))
  })
}

test "time and drawings can overbook a claim, with no notice, and it can still be drawn" {
  play(() => {
    busy = busy_garden()
    busy.ann.send(busy.claiming_iris([:bud]))
    scenarios.wait(24h * 14)
    ann = signed_in("ann")
    expect statuses(ann, busy.iris)[0] == :at_risk and planned(ann) == ["2 Rosa bud"]
    expect statuses(ann, busy.rose) == [:claimed, :overbooked, :open]

    ann.send(Server.drawings.record(busy.rose, :flower, week(2)))
    expect statuses(ann, busy.rose) == [:overbooked, :drawn, :open]
    ann.send(Server.drawings.record(busy.rose, :bud, week(2)))
    expect statuses(ann, busy.rose) == [:drawn, :drawn, :open] and news(ann).is_empty()
  })
}

// No call can save such claims now, so this builds the rows and calls the exports itself.
test "older claims all stay, and being overbooked doesn't stop a claim that there's room for" {
  now = weeks.monday(week(0)).start_of_day()
  var db = State {}, tx = saved_state.fake_tx("", now)
  id = copy members.add_account(edit tx, "cy@example.com", members.no_password(), database).id
  cy = backend.fake_user(id)
  db.names.insert(id, "Cy")
  db.itineraries.put(id, Private(id, Itinerary { visits: [Visit { id: "1", weeks: span(5, 5) }] }))
  details = Details { name: "Salix", location: "Pond" }
  db.plants.put("rose", Plant { gardener_id: "gus", details, season: rose_season() })
  for i in 0..25 {
    season = Season { bud: span(4, 6), flower: span(4, 6), fruit: span(4, 6) }
    db.plants.put("{i / 3}", Plant { gardener_id: "gus", details, season })
    db.claims.put(claim_key("{i / 3}", Stage.all[i % 3]), Claim { artist_id: id })
  }

  shown = garden.plants(cy, now, db).flat_map(card => card.stages.map(stage => stage.status))
  expect shown.count(it => it is :claimed) == 3 and shown.count(it => it is :overbooked) == 22

  saved_state.act_as(edit tx, id)
  visits.add(cy, edit db, edit tx, span(20, 20))
  claims.make(cy, edit db, edit tx, "rose", [:fruit], Seen.of(rose_season()))
  expect db.claims.size() == 26 and db.notices.size() == 0
}

test "a timeline's legend tells claimed, drawn and overbooked apart" with test_tabs {
  play(() => {
    tab = busy_garden().ann.open_tab("/")
    expect tab.texts(css(".legend li"))[..5]
      == ["Open", "Claimed", "Drawn", "Overbooked", "At risk"]
  })
}
