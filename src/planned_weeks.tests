// The weeks that are shown with a plant.
import calls { Edit, Seen }
import tasks
import test_tabs { BrowserTab, becomes_true, css }
import server/backend
import server/private_rows { Private }
import server/scenarios { TestClient, wait }
import ../share/season { Season, Stage }
import ../share/weeks
import ./busy_garden { Busy, busy_garden, rose_season }
import ./cast { gardener, illustrator, signed_in }
import ./claims
import ./drawings
import ./garden
import ./helpers { claiming, holding, news, offer_of, offer_rose, revising, span, statuses, week }
import ./journal
import ./main { play }
import ./people
import ./plants
import ./state { Claim, Entry, Itinerary, Plant, State, Visit, claim_key }
import ./visits

with scenarios, test_tabs

// The busy garden, with Bo here only in weeks 2 and 3.
fn garden_with_late_bo() -> Busy {
  busy = busy_garden()
  visit = copy busy.bo.send(Server.visits.mine())[0]
  _ = busy.bo.send(Server.visits.change(visit.id, Edit.of(visit.weeks, span(2, 3))))
  busy
}

// What each stage's panel says of its planned week.
fn weeks_shown(tab: BrowserTab) -> List<Text> {
  Stage.all.map(it => tab.texts(css(".panel[aria-label={it.label}] .planned")).join(""))
}

fn weeks_read(reader: TestClient, plant_id: Str) -> List<Text> {
  weeks_shown(reader.open_tab("/plants/{plant_id}"))
}

// Each row of Plants, as in "Rosa: 1–7 Mar 2027".
fn rows_shown(tab: BrowserTab) -> List<Text> {
  cells = tab.texts(css("tbody td:is(:first-child, :last-child)"))
  cells.chunks(2).map(row => "{row[0]}: {row[1]}")
}

fn next_drawings(reader: TestClient) -> List<Text> { rows_shown(reader.open_tab("/plants")) }

fn journal_read(reader: TestClient, plant_id: Str) -> List<Text> {
  reader.open_tab("/plants/{plant_id}").texts(css(".journal p"))
}

const rose_journal: List<Text> = [
  "ann claimed the bud (planned for 1–7 Mar 2027) and the flower (planned for 8–14 Mar 2027).",
  "gus offered this plant.",
]

const first_week = "Planned for 1–7 Mar 2027"
const second_week = "Planned for 8–14 Mar 2027"
const third_week = "Planned for 15–21 Mar 2027"

test "the staff and the artist read each stage's week with the plant" {
  play(() => {
    busy = garden_with_late_bo()
    reader = each(busy.gus, busy.ann, signed_in("admin"))
    expect weeks_read(reader, busy.rose) == [first_week, second_week, ""]
    expect journal_read(reader, busy.rose) == rose_journal
    expect next_drawings(reader) == ["Iris: ", "Rosa: 1–7 Mar 2027"]
  })
}

test "the weeks follow the plan when a new claim shifts it, with no notice" {
  play(() => {
    busy = garden_with_late_bo()
    left_open = busy.gus.open_tab("/plants/{busy.rose}")
    busy.ann.send(busy.claiming_iris([:bud]))
    expect weeks_read(busy.gus, busy.iris) == [first_week, "", ""]
    expect becomes_true(5s, () => weeks_shown(left_open) == [second_week, third_week, ""])
    expect journal_read(busy.gus, busy.iris)[0] == "ann claimed the bud (planned for 1–7 Mar 2027)."
    expect journal_read(busy.gus, busy.rose) == rose_journal
    expect [busy.gus, busy.ann, busy.bo, signed_in("admin")].all(it => news(it).is_empty())
  })
}

test "a stage that's overbooked or at risk has no planned week" {
  play(() => {
    busy = garden_with_late_bo()
    squeezed = Season { ..rose_season(), bud: span(1, 1), flower: span(1, 1) }
    _ = busy.gus.send(revising(busy.rose, rose_season(), squeezed))
    expect statuses(busy.gus, busy.rose) == [:claimed, :overbooked, :open]
    expect weeks_read(busy.gus, busy.rose) == [second_week, "", ""]
    expect next_drawings(busy.gus) == ["Iris: ", "Rosa: 8–14 Mar 2027"]

    _ = busy.gus.send(revising(busy.rose, squeezed, Season { ..squeezed, bud: span(5, 5) }))
    expect statuses(busy.gus, busy.rose) == [:at_risk, :claimed, :open]
    expect weeks_read(busy.gus, busy.rose) == ["", second_week, ""]
  })
}

test "Plants sorts by next drawing, with the blanks last" {
  play(() => {
    busy = garden_with_late_bo()
    busy.ann.send(Server.drawings.record(busy.rose, :bud, week(0)))
    busy.bo.send(busy.claiming_iris([:flower]))
    _ = busy.gus.send(Server.plants.offer(offer_of("Aster")))
    expect weeks_read(busy.gus, busy.rose) == ["", second_week, ""]
    tab = busy.gus.open_tab("/plants")
    tab.click("Next drawing")
    expect rows_shown(tab) == ["Rosa: 8–14 Mar 2027", "Iris: 15–21 Mar 2027", "Aster: "]

    busy.ann.send(Server.claims.release(holding(busy.ann, busy.rose, :flower)))
    expect next_drawings(busy.gus) == ["Aster: ", "Iris: 15–21 Mar 2027", "Rosa: "]
  })
}

test "any gardener reads the weeks of a plant that has two artists, who each read only their own" {
  play(() => {
    busy = garden_with_late_bo()
    busy.bo.send(busy.claiming_iris([:flower]))
    busy.ann.send(busy.claiming_iris([:bud]))
    (gil, cy) = (gardener("gil"), illustrator("cy", [span(0, 3)]))
    expect weeks_read(gil, busy.iris) == [first_week, third_week, ""]
    expect weeks_read(busy.ann, busy.iris) == [first_week, "", ""]
    expect weeks_read(busy.bo, busy.iris) == ["", third_week, ""]
    expect weeks_read(cy, busy.iris) == ["", "", ""]

    expect next_drawings(each(gil, busy.ann)) == ["Iris: 1–7 Mar 2027", "Rosa: 8–14 Mar 2027"]
    expect next_drawings(busy.bo) == ["Iris: 15–21 Mar 2027", "Rosa: "]
    expect next_drawings(cy) == ["Iris: ", "Rosa: "]
  })
}

test "the weeks move on when one passes with nothing drawn" {
  play(() => {
    busy = garden_with_late_bo()
    wait(24h * 6 + 14h)  // It's now just after 23:00 on Sunday.
    left_open = signed_in("gus").open_tab("/plants/{busy.rose}")
    expect weeks_shown(left_open) == [first_week, second_week, ""]
    wait(61m)
    expect weeks_shown(left_open) == [second_week, third_week, ""]
    expect weeks_read(signed_in("gus"), busy.rose) == [second_week, third_week, ""]
    expect journal_read(signed_in("gus"), busy.rose) == rose_journal
  })
}

// No call can save such a claim now, so this builds the rows and calls the exports itself.
test "an older claim has a planned week, though its entry gives none" {
  (now, cy) = (weeks.monday(week(0)).start_of_day(), backend.fake_user("cy"))
  var db = State {}
  visit = Visit { id: "1", weeks: span(21, 21) }
  db.itineraries.put("cy", Private("cy", Itinerary { visits: [visit] }))
  details = offer_of("Rosa").details
  db.plants.put("rose", Plant { gardener_id: "gus", details, season: rose_season() })
  db.claims.put(claim_key("rose", :fruit), Claim { artist_id: "cy" })
  db.journal.put(("rose", "1"), Entry { at: now, author_id: "cy", event: :claimed([:fruit]) })

  planned_in = garden.one(cy, now, db, "rose").stages[2].held?.planned_in
  expect planned_in.map(it => weeks.dates_of(it)) == "26 Jul – 1 Aug 2027"
  expect journal.entries(cy, db, "rose").entries.map(it => (it.event, it.planned.size))
    == [(:claimed([:fruit]), 0)]
}

test "each entry's weeks are read by its own artist and the staff, whoever has the stage now" {
  play(() => {
    busy = garden_with_late_bo()
    busy.ann.send(Server.claims.release(holding(busy.ann, busy.rose, :flower)))
    busy.bo.send(claiming(busy.rose, [:flower], rose_season()))
    (bos, anns) = ("bo claimed the flower (planned for 15–21 Mar 2027).", rose_journal[0])
    (gave_up, offered) = ("ann gave up the flower.", rose_journal[1])
    expect journal_read(busy.bo, busy.rose)
      == [bos, gave_up, "ann claimed the bud and flower.", offered]
    expect journal_read(busy.ann, busy.rose) == ["bo claimed the flower.", gave_up, anns, offered]

    busy.gus.send(Server.people.set_disabled(busy.ann_id, true))
    expect journal_read(gardener("gil"), busy.rose) == [bos, gave_up, anns, offered]
  })
}

test "an entry gives three stages in their usual order, however they were sent" {
  play(() => {
    (gus, ann) = (gardener("gus"), illustrator("ann", [span(0, 20)]))
    rose = offer_rose(gus)
    ann.send(claiming(rose, [:fruit, :bud, :flower, :bud]))
    expect journal_read(gus, rose)[0]
      == "ann claimed the bud (planned for 1–7 Mar 2027), "
        + "the flower (planned for 29 Mar – 4 Apr 2027) and the fruit (planned for 19–25 Jul 2027)."
  })
}

test "of two claims at the same moment, each entry has the week that it got in its turn" {
  play(() => {
    busy = garden_with_late_bo()
    for stage in [Stage.bud, Stage.flower] {
      busy.ann.send(Server.claims.release(holding(busy.ann, busy.rose, stage)))
    }

    // Both end in week 2, so the bud goes first, and takes week 1 even if the flower had it.
    together = Season { ..rose_season(), bud: span(1, 2) }
    _ = busy.gus.send(revising(busy.rose, rose_season(), together))
    simulate(only: [], () => {
      _ = tasks.map_index(2, i => busy.ann.send(claiming(busy.rose, [Stage.all[i]], together)))
      newest = busy.gus.send(Server.journal.entries(busy.rose)).entries[..2]
      given = newest.flat_map(entry => entry.planned.map(it => (it.stage, it.week - week(0))))
      expect given == [(:flower, 2), (:bud, 1)] or given == [(:bud, 1), (:flower, 1)]
    })
  })
}

test "a plant whose claims were released can be withdrawn" {
  play(() => {
    busy = garden_with_late_bo()
    for stage in [Stage.bud, Stage.flower] {
      busy.gus.send(Server.claims.release(holding(busy.gus, busy.rose, stage)))
    }

    busy.gus.send(Server.plants.withdraw(busy.rose, Seen.of(offer_of("Rosa").details)))
    expect next_drawings(busy.gus) == ["Iris: "]
  })
}

test "a release isn't stopped because the claim's week has shifted" {
  play(() => {
    busy = garden_with_late_bo()
    seen = holding(busy.gus, busy.rose, :flower)
    busy.ann.send(busy.claiming_iris([:bud]))
    busy.gus.send(Server.claims.release(seen))
  })
}

test "the next drawing is the earliest week, even if that's a later stage's" {
  play(() => {
    busy = garden_with_late_bo()
    _ = busy.gus.send(revising(busy.rose, rose_season(), Season {
      ..rose_season(),
      bud: span(2, 2),
    }))

    expect weeks_read(busy.gus, busy.rose) == [third_week, second_week, ""]
    expect next_drawings(busy.gus) == ["Iris: ", "Rosa: 8–14 Mar 2027"]
  })
}

test "a search of Plants doesn't find a week by the number that it's sorted by" {
  play(() => {
    tab = garden_with_late_bo().gus.open_tab("/plants")
    tab.type(css("input[type=search]"), "{week(0)}")
    wait(1s)
    expect tab.count(css("tbody a")) == 0
  })
}
