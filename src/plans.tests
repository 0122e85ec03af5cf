import tasks
import test_tabs { BrowserTab, css }
import server/scenarios { kill, start }
import ../share/season { Season, Stage }
import ./busy_garden { busy_garden, iris_season, planned, rose_season }
import ./cast { gardener, illustrator, invited, signed_in }
import ./claims
import ./drawings
import ./helpers { claiming, holding, offer_of, revising, set_pace, span, statuses, week }
import ./main { play }
import ./plants
import ./people
import ./visits
import ./journal

with scenarios

// ## Pace

test "an artist's pace is 3 until they set it on My visits" with test_tabs {
  play(() => {
    (ann, bo) = (illustrator("ann", []), illustrator("bo", []))
    tab = ann.open_tab("/visits")
    expect tab.value("Stages I draw in a week") == "3"
    tab.type("Stages I draw in a week", "7")
    tab.click("Save pace")
    expect tab.is_visible("Your pace has been saved.")
    kill()
    start([])
    expect [ann, bo].map(it => it.send(Server.plans.mine()).pace) == [7, 3]
  })
}

test "paces of 0 and 8 are refused" {
  play(() => {
    ann = illustrator("ann", [])
    for (pace, status) in [(0, 400), (8, 400), (1, 200)] {
      body = "\{\"pace\":\{\"was\":3,\"now\":{pace}\}\}"
      expect ann.post("/_calls/plans/set_pace", body).status() == status
    }
  })
}

test "the staff have no pace, and can't reset an artist's by disabling them" {
  play(() => {
    (gus, (ann, ann_id)) = (gardener("gus"), invited("ann"))
    set_pace(ann, 1)
    expect gus.send(Server.plans.set_pace(Edit.of(3, 5))) fails e and e.kind is :forbidden
    for is_disabled in [true, false] { gus.send(Server.people.set_disabled(ann_id, is_disabled)) }
    expect signed_in("ann").send(Server.plans.mine()).pace == 1
  })
}

// ## The plan

fn plan_shown(tab: BrowserTab) -> List<Text> { tab.texts(css(".plan :is(.weeks, p, .room)")) }

test "My claims opens with the plan, in which claims move to make way for a new one"
    with test_tabs {
  play(() => {
    busy = busy_garden()
    tab = busy.ann.open_tab("/claims")
    expect tab.texts(css("h2"))[0] == "My plan"
    expect plan_shown(tab) == [
      "1–7 Mar 2027", "Bud of Rosa · Hedge", "No room left",
      "8–14 Mar 2027", "Flower of Rosa · Hedge", "No room left",
      "15–21 Mar 2027", "Nothing planned", "Room for 1",
    ]

    busy.ann.send(busy.claiming_iris([:bud]))
    tab.reload()
    expect tab.texts(css(".plan p"))
      == ["Bud of Iris · Pond", "Bud of Rosa · Hedge", "Flower of Rosa · Hedge"]
  })
}

test "empty weeks are folded, but not over a gap or with a week that has a drawing" with test_tabs {
  play(() => {
    busy = busy_garden()
    for visit in [span(-3, -2), span(3, 4), span(7, 8)] { busy.ann.send(Server.visits.add(visit)) }
    set_pace(busy.ann, 3)
    busy.ann.send(Server.drawings.record(busy.rose, :bud, week(-2)))
    busy.ann.send(Server.drawings.record(busy.rose, :flower, week(0)))
    expect plan_shown(busy.ann.open_tab("/claims")) == [
      "1–7 Mar 2027", "1 stage already drawn", "Room for 2",
      "8 Mar – 4 Apr 2027", "Nothing planned", "Room for 3 in each of 4 weeks",
      "19 Apr – 2 May 2027", "Nothing planned", "Room for 3 in each of 2 weeks",
    ]
    expect illustrator("cy", [span(-3, -1)])
      .open_tab("/claims")
      .is_visible("There's no visit coming up to plan.")
  })
}

test "of two stages that end together, the plant that was offered first goes first" {
  play(() => {
    busy = busy_garden()
    busy.ann.send(Server.claims.release(holding(busy.ann, busy.rose, :flower)))
    same_weeks = rose_season()
    _ = busy.gus.send(revising(busy.iris, iris_season(), same_weeks))
    busy.ann.send(claiming(busy.iris, [:bud], same_weeks))
    busy.ann.send(claiming(busy.rose, [:flower], rose_season()))
    expect planned(busy.ann) == ["0 Rosa bud", "1 Rosa flower", "2 Iris bud"]
  })
}

test "the staff read an artist's pace and plan from Illustrators, and nobody else can"
    with test_tabs {
  play(() => {
    busy = busy_garden()
    tab = each(busy.gus, signed_in("admin")).open_tab("/illustrators")
    tab.click("Pace and plan of ann")
    expect tab.is_visible("They draw 1 stage a week.") and tab.count(css("select")) == 0
    expect plan_shown(tab) == plan_shown(busy.ann.open_tab("/claims"))
    expect busy.bo.send(Server.plans.of_artist(each(busy.ann_id, "nobody"))) fails e
      and e.kind is :forbidden
  })
}

// ## Claiming

const no_room = "There's no room in your plan for that. Try releasing a claim, staying longer or changing your pace."

test "a claim is accepted if others can move aside for it, and refused once the plan is full" {
  play(() => {
    busy = busy_garden()
    busy.ann.send(busy.claiming_iris([:bud]))
    expect planned(busy.ann) == ["0 Iris bud", "1 Rosa bud", "2 Rosa flower"]
    expect busy.ann.send(busy.claiming_iris([:flower])) fails e and e.message == no_room
    busy.bo.send(busy.claiming_iris([:flower]))
  })
}

test "a claim that would get a week is refused if it would take another claim's" {
  play(() => {
    busy = busy_garden()
    busy.ann.send(busy.claiming_iris([:flower]))
    expect busy.ann.send(busy.claiming_iris([:bud])) fails e and e.message == no_room
  })
}

test "two stages that each fit alone are refused together, until the pace is faster"
    with test_tabs {
  play(() => {
    busy = busy_garden()
    tab = busy.ann.open_tab("/")
    expect tab.texts(css(".row-label:has(.no-room) :is(a, .no-room, button)"))
      == ["Iris", "No room in your plan"]
    tab.click("Iris")
    expect tab.texts(css(".panel button")) == ["Claim bud", "Claim flower"]
    expect tab.texts(css(".verdict :is(.no-room, button)")) == ["No room in your plan"]

    expect busy.ann.send(busy.claiming_iris([:bud, :flower])) fails e and e.message == no_room
    expect statuses(busy.ann, busy.iris) == [:open, :open, :open]
    expect busy.ann.send(Server.journal.entries(busy.iris)).entries.size == 1

    set_pace(busy.ann, 2)
    tab.reload()
    tab.click("Claim bud and flower of Iris")
    expect planned(busy.ann) == ["0 Iris bud", "0 Rosa bud", "1 Rosa flower", "2 Iris flower"]
  })
}

test "a stage's own button gives way once there's no room for it" with test_tabs {
  play(() => {
    busy = busy_garden()
    tab = busy.ann.open_tab("/plants/{busy.iris}")
    tab.click("Claim bud of Iris")
    expect tab.texts(css(".panel .no-room")) == ["No room in your plan"]
    expect not tab.is_visible("Claim flower of Iris")
  })
}

test "plants that there's no room for keep their group on Matches, and come last" with test_tabs {
  play(() => {
    busy = busy_garden()
    tight = Season { bud: span(0, 0), flower: span(0, 0), fruit: span(0, 0) }
    easy = Season { ..iris_season(), flower: span(9, 9) }
    for (name, dates) in [("Acer", iris_season()), ("Viola", easy), ("Allium", tight)] {
      _ = busy.gus.send(Server.plants.offer(offer_of(name, dates)))
    }

    tab = busy.ann.open_tab("/")
    expect tab.texts(css(".group-alone :is(a, .no-room)")) == ["Allium", "No room in your plan"]
    expect tab.texts(css(".group-second a")) == ["Rosa", "Viola", "Acer", "Iris"]
    expect tab.count(css(".group-second .no-room")) == 2
  })
}

test "of two claims at the same moment for the last room, exactly one is accepted" {
  play(() => {
    busy = busy_garden()
    simulate(only: [], () => {
      replies = tasks.map_index(2, i => busy.ann.post_call(busy.claiming_iris([Stage.all[i]])))
      expect replies.count(reply => reply.status() == 200) == 1
      expect replies.count(reply => reply.contains("no room in your plan")) == 1
      expect planned(busy.ann).size == 3
    })
  })
}
