import test_tabs
import server/scenarios { kill, start }
import ./account { signed_in }
import ./helpers { gardener, illustrator, set_pace }
import ./main { play }
import ./people { invited }

with scenarios

// ## Pace

test "an artist's pace is 3 until they set it on My visits" with test_tabs {
  play(() => {
    (ann, bo) = (illustrator("ann", []), illustrator("bo", []))
    tab = ann.open_tab("/visits")
    expect tab.value("Stages I draw in a week") == "3"
    tab.type("Stages I draw in a week", "7")
    tab.click("Save pace")
    expect tab.is_visible("Your pace has been saved.")
    kill()
    start([])
    expect [ann, bo].map(it => it.send(Server.plans.my_pace())) == [7, 3]
  })
}

test "paces of 0 and 8 are refused" {
  play(() => {
    ann = illustrator("ann", [])
    for (pace, status) in [(0, 400), (8, 400), (1, 200)] {
      body = "\{\"pace\":\{\"was\":3,\"now\":{pace}\}\}"
      expect ann.post("/_calls/plans/set_pace", body).status() == status
    }
  })
}

test "the staff have no pace, and can't reset an artist's by disabling them" {
  play(() => {
    (gus, (ann, ann_id)) = (gardener("gus"), invited("ann"))
    set_pace(ann, 1)
    expect gus.send(Server.plans.set_pace(Edit.of(3, 5))) fails e and e.kind is :forbidden
    for is_disabled in [true, false] { gus.send(Server.people.set_disabled(ann_id, is_disabled)) }
    expect signed_in("ann").send(Server.plans.my_pace()) == 1
  })
}
