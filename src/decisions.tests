// Which changes stop a release, a take-back or the removal of a picture, on the page.
import calls { Seen }
import random
import test_server { NetworkMode }
import test_tabs { BrowserTab, css, in_row }
import server/scenarios { wait }
import ../share/matching { Status }
import ../share/season { Season, Stage }
import ./cast { gardener, illustrator, signed_in }
import ./claims
import ./garden
import ./helpers {
  Rose, claimed_rose, claiming, drawn_rose, holding, offer_of, offer_rose, png, revising,
  rose_with_picture, set_pace, span, statuses, usual_season, week,
}
import ./main { play }
import ./notices
import ./page_steps {
  add_picture, ask_to_release, confirm_release, pick_weeks, record, release, remove_picture,
  take_back, was_stopped,
}
import ./pictures
import ./plants
import ./visits

with scenarios, test_tabs

// If the upload's reply is late, following changes brings the picture first, as it usually does on
// a real server.
fn upload(tab: BrowserTab, stage: Stage, is_reply_late: Bool) {
  if is_reply_late { tab.set_network(:late_reply(1s)) }
  add_picture(tab, stage)
  wait(2s)
}

fn Rose.address(self) -> Text { "/plants/{@id}" }

fn Rose.has_picture(self) -> Bool { holding(@ann, @id, :bud).value.picture_id is not none }

fn tight_season() -> Season {
  Season { bud: span(0, 0), flower: span(0, 0), fruit: span(0, 0) }
}

// Ann is here in week 0 alone, and has the bud and the flower. A pace of 1 overbooks the flower.
fn tight_rose() -> Rose {
  (gus, ann) = (gardener("gus"), illustrator("ann", [span(0, 0)]))
  id = gus.send(Server.plants.offer(offer_of("Rosa", tight_season())))
  ann.send(claiming(id, [:bud, :flower], tight_season()))
  Rose { id, gus, ann }
}

// ## One's own changes

test "an artist can take back a drawing to which she has just added a picture" {
  play(() => {
    rose = claimed_rose()
    tab = rose.ann.open_tab(rose.address())
    record(tab, :bud)
    upload(tab, :bud, is_reply_late: each(false, true))
    expect tab.is_visible("Enlarge bud")
    take_back(tab, :bud)
    expect not was_stopped(tab)
    expect statuses(rose.ann, rose.id)[0] == :claimed and not rose.has_picture()
  })
}

test "an artist can remove a picture, add another and remove that" {
  play(() => {
    rose = rose_with_picture()
    tab = rose.ann.open_tab(rose.address())
    remove_picture(tab, :bud)
    upload(tab, :bud, is_reply_late: each(false, true))
    remove_picture(tab, :bud)
    expect not was_stopped(tab) and not rose.has_picture()
  })
}

test "a release isn't stopped by the release that has just made room for its claim" {
  play(() => {
    rose = tight_rose()
    set_pace(rose.ann, 1)
    tab = signed_in(each("gus", "ann")).open_tab(rose.address())
    release(tab, :bud)
    release(tab, :flower)
    expect not was_stopped(tab) and statuses(rose.gus, rose.id) == [:open, :open, :open]
  })
}

test "an artist can take back a drawing while its picture is on its way" {
  play(() => {
    rose = drawn_rose()
    tab = rose.ann.open_tab(rose.address())
    tab.set_network(each(NetworkMode.late_request(10s), :late_reply(10s), :lost_reply(1)))
    add_picture(tab, :bud)
    tab.click("Take back bud")
    wait(each(0s, 5s, 20s))
    tab.click("Mark as not drawn")
    wait(1m)
    expect not was_stopped(tab) and tab.browser_messages().is_empty()
    expect statuses(rose.ann, rose.id)[0] == :claimed and not rose.has_picture()
  })
}

test "a release isn't stopped by one that's still on its way, and will make room for its claim" {
  play(() => {
    rose = tight_rose()
    set_pace(rose.ann, 1)
    tab = rose.ann.open_tab(each(rose.address(), "/claims"))
    tab.set_network(each(NetworkMode.late_request(1s), :late_reply(1s)))
    release(tab, :bud)
    ask_to_release(tab, :flower)
    wait(each(0s, 5s))
    confirm_release(tab)
    wait(5s)
    expect not was_stopped(tab) and statuses(rose.gus, rose.id) == [:open, :open, :open]
  })
}

test "two releases that wait for the same save don't stop each other" {
  play(() => {
    rose = tight_rose()
    rose.ann.send(claiming(rose.id, [:fruit], tight_season()))
    set_pace(rose.ann, 1)
    tab = rose.ann.open_tab(each(rose.address(), "/claims"))
    tab.set_network(:late_request(1s))
    for stage in each(Stage.all, [:bud, :fruit, :flower]) { release(tab, stage) }
    wait(10s)
    expect not was_stopped(tab) and statuses(rose.gus, rose.id) == [:open, :open, :open]
  })
}

test "a take-back and a picture's removal don't stop each other while one is on its way" {
  play(() => {
    rose = rose_with_picture()
    tab = rose.ann.open_tab(rose.address())
    tab.set_network(:late_request(1s))
    if each(true, false) {
      remove_picture(tab, :bud)
      take_back(tab, :bud)
    } else {
      take_back(tab, :bud)
      expect tab.is_disabled("Remove picture")
    }

    wait(5s)
    expect not was_stopped(tab) and statuses(rose.ann, rose.id)[0] == :claimed
  })
}

// Each is a button on one of the plate's stages, with all that it takes to go through with it.
type Press = claim_it | release | record | take_back | upload | slow_upload | remove_picture

fn button_for(press: Press, stage: Stage) -> Text {
  match press {
    :claim_it => "Claim {stage.name} of Rosa"
    :release => "Release {stage.name}"
    :record => "Mark {stage.name} as drawn"
    :take_back => "Take back {stage.name}"
    :upload | :slow_upload => in_row(stage.label, "Add a picture")
    :remove_picture => in_row(stage.label, "Remove picture")
  }
}

test "whatever someone who is alone on a plant's page presses, it works the first time" {
  set_time_limit(5m)
  play(() => {
    rose = tight_rose()
    rose.ann.send(claiming(rose.id, [:fruit], tight_season()))
    set_pace(rose.ann, each(1, 2))
    tab = rose.ann.open_tab(rose.address())
    var rng = random.new(each(0..6))
    var all = Stage.all.flat_map(stage => Press.all.map(press => (press, stage)))
    for _ in 0..30 {
      rng.shuffle(edit all)
      (press, stage) = all.first_where(it => tab.is_visible(button_for(it.0, it.1)))
        else panic("an empty plan has room for a claim")
      earlier = rose.ann.send(Server.garden.one(rose.id))
      match press {
        :claim_it => tab.click(button_for(press, stage))
        :release => release(tab, stage)
        :record => record(tab, stage)
        :take_back => take_back(tab, stage)
        :upload | :slow_upload => upload(tab, stage, is_reply_late: press is :slow_upload)
        :remove_picture => remove_picture(tab, stage)
      }

      expect not was_stopped(tab) and rose.ann.send(Server.garden.one(rose.id)) != earlier
    }
  })
}

test "a picture that's added from elsewhere stops a take-back, once" {
  play(() => {
    rose = drawn_rose()
    tab = signed_in(each("admin", "ann")).open_tab(rose.address())
    is_asked_first = each(true, false)
    if is_asked_first { tab.click("Take back bud") }
    rose.ann.send(Server.pictures.add(rose.id, :bud, png()))
    wait(each(0s, 5s))
    if not is_asked_first { tab.click("Take back bud") }
    tab.click("Mark as not drawn")
    expect was_stopped(tab) and rose.has_picture()

    take_back(tab, :bud)
    expect statuses(rose.ann, rose.id)[0] == :claimed
  })
}

test "the picture that brings a button doesn't stop it, but one that takes its place does" {
  play(() => {
    rose = drawn_rose()
    tab = signed_in("admin").open_tab(rose.address())
    rose.ann.send(Server.pictures.add(rose.id, :bud, png()))
    wait(5s)
    remove_picture(tab, :bud)
    expect not rose.has_picture()

    rose.ann.send(Server.pictures.add(rose.id, :bud, png()))
    wait(5s)
    remove_picture(tab, :bud)
    expect was_stopped(tab) and rose.has_picture()
    remove_picture(tab, :bud)
    expect not rose.has_picture()
  })
}

// ## A claim that comes to stand differently

test "a claim that has become overbooked is released the first time" {
  play(() => {
    rose = tight_rose()
    tab = rose.gus.open_tab(rose.address())
    is_asked_first = each(false, true)
    if is_asked_first { ask_to_release(tab, :flower) }
    set_pace(rose.ann, 1)
    wait(5s)
    expect tab.texts(css(".panel .badge")) == ["Claimed", "Overbooked", "Open"]
    if not is_asked_first { ask_to_release(tab, :flower) }
    confirm_release(tab)
    expect not was_stopped(tab) and statuses(rose.gus, rose.id) == [:claimed, :open, :open]
    expect rose.ann.send(Server.notices.mine()).map(it => (it.text, it.is_urgent))
      == [("gus released your claim on the flower.", true)]
  })
}

test "a claim that a revision overbooks is released the first time, on My claims too" {
  play(() => {
    rose = tight_rose()
    rose.ann.send(Server.visits.add(span(1, 1)))
    later_flower = tight_season().shifted([:flower], 1)
    _ = rose.gus.send(revising(rose.id, tight_season(), later_flower))
    set_pace(rose.ann, 1)

    tab = rose.ann.open_tab(each(rose.address(), "/claims"))
    ask_to_release(tab, :flower)
    _ = rose.gus.send(revising(rose.id, later_flower, tight_season()))
    wait(5s)
    expect statuses(rose.gus, rose.id)[1] == :overbooked
    confirm_release(tab)
    expect not was_stopped(tab) and statuses(rose.gus, rose.id) == [:claimed, :open, :open]
  })
}

test "a release is stopped once by a faster pace that rescues it, or a visit that's removed" {
  play(() => {
    (rose, is_rescue) = (tight_rose(), each(true, false))
    if is_rescue { set_pace(rose.ann, 1) }
    tab = rose.gus.open_tab(rose.address())
    ask_to_release(tab, :flower)
    if is_rescue {
      set_pace(rose.ann, 2)
    } else {
      rose.ann.send(Server.visits.remove(Seen.of(rose.ann.send(Server.visits.mine())[0])))
    }

    wait(each(0s, 5s))
    confirm_release(tab)
    expect was_stopped(tab) and statuses(rose.gus, rose.id)[1] != :open
    release(tab, :flower)
    expect statuses(rose.gus, rose.id)[1] == :open
  })
}

test "a release that's canceled, or left by Back, releases nothing" {
  play(() => {
    rose = tight_rose()
    tab = rose.ann.open_tab("/claims")
    tab.click(css(".stage-list li:has([aria-label='Release bud']) a"))
    release(tab, :bud)
    ask_to_release(tab, :flower)
    if each(true, false) { tab.click("Cancel") } else { tab.back() }
    expect not tab.is_visible("Release claim") and statuses(rose.gus, rose.id)[1] == :claimed
    release(tab, :flower)
    expect statuses(rose.gus, rose.id)[1] == :open
  })
}

// The week of the flower that makes it stand that way, if Ann draws one stage in each of weeks 0
// and 1, and has the bud in week 0.
table Standing | status: Status | flower_week: Int {
  on_course    | :claimed       | 1
  overbooked   | :overbooked    | 0
  at_risk      | :at_risk       | 5
}

fn rose_that_is(standing: Standing) -> Rose {
  rose = tight_rose()
  rose.ann.send(Server.visits.add(span(1, 1)))
  set_pace(rose.ann, 1)
  rose.make(standing)
  rose
}

fn Rose.make(self, standing: Standing) {
  dates = @gus.send(Server.garden.one(@id)).season
  _ = @gus.send(revising(@id, dates, tight_season().shifted([:flower], standing.flower_week)))
  expect statuses(@gus, @id)[1] == standing.status
}

fn stops_release(was: Standing, now: Standing) -> Bool {
  has_fallen_at_risk = was is not :at_risk and now is :at_risk
  is_rescued = (was is :at_risk and now is not :at_risk) or (was, now) == (:overbooked, :on_course)
  has_fallen_at_risk or is_rescued
}

fn Rose.check_release(self, tab: BrowserTab, is_stopped: Bool) {
  confirm_release(tab)
  expect was_stopped(tab) == is_stopped and (statuses(@gus, @id)[1] != :open) == is_stopped
}

test "of any two changes on a plant's page, only a risk or a rescue stops a release, and once" {
  set_time_limit(5m)
  play(() => {
    (first, second, third) = (each(Standing.all), each(Standing.all), each(Standing.all))
    rose = rose_that_is(first)
    tab = rose.gus.open_tab(rose.address())
    is_asked_first = each(false, true)
    if is_asked_first { ask_to_release(tab, :flower) }
    for standing in [second, third] {
      rose.make(standing)
      wait(5s)
    }

    if not is_asked_first { ask_to_release(tab, :flower) }
    is_stopped = stops_release(first, second) or stops_release(second, third)
    rose.check_release(tab, is_stopped)
    if is_stopped { release(tab, :flower) }
    expect statuses(rose.gus, rose.id)[1] == :open
  })
}

test "the same goes for a question on My claims or Season, though its row moves or goes" {
  set_time_limit(5m)
  play(() => {
    (was, now) = (each(Standing.all), each(Standing.all))
    rose = rose_that_is(was)
    is_on_season = was is not :on_course and each(false, true)
    tab = if is_on_season { rose.gus.open_tab("/") } else { rose.ann.open_tab("/claims") }
    ask_to_release(tab, :flower)
    rose.make(now)
    wait(5s)
    rose.check_release(tab, stops_release(was, now))
  })
}

// ## A question whose row has gone

fn late_season() -> Season { Season { ..usual_season(), flower: span(8, 9) } }

// Ann is here in weeks 0 to 5, and has the flower, which Gus has moved out of her reach.
fn rose_at_risk() -> Rose {
  (gus, ann) = (gardener("Gus"), illustrator("Ann", [span(0, 5)]))
  id = offer_rose(gus)
  ann.send(claiming(id, [:flower]))
  _ = gus.send(revising(id, usual_season(), late_season()))
  Rose { id, gus, ann }
}

test "a release on Season isn't stopped if its claim is rescued and then falls at risk again" {
  play(() => {
    rose = rose_at_risk()
    tab = rose.gus.open_tab("/")
    ask_to_release(tab, :flower)
    other_tab = rose.gus.open_tab("/")
    for (flower, rows_at_risk) in [(span(4, 5), 0), (span(8, 9), 1)] {
      other_tab.visit("{rose.address()}/dates")
      pick_weeks(other_tab, "Flower", flower)
      other_tab.click("Save dates")
      wait(5s)
      expect tab.count(css(".group-at_risk li")) == rows_at_risk
    }

    confirm_release(tab)
    expect not was_stopped(tab) and statuses(rose.gus, rose.id)[1] == :open
  })
}

test "a release on Season is stopped if its claim has changed hands, and the new artist keeps it" {
  play(() => {
    (rose, bo) = (rose_at_risk(), illustrator("Bo", [span(8, 9)]))
    tab = rose.gus.open_tab("/")
    ask_to_release(tab, :flower)
    rose.ann.send(Server.claims.release(holding(rose.ann, rose.id, :flower)))
    bo.send(claiming(rose.id, [:flower], late_season()))
    wait(each(0s, 5s))
    confirm_release(tab)
    expect was_stopped(tab)
    expect rose.gus.send(Server.garden.one(rose.id)).stages[1].held?.artist == "Bo"
  })
}
