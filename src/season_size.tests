// Season has to stay quick in a large garden. A scene's clock is simulated, so these count the
// page's elements, which is what its time goes by.
import calls { Seen }
import test_tabs { BrowserTab, css, in_row, role }
import server/scenarios { TestClient }
import ../share/matching { Status }
import ../share/season { Season, Stage }
import ./cast { gardener, illustrator }
import ./drawings
import ./garden
import ./helpers { claiming, offer_of, revising, set_pace, span, week }
import ./main { play }
import ./page_steps { confirm_release }
import ./plants
import ./visits

with scenarios

// A stage's row has about 35 elements, and a window has room for eight rows.
const most_elements = 3_000

fn name_of(number: Int) -> Text { "Plant {number.zero_pad(4)}" }

fn remove_visits(artist: TestClient) {
  for visit in artist.send(Server.visits.mine()) {
    artist.send(Server.visits.remove(Seen.of(visit)))
  }
}

fn check_is_small(tab: BrowserTab) { expect tab.count(css("main *")) < most_elements }

// Goes to the end of the list that's above this heading.
fn scroll_to(tab: BrowserTab, heading: Str) {
  tab.hover(role(:heading, heading))
  check_is_small(tab)
}

test "with 2,000 plants, Season is small and reaches the last stage that's passed or at risk"
    with test_tabs {
  set_time_limit(5m)
  play(() => {
    (gus, ann) = (gardener("gus"), illustrator("ann", [span(0, 51)]))
    set_pace(ann, 7)
    for number in 0..2_000 {
      n = if number < 100 { number % 37 + 1 } else { number % 39 + 1 }
      dates = Season {
        bud: span(n, n + 2),
        flower: span(n + 3, n + 6),
        fruit: span(n + 14, n + 20),
      }

      id = gus.send(Server.plants.offer(offer_of(name_of(number), dates)))
      if number < 100 {
        ann.send(claiming(id, Stage.all, dates))
      } else {
        _ = gus.send(revising(id, dates, dates.shifted(Stage.all, -30)))
      }
    }

    // The last to have passed are the buds of weeks -3 to -1, where n was 27.
    tab = gus.open_tab("/")
    for width in [1280, 390] {
      tab.resize(width, 800)
      expect tab.texts(css(".stats dd")) == ["2831", "300", "0", "0", "0", "0 of 2000"]
      check_is_small(tab)
      scroll_to(tab, "Plates under way")
      tab.click(css(".group-passed a", text: "Plant 1976"))
      expect tab.texts(css("h1")) == ["Plant 1976"]
      tab.click("Season")
    }

    // The last of her claims is a fruit, where n was 37. A scene measures the server's time in
    // steps, and runs out as it sends 2,000 plants again, so a smaller garden below has the
    // release.
    tab.visit("/account")
    remove_visits(ann)
    tab.visit("/")
    expect tab.texts(css(".stats dd")) == ["2831", "0", "0", "300", "0", "0 of 2000"]
    check_is_small(tab)
    scroll_to(tab, "Waiting for new dates")
    tab.click(in_row("Plant 0073", "Release fruit"))
    expect tab.is_visible("Release ann's claim on the fruit?")
  })
}

// Offers 120 plants, and brings at least 300 of their stages to this status.
fn fill_garden(gus: TestClient, status: Status) {
  ann = illustrator("ann", [span(0, 51)])
  set_pace(ann, 7)
  expected = if status is :passed { span(-2, -1) } else { span(0, 51) }
  dates = Season { bud: expected, flower: expected, fruit: expected }
  ids = List.filled_by(120, i => gus.send(Server.plants.offer(offer_of(name_of(i), dates))))
  if status is not :open | :passed {
    for id in ids { ann.send(claiming(id, Stage.all, dates)) }
  }

  match status {
    :open | :passed | :claimed => {}
    :overbooked => set_pace(ann, 1)
    :at_risk => remove_visits(ann)
    :drawn => for id in ids {
      for stage in Stage.all { ann.send(Server.drawings.record(id, stage, week(0))) }
    }
  }
}

test "Season is small whichever status its stages have" with test_tabs {
  set_time_limit(5m)
  play(() => {
    (gus, status) = (gardener("gus"), each(Status.all))
    fill_garden(gus, status)
    cards = gus.send(Server.garden.plants()).flat_map(plant => plant.stages)
    expect cards.count(card => card.status == status) >= 300
    check_is_small(gus.open_tab("/"))
  })
}

test "the last of a long list of claims can be released from Season" with test_tabs {
  set_time_limit(5m)
  play(() => {
    gus = gardener("gus")
    fill_garden(gus, each(Status.at_risk, Status.overbooked))
    tab = gus.open_tab("/")
    tab.resize(each(1280, 390), 800)
    scroll_to(tab, "Plates under way")
    tab.click(in_row("Plant 0119", "Release fruit"))
    confirm_release(tab)
    last = gus.send(Server.garden.plants())[119]
    expect last.stages.map(card => card.held is none) == [false, false, true]
  })
}
