import calls { Edit, Seen }
import server/access_test { Customer }
import server/scenarios { TestClient, anonymous }
import server/two_worlds
import ../share/season { Stage }
import ./cast { illustrator, invited, signed_in }
import ./helpers {
  claiming, holding, offer_of, offer_rose, png, quick_season, revising, set_pace, span,
  usual_season, week,
}
import ./main { play }
import ./people
import ./visits
import ./drawings
import ./plants
import ./claims
import ./pictures
import ./journal
import ./notices
import ./plans

// This fails if a user can see or change what's another's, or use what's only for staff. It finds
// each export by itself, and what the app is meant to share is listed here.
test "each route keeps users apart" with scenarios {
  set_time_limit(5m)
  access_test.run(play, set_up_users, [
    :shared("/_calls/account/join"),
    :shared("/_calls/reset/*"),
    :shared("/_calls/garden/*"),
    :shared("/_calls/journal/*"),
    :shared("/pictures/*"),
    // Any illustrator may claim a stage of any plant.
    :shared_input("POST /_calls/claims/make", "plant_id"),
  ])
}

// The test above lets a `:shared` route send anything. This one plays a scene twice, changing only
// a secret, and fails if any route then sends an outsider something different.
test "only staff can tell what a member's email address is" with scenarios {
  set_time_limit(5m)
  two_worlds.run(play, worlds => {
    (admin, (bo, _)) = (signed_in("admin"), invited("bo"))
    _ = worlds.secretly_either(
      owner: admin,
      outsiders: [bo, anonymous()],
      () => admin.post_call(Server.people.invite("Ann", "ann@example.com", :illustrator)),
      () => admin.post_call(Server.people.invite("Ann", "amy@example.com", :illustrator)),
    )
    use_each_export(bo, admin)
  })
}

// Either visit overlaps each flower and no other stage, which is all that Bo may learn. Here and
// below, his invitation gives the test a call of reset.set_password to repeat.
test "another illustrator can't tell exactly when someone is visiting" with scenarios {
  set_time_limit(5m)
  two_worlds.run(play, worlds => {
    (coordinator, ann, bo) = (signed_in("admin"), illustrator("ann"), illustrator("bo"))
    rose = offer_rose(coordinator)
    _ = worlds.secretly_either(
      owner: ann,
      outsiders: [bo, anonymous()],
      () => ann.post_call(Server.visits.add(span(2, 5))),
      () => ann.post_call(Server.visits.add(span(5, 12))),
    )
    ann.send(claiming(rose, [:flower]))
    use_each_export(bo, coordinator)
  })
}

// None of these visits overlaps a stage, so Bo may not even learn that Ann is coming.
test "another illustrator can't tell that someone has a visit, past or future" with scenarios {
  set_time_limit(5m)
  two_worlds.run(play, worlds => {
    (coordinator, ann, bo) = (signed_in("admin"), illustrator("ann"), illustrator("bo"))
    _ = offer_rose(coordinator)
    _ = worlds.secretly(owner: ann, outsiders: [bo, anonymous()], () => {
      ann.send(Server.visits.add(span(-9, -1)))
      ann.send(Server.visits.add(span(7, 19)))
      ann.post_call(Server.visits.add(span(100, 104)))
    })

    use_each_export(bo, coordinator)
  })
}

// At the slower pace, one of Ann's claims is overbooked.
test "another illustrator can't tell someone's pace, or that they're overbooked" with scenarios {
  set_time_limit(5m)
  two_worlds.run(play, worlds => {
    (coordinator, ann, bo) =
      (signed_in("admin"), illustrator("ann", [span(4, 4)]), illustrator("bo"))
    rose = coordinator.send(Server.plants.offer(offer_of("Rosa canina", quick_season())))
    ann.send(claiming(rose, [:flower, :fruit], quick_season()))
    _ = worlds.secretly_either(
      owner: ann,
      outsiders: [bo, anonymous()],
      () => ann.post_call(Server.plans.set_pace(Edit.of(3, 1))),
      () => ann.post_call(Server.plans.set_pace(Edit.of(3, 7))),
    )
    use_each_export(bo, coordinator)
  })
}

// A proof about queries can't see a secret that a revision copies into a journal or a notice.
test "a revision doesn't tell other illustrators by how much someone misses a stage"
    with scenarios {
  set_time_limit(5m)
  two_worlds.run(play, worlds => {
    (coordinator, ann, bo) = (signed_in("admin"), illustrator("ann"), illustrator("bo"))
    rose = offer_rose(coordinator)
    _ = worlds.secretly_either(
      owner: ann,
      outsiders: [bo, anonymous()],
      () => ann.post_call(Server.visits.add(span(2, 5))),
      () => ann.post_call(Server.visits.add(span(5, 13))),
    )
    ann.send(claiming(rose, [:flower]))
    _ = coordinator.send(revising(rose, usual_season(), usual_season().shifted([:flower], 10)))
    _ = bo.post_call(claiming(rose, [:flower], usual_season().shifted([:flower], 10)))
    use_each_export(bo, coordinator)
  })
}

test "nobody else can tell whether an artist or a gardener has read their notices" with scenarios {
  set_time_limit(10m)
  two_worlds.run(play, worlds => {
    scene = scene_with_notices()
    readers = [copy scene.ann, copy scene.hal]
    unread = readers.flat_map(it => it.send(Server.notices.mine())).map(notice => notice.id)
    _ = worlds.secretly(owner: scene.ann, outsiders: scene.outsiders(), () => {
      scene.hal.send(Server.notices.mark_read(unread))
      scene.ann.post_call(Server.notices.mark_read(unread))
    })

    scene.draw_flower()
  })
}

// Reading notices doesn't change their total. Here either Ann gets one or Hal does, about a plant
// that's then withdrawn, so that no journal shows which.
test "nobody else can tell how many notices someone has in all" with scenarios {
  set_time_limit(10m)
  two_worlds.run(play, worlds => {
    scene = scene_with_notices()
    briar = offer_rose(scene.hal)
    scene.ann.send(claiming(briar, [:bud]))
    releasing = Server.claims.release(holding(scene.hal, briar, :bud))
    _ = worlds.secretly_either(
      owner: scene.ann,
      outsiders: scene.outsiders(),
      () => scene.hal.post_call(releasing),
      () => scene.ann.post_call(releasing),
    )
    scene.hal.send(Server.plants.withdraw(briar, Seen.of(offer_of("Rosa canina").details)))
    scene.draw_flower()
  })
}

data NoticeScene {
  rose: Text,
  ann: TestClient,
  hal: TestClient,
  bo: TestClient,
  gus: TestClient,
  coordinator: TestClient,
}

// The rose is Hal's. He has a routine notice, and Ann, who has its bud, has an urgent one too.
fn scene_with_notices() -> NoticeScene {
  (ann, bo) = (illustrator("ann", [span(0, 4)]), illustrator("bo", [span(0, 4)]))
  (hal, gus) = (invited("hal", :gardener).0, invited("gus", :gardener).0)
  rose = offer_rose(hal)
  ann.send(claiming(rose, [:bud, :flower]))
  hal.send(Server.claims.release(holding(hal, rose, :flower)))
  gus.send(Server.journal.write(rose, "Frost tonight."))
  NoticeScene { rose, ann, hal, bo, gus, coordinator: signed_in("admin") }
}

fn NoticeScene.outsiders(self) -> List<TestClient> { [@bo, @gus, @coordinator] }

// These are the calls whose arguments the test can't guess.
fn NoticeScene.draw_flower(self) {
  @bo.send(claiming(@rose, [:flower]))
  @bo.send(Server.drawings.record(@rose, :flower, week(0)))
  @bo.send(Server.pictures.add(@rose, :flower, png()))
  @coordinator.send(Server.drawings.take_back(holding(@bo, @rose, :flower)))
}

// List what a lower role may use after `except`, so that a route that's added later is refused too.
const only_for_coordinators = """
  /_calls/people/* except /_calls/people/list /_calls/people/invite /_calls/people/withdraw
  /_calls/people/set_disabled
  """

// This is called for each of two users, on one server. If the test can't make an export work, it
// prints a line to add here, and a release waits for that.
fn set_up_users(name: Str) -> Customer {
  (user, signed_out, admin) = (illustrator(name), illustrator("old-{name}"), signed_in("admin"))
  expect signed_out.post("/_calls/sign_out", "").status() == 204
  ((gardener, gardener_id), (leaver, leaver_id)) =
    (invited("gardener-{name}", :gardener), invited("left-{name}", :gardener))
  use_each_export(user, gardener)
  finish_plate(user, gardener)
  admin.send(Server.plants.hand_over(offer_rose(leaver), gardener_id, Seen.of(leaver_id)))
  Customer {
    people: [user],
    staff: [copy admin, copy gardener],  // They may see every user's data.
    staff_only: [
      "/_calls/people/*", "/_calls/plants/*", "/_calls/revisions/*", "/_calls/visits/coming",
    ],
    refused: [
      (signed_out, "/_calls/account/me"),
      (copy gardener, only_for_coordinators),
      (gardener, "/_calls/plants/hand_over"),
    ],
    leavers: [(leaver, admin.new_call(Server.people.set_disabled(leaver_id, true)))],
  }
}

// The test repeats these calls as other people, since it can't guess arguments that would work.
fn use_each_export(artist: TestClient, gardener: TestClient) {
  details = offer_of("Rosa canina").details
  gardener.send(Server.plants.withdraw(offer_rose(gardener), Seen.of(details)))

  rose = offer_rose(gardener)
  artist.send(Server.visits.add(span(0, 20)))
  set_pace(artist, 4)
  artist.send(claiming(rose, [:bud, :flower, :fruit]))
  artist.send(Server.drawings.record(rose, :flower, week(0)))
  artist.send(Server.drawings.take_back(holding(artist, rose, :flower)))
  artist.send(Server.claims.release(holding(artist, rose, :fruit)))
  artist.send(Server.drawings.record(rose, :bud, week(0)))
  artist.send(Server.pictures.add(rose, :bud, png()))
  artist.send(Server.pictures.remove(holding(artist, rose, :bud)))
  artist.send(Server.pictures.add(rose, :bud, png()))
  _ = gardener.send(revising(rose, usual_season(), usual_season().shifted([:flower], 1)))
}

fn finish_plate(artist: TestClient, gardener: TestClient) {
  rose = gardener.send(Server.plants.offer(offer_of("Rosa canina", quick_season())))
  artist.send(claiming(rose, Stage.all, quick_season()))
  for stage in Stage.all {
    artist.send(Server.drawings.record(rose, stage, week(0)))
    artist.send(Server.pictures.add(rose, stage, png()))
  }
}
