import server/access_test { Customer }
import server/scenarios { anonymous }
import server/two_worlds
import ./account { joined, signed_in }
import ./helpers { claiming, offer_rose, span, week }
import ./main { play }
import ./people { invited }
import ./visits
import ./drawings

// This fails if a user can see or change what's another's, or use what's only for staff. It finds
// each export by itself, and what the app is meant to share is listed here.
test "each route keeps users apart" with scenarios {
  set_time_limit(5m)
  access_test.run(play, set_up_users, [
    :shared("/_calls/account/join"),
    :shared("/_calls/reset/*"),
    :shared("/_calls/garden/*"),
    // Any illustrator may claim a stage of any plant.
    :shared_input("POST /_calls/claims/make", "plant_id"),
  ])
}

// The test above lets a `:shared` route send anything. This one plays a scene twice, changing only
// a secret, and fails if any route then sends an outsider something different.
test "only staff can tell what a member's email address is" with scenarios {
  set_time_limit(5m)
  two_worlds.run(play, worlds => {
    (admin, (bo, _)) = (signed_in("admin"), invited("bo"))
    _ = worlds.secretly_either(
      owner: admin,
      outsiders: [bo, anonymous()],
      () => admin.post_call(Server.people.invite("Ann", "ann@example.com", :illustrator)),
      () => admin.post_call(Server.people.invite("Ann", "amy@example.com", :illustrator)),
    )
    bo.send(Server.visits.add(span(0, 4)))
  })
}

// List what a lower role may use after `except`, so that a route that's added later is refused too.
const only_for_coordinators = """
  /_calls/people/* except /_calls/people/list /_calls/people/invite /_calls/people/withdraw
  /_calls/people/set_disabled
  """

// This is called for each of two users, on one server. If the test can't make an export work, it
// prints a line to add here, and a release waits for that.
fn set_up_users(name: Str) -> Customer {
  (user, signed_out, admin) = (joined(name), joined("old-{name}"), signed_in("admin"))
  expect signed_out.post("/_calls/sign_out", "").status() == 204
  ((gardener, _), (leaver, leaver_id)) =
    (invited("gardener-{name}", :gardener), invited("left-{name}", :gardener))
  user.send(Server.visits.add(span(0, 4)))
  rose = offer_rose(gardener)
  user.send(claiming(rose, [:bud, :flower]))
  user.send(Server.drawings.record(rose, :bud, week(0)))
  Customer {
    people: [user],
    staff: [copy admin, copy gardener],  // They may see every user's data.
    staff_only: ["/_calls/people/*", "/_calls/plants/*"],
    refused: [(signed_out, "/_calls/account/me"), (gardener, only_for_coordinators)],
    leavers: [(leaver, admin.new_call(Server.people.set_disabled(leaver_id, true)))],
  }
}
