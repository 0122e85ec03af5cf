// What each of State's rules means. Each function compares the State before a change with the State
// after it, and says whether the change kept the rule.
import server/saved_state { Tx }
import ./roles { Role }
import ./state { State }

fn is_staff(tx: Tx) -> Bool { tx.role >= Role.gardener.rank() }

pub fn names_are_own(before: State, after: State, tx: Tx) -> Bool {
  is_staff(tx) or after.names.all_changes(before.names, (id, _, _) => id == tx.user_id)
}

// ## Plants

pub fn plants_are_staffs(before: State, after: State, tx: Tx) -> Bool {
  after.plants.all_changes(before.plants, (_, _, _) => is_staff(tx))
}

// ## Visits

pub fn visits_are_own(before: State, after: State, tx: Tx) -> Bool {
  after.itineraries.all_changes(before.itineraries, (artist_id, _, itinerary) => match itinerary {
    some(saved) => artist_id == tx.user_id and saved.owner == artist_id
    none => is_staff(tx)
  })
}
