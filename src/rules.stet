// What each of State's rules means. Each function compares the State before a change with the State
// after it, and says whether the change kept the rule.
import server/saved_state { Tx }
import ./roles { Role }
import ./state { State }

fn is_staff(tx: Tx) -> Bool { tx.role >= Role.gardener.rank() }
fn is_coordinator(tx: Tx) -> Bool { tx.role >= Role.coordinator.rank() }

pub fn names_are_own(before: State, after: State, tx: Tx) -> Bool {
  is_staff(tx) or after.names.all_changes(before.names, (id, _, _) => id == tx.user_id)
}

// ## Plants

pub fn plants_are_staffs(before: State, after: State, tx: Tx) -> Bool {
  after.plants.all_changes(before.plants, (_, _, _) => is_staff(tx))
}

// Any gardener may revise a plant's dates, so this leaves out its season.
pub fn plants_keep_gardeners(before: State, after: State, tx: Tx) -> Bool {
  after.plants.all_changes(before.plants, (_, old_plant, new_plant) => {
    was = old_plant else return new_plant?.gardener_id == tx.user_id
    is_in_charge = was.gardener_id == tx.user_id or is_coordinator(tx)
    now = new_plant else return is_in_charge
    now.gardener_id == was.gardener_id and (now.details == was.details or is_in_charge)
  })
}

// ## Visits

pub fn visits_are_own(before: State, after: State, tx: Tx) -> Bool {
  after.itineraries.all_changes(before.itineraries, (artist_id, _, itinerary) => match itinerary {
    some(saved) => artist_id == tx.user_id and saved.owner == artist_id
    none => is_staff(tx)
  })
}
