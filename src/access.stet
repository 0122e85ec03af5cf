// Who may see and do what. Queries and mutations get their rows from these functions, and don't
// test the user themselves.
import calls
import server/backend { User }
import server/private_rows
import ./roles { Role }
import ./state { Plant, State, Visit }

fn is_staff(user: User) -> Bool { user.role >= Role.gardener.rank() }
fn is_coordinator(user: User) -> Bool { user.role >= Role.coordinator.rank() }

pub fn check_is_illustrator(user: User) {
  if is_staff(user) { fail calls.forbidden("Only an illustrator can do that.") }
}

// ## Plants

// Everyone who is signed in may see every plant.
pub fn plants(db: State, _user: User) -> List<(Text, Plant)> { db.plants.all().to_list() }

pub fn plant(db: State, _user: User, id: Str) -> Plant {
  db.plants.get(id) else fail calls.not_found("That plant has been withdrawn.")
}

pub fn looks_after(user: User, saved: Plant) -> Bool {
  is_coordinator(user) or (is_staff(user) and saved.gardener_id == user.id)
}

pub fn plant_to_look_after(db: State, user: User, id: Str) -> Plant {
  saved = plant(db, user, id)
  if looks_after(user, saved) { return saved }
  fail calls.forbidden("Only this plant's gardener or a coordinator can do that.")
}

pub fn check_may_offer(user: User) {
  if not is_staff(user) { fail calls.forbidden("Only a gardener can offer a plant.") }
}

// ## Visits
// These say when someone will be away from home, so only they and the staff may see them.

pub fn visits_of(db: State, user: User, artist_id: Str) -> List<Visit> {
  claim if not result.is_empty() { artist_id == user.id or user.role >= Role.gardener.rank() }

  if artist_id != user.id and not is_staff(user) { return [] }
  stored = db.itineraries.get(artist_id) else return []
  stored.read(private_rows.read_as(artist_id))?.visits else []
}

pub fn own_visit(db: State, user: User, id: Str) -> Visit {
  visits_of(db, user, user.id).first_where(visit => visit.id == id)
    else fail calls.not_found("That visit has been removed.")
}
