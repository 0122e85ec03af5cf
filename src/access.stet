// Who may see and do what. Queries and mutations get their rows from these functions, and don't
// test the user themselves.
import calls
import server/backend { User }
import ./roles { Role }
import ./state { Plant, State }

fn is_staff(user: User) -> Bool { user.role >= Role.gardener.rank() }

// ## Plants

// Everyone who is signed in may see every plant.
pub fn plants(db: State, _user: User) -> List<(Text, Plant)> { db.plants.all().to_list() }

pub fn check_may_offer(user: User) {
  if not is_staff(user) { fail calls.forbidden("Only a gardener can offer a plant.") }
}
