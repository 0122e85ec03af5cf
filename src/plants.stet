// What gardeners do with plants.
import server/backend { Tx, User }
import ../share/plant { Details }
import ./access
import ./state { Plant, State }

// Returns the new plant's id.
export mutation offer(user: User, edit db: State, edit tx: Tx, details: Details) -> Text {
  access.check_may_offer(user)
  id = tx.new_id()
  db.plants.insert(id, Plant { gardener_id: user.id, details })
  id
}
