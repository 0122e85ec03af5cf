// The plants, as the page shows them.
import server/backend { User }
import ../share/plant { Details }
import ./access
import ./account
import ./state { Plant, State }

pub data PlantCard { key id: Text, details: Details, gardener: Text }

export query plants(user: User, db: State) -> List<PlantCard> {
  cards = access.plants(db, user).map(((id, plant)) => plant_card(db, id, plant))
  cards.sorted_by(card => card.details.name.lower_ascii())
}

fn plant_card(db: State, id: Str, plant: Plant) -> PlantCard {
  PlantCard { id, details: plant.details, gardener: account.name_of(db, plant.gardener_id) }
}
