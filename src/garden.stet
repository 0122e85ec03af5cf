// The plants, as the page shows them.
import server/backend { User }
import ../share/description { Details }
import ../share/season { Season }
import ./access
import ./account
import ./state { Plant, State }

pub data PlantCard {
  key id: Text,
  details: Details,
  season: Season,
  gardener: Text,
  may_look_after: Bool,
}

export query plants(user: User, db: State) -> List<PlantCard> {
  cards = access.plants(db, user).map(((id, plant)) => plant_card(db, user, id, plant))
  cards.sorted_by(card => card.details.name.lower_ascii())
}

export query one(user: User, db: State, id: Text) -> PlantCard {
  plant_card(db, user, id, access.plant(db, user, id))
}

fn plant_card(db: State, user: User, id: Str, plant: Plant) -> PlantCard {
  PlantCard {
    id,
    details: plant.details,
    season: plant.season,
    gardener: account.name_of(db, plant.gardener_id),
    may_look_after: access.looks_after(user, plant),
  }
}
