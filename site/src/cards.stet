// What several screens work out from the server's cards.
import ../../share/season { Stage }
import ../../src/account { Me }
import ../../src/garden { PlantCard }
import ./scale { Scale }

pub fn subtitle(plant: PlantCard) -> Text {
  details = plant.details
  if details.common_name.is_blank() {
    details.location
  } else {
    "{details.common_name} · {details.location}"
  }
}

pub fn claimable(plant: PlantCard) -> List<Stage> {
  plant.stages
    .filter(card => card.fit is :within_reach and card.held is none)
    .map(card => card.stage)
}

pub fn scale_for(plants: [PlantCard], me: Me) -> Scale {
  scale.fitting(plants.flat_map(plant => plant.season.spans()) + me.visits, me.this_week)
}
