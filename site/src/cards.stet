// What several screens work out from the server's cards.
import ../../share/description { Details }
import ../../share/room { Room }
import ../../share/season { Stage }
import ../../src/account { Me }
import ../../src/garden { PlantCard, StageCard }
import ./scale { Scale }

pub fn subtitle(plant: PlantCard) -> Text {
  details = plant.details
  if details.common_name.is_blank() {
    details.location
  } else {
    "{details.common_name} · {details.location}"
  }
}

pub fn claimable(plant: PlantCard) -> List<Stage> {
  plant.stages
    .filter(card => card.fit is :within_reach and card.held is none)
    .map(card => card.stage)
}

pub fn has_room(room: Room, plant: PlantCard, stages: [Stage]) -> Bool {
  room.fits(stages.map(stage => plant.season.weeks(stage)))
}

pub fn scale_for(plants: [PlantCard], me: Me) -> Scale {
  scale.fitting(plants.flat_map(plant => plant.season.spans()) + me.visits, me.this_week)
}

// A stage that's listed apart from the rest of its plant.
pub data PlantStage { plant_id: Text, details: Details, card: StageCard }

// Gives the earliest first.
pub fn all_stages(plants: [PlantCard]) -> List<PlantStage> {
  stages = plants.flat_map(plant => {
    plant.stages.map(card => PlantStage { plant_id: plant.id, details: plant.details, card })
  })

  stages.sorted_by(it => it.card.weeks.first)
}

pub fn my_stages(plants: [PlantCard]) -> List<PlantStage> {
  all_stages(plants).filter(it => it.card.held?.is_mine == true)
}
