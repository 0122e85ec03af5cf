// Several plants on one timeline.
import ../../share/weeks { Span }
import ../../src/garden { PlantCard }
import ./cards
import ./scale { Scale }
import ./stage_bars { SeasonTrack }
import ./timeline { Timeline }

// `extra` is drawn under each plant's name.
pub view Calendar(
  plants: List<PlantCard>,
  scale: Scale,
  visits: [Span] = [],
  extra: view(PlantCard),
) {
  <Timeline class="labeled" scale={scale}>
    <div class="long-list">
      for plant in plants row_height 100 {
        <div class="timeline-row">
          <div class="row-label">
            <PlantLink plant={plant}/>
            <small class="muted">{cards.subtitle(plant)}</small>
            extra(plant)
          </div>
          <SeasonTrack plant={plant} scale={scale} visits={visits}/>
        </div>
      }
    </div>
  </Timeline>
}

pub view PlantLink(plant: PlantCard) {
  <a class="latin" href="/plants/{plant.id}">{plant.details.name}</a>
}
