// Who will be at the garden, and when. Only staff may see this.
import ../../src/account
import ../../src/garden
import ../../src/visits { Visitor }
import ./cards { PlantStage }
import ./scale
import ./shell { Shell }
import ./timeline { Bar, Timeline, Track }

view IllustratorsScreen() at "/illustrators" in Shell {
  live me = await Server.account.me()
  live visitors = await Server.visits.coming()
  live plants = await Server.garden.plants()
  live stages = cards.all_stages(@plants)
  live year = scale.fitting(@visitors.flat_map(visitor => visitor.visits), @me.this_week)

  <title>"Illustrators"</title>
  <hgroup>
    <h1>"Illustrators"</h1><p>"Everyone who is here or on their way, soonest first."</p>
  </hgroup>
  if @visitors.is_empty() {
    <p class="empty">"No illustrator has a visit coming up."</p>
  } else {
    <Timeline class="labeled" scale={@year}>
      for visitor in @visitors {
        <div class="timeline-row">
          <div class="row-label">
            <strong>{visitor.name}</strong>
            <small class="muted">{claim_counts(visitor, @stages)}</small>
            <a href="/illustrators/{visitor.id}" aria-label="Pace and plan of {visitor.name}">
              "Pace and plan"
            </a>
          </div>
          <Track scale={@year}>
            for visit in visitor.visits key visit.first {
              <Bar class="stay" scale={@year} span={visit}>{visit.dates()}</Bar>
            }
          </Track>
        </div>
      }
    </Timeline>
  }
}

fn claim_counts(visitor: Visitor, stages: [PlantStage]) -> Text {
  theirs =
    stages.filter(it => it.card.held?.holding.artist_id == visitor.id).map(it => it.card.status)
  if theirs.is_empty() { return "No claims yet" }
  (to_draw, at_risk) = (theirs.count(it => it is :claimed), theirs.count(it => it is :at_risk))
  (overbooked, drawn) = (theirs.count(it => it is :overbooked), theirs.count(it => it is :drawn))
  "{to_draw} on course · {overbooked} overbooked · {at_risk} at risk · {drawn} drawn"
}
