// One third of a plant's plate: a stage, who has it, and what can be done about it.
import ../../share/room { Room }
import ../../share/weeks
import ../../src/account { Me }
import ../../src/garden { PlantCard, StageCard }
import ./artwork { EnlargeableArtwork }
import ./claim_buttons { ClaimButton, HolderButtons, PictureButtons }
import ./stage_bars { StatusBadge }
import ./wording

pub view StagePanel(plant: PlantCard, card: StageCard, me: Me, room: Room) {
  <div class="panel" role="group" aria-label={card.stage.label}>
    <EnlargeableArtwork plant={plant} card={card}/>
    <div class="panel-text">
      <div class="row"><h2>{card.stage.label}</h2><StatusBadge status={card.status}/></div>
      <p class="muted">"Expected {card.weeks.dates()}"</p>
      if card.held?.planned_in is some(week) {
        <p class="planned">"Planned for {weeks.dates_of(week)}"</p>
      }
      <p class="standing">{wording.standing(card, me.visits, me.this_week)}</p>
      <div class="row buttons">
        if card.held is some(held) {
          if card.status is :drawn { <PictureButtons held={held}/> }
          <HolderButtons held={held} expected={card.weeks} me={me}/>
        } else if card.fit is :within_reach {
          <ClaimButton plant={plant} stages={[card.stage]} room={room}/>
        }
      </div>
    </div>
  </div>
}
