// Stages of various plants, each with how it stands and its buttons.
import ../../share/matching { Status }
import ../../src/account { Me }
import ./cards { PlantStage }
import ./claim_buttons { HolderButtons }
import ./sketch { Sketch }
import ./stage_bars { StatusBadge }
import ./wording

// Lists those of `stages` that have this status, if there are any. `children` is their heading.
pub view StageGroup(status: Status, stages: List<PlantStage>, me: Me, children: view()) {
  live members = stages.filter(it => it.card.status == status)

  if not @members.is_empty() {
    <section class="group-{status.name}">
      children()
      <ul class="list stage-list">
        for item in @members key "{item.plant_id} {item.card.stage.name}" row_height 100 {
          <StageRow item={item} me={me}/>
        }
      </ul>
    </section>
  }
}

view StageRow(item: PlantStage, me: Me) {
  card = item.card

  <li tabindex="-1">
    <span class="paper thumbnail">
      <Sketch stage={card.stage} color={item.details.color} is_painted={card.status is :drawn}/>
    </span>
    <div class="stage-text">
      <div class="row">
        <a class="latin" href="/plants/{item.plant_id}">{item.details.name}</a>
        if card.status is :overbooked | :at_risk | :passed { <StatusBadge status={card.status}/> }
      </div>
      <p>
        <strong>{card.stage.label}</strong>
        " · "
        <span class="standing">{wording.standing(card, me.visits, me.this_week)}</span>
      </p>
      <small>"Expected {card.weeks.dates()} · {item.details.location}"</small>
    </div>
    if card.held is some(held) {
      <HolderButtons held={held} expected={card.weeks} me={me}/>
    }
  </li>
}
