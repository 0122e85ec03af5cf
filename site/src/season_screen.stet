// Season, the staff's first screen: what needs attention, and then the whole season.
import ../../share/matching { Status }
import ../../share/weeks
import ../../src/account { Me }
import ../../src/garden { PlantCard, StageCard }
import ./calendar { Calendar }
import ./cards
import ./stage_bars { Legend }
import ./stage_group { StageGroup }
import ./wording

pub view SeasonScreen(me: Me, plants: List<PlantCard>) {
  var is_only_mine = false
  live shown = plants.filter(plant => plant.may_look_after or not @is_only_mine)

  <title>"The season"</title>
  <header>
    <hgroup>
      <h1>"The season"</h1><p>"It's the week of {weeks.dates_of(me.this_week)}."</p>
    </hgroup>
    if me.role is :gardener {
      <label>
        <input type="checkbox" role="switch" checked={edit @is_only_mine}/>"Only my plants"
      </label>
    }
    <a class="button primary" href="/offer">"Offer a plant"</a>
  </header>
  if @shown.is_empty() {
    <p class="empty">
      "Offer a plant, and visiting illustrators will see whether they could draw it."
    </p>
  } else {
    <Figures plants={@shown}/>
    <NeedsAttention plants={@shown} me={me}/>
    <SeasonCalendar plants={@shown.filter(plant => plant.outlook is not :complete)} me={me}/>
  }
}

view Figures(plants: List<PlantCard>) {
  <dl class="stats">
    <div><dt>"Open stages"</dt><dd>{count_stages(plants, :open)}</dd></div>
    <div><dt>"Claims on course"</dt><dd>{count_stages(plants, :claimed)}</dd></div>
    <div><dt>"Claims overbooked"</dt><dd>{count_stages(plants, :overbooked)}</dd></div>
    <div><dt>"Claims at risk"</dt><dd>{count_stages(plants, :at_risk)}</dd></div>
    <div><dt>"Stages drawn"</dt><dd>{count_stages(plants, :drawn)}</dd></div>
    <div>
      <dt>"Plates finished"</dt>
      <dd>"{plants.count(plant => plant.outlook is :complete)} of {plants.size}"</dd>
    </div>
  </dl>
}

fn count_stages(plants: [PlantCard], status: Status) -> Int {
  plants.sum(plant => plant.stages.count(card => card.status == status))
}

view NeedsAttention(plants: List<PlantCard>, me: Me) {
  live stages = cards.all_stages(plants)

  <StageGroup status={:at_risk} stages={@stages} me={me}>
    <hgroup>
      <h2>"Claims at risk"</h2><p>"Each stays its artist's until someone releases it."</p>
    </hgroup>
  </StageGroup>
  <StageGroup status={:overbooked} stages={@stages} me={me}>
    <hgroup>
      <h2>"Claims overbooked"</h2><p>"Their artists have more to draw than their pace allows."</p>
    </hgroup>
  </StageGroup>
  <StageGroup status={:passed} stages={@stages} me={me}>
    <h2>"Waiting for new dates"</h2>
  </StageGroup>
}

view SeasonCalendar(plants: List<PlantCard>, me: Me) {
  if plants.is_empty() { return }
  <section>
    <header><h2>"Plates under way"</h2><Legend has_visits={false}/></header>
    <Calendar plants={plants} scale={cards.scale_for(plants, me)}>
      view extra(plant) {
        unseen = plant.stages.filter(is_unseen).map(card => card.stage)
        if not unseen.is_empty() {
          <small class="gap">"Nobody is visiting for the {wording.stage_names(unseen)}."</small>
        }
      }
    </Calendar>
  </section>
}

fn is_unseen(card: StageCard) -> Bool { card.status is :open and card.could_draw.is_empty() }
