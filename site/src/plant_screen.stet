// One plant.
import calls
import icons { Icon }
import router
import widgets/dialog
import widgets/menus
import ../../share/room { Room }
import ../../share/weeks { Week }
import ../../src/account
import ../../src/garden { Care, PlantCard }
import ../../src/journal
import ../../src/plans
import ../../src/plants
import ./cards
import ./claim_buttons { ClaimButton }
import ./handover_dialog { HandoverDialog }
import ./journal_section { Journal }
import ./plant_forms { DetailsDialog }
import ./shell { Shell }
import ./stage_bars { Legend, SeasonTrack }
import ./stage_panel { StagePanel }
import ./timeline { Timeline }
import ./wording

view PlantScreen(id: Text, edit cursor: Text = "") at "/plants/{id}" in Shell {
  live me = await Server.account.me()
  live plant = await Server.garden.one(id)
  live care = await Server.garden.care(id)
  live journal_page = await Server.journal.entries(id, @cursor)
  live workload = await Server.plans.mine()
  live room = Room(@workload)
  live year = cards.scale_for([@plant], @me)

  <title>{@plant.details.name}</title>
  <header>
    <hgroup>
      <h1 class="latin">{@plant.details.name}</h1>
      <p>"{cards.subtitle(@plant)} · {byline(@plant, @care)}"</p>
    </hgroup>
    if @me.role is not :illustrator {
      <a class="button primary" href="/plants/{id}/dates">"Revise dates"</a>
    }
    if @plant.may_look_after { <PlantMenu plant={@plant} care={@care}/> }
  </header>
  if @care.needs_gardener {
    <div class="alert warning">
      "This plant needs a gardener. For now, the coordinators get its news."
    </div>
  }
  if @me.role is :illustrator {
    <Verdict plant={@plant} this_week={@me.this_week} room={@room}/>
  }
  <div class="plate">
    for card in @plant.stages {
      <StagePanel plant={@plant} card={card} me={@me} room={@room}/>
    }
  </div>
  <div class="stack">
    <Timeline scale={@year}>
      <SeasonTrack plant={@plant} scale={@year} visits={@me.visits}/>
    </Timeline>
    <Legend has_visits={not @me.visits.is_empty()}/>
  </div>
  <div class="columns">
    <Journal plant_id={id} page={@journal_page} cursor={edit @cursor}/>
    if not @plant.details.advice.is_blank() {
      <section><h2>"From the gardener"</h2><p class="prose">{@plant.details.advice}</p></section>
    }
  </div>
}

fn byline(plant: PlantCard, care: Care) -> Text {
  offered = "Offered by {care.offered_by else plant.gardener}"
  if care.offered_by is none or care.needs_gardener { return offered }
  "{offered} · Looked after by {plant.gardener}"
}

view Verdict(plant: PlantCard, this_week: Week, room: Room) {
  live free = cards.claimable(plant)

  <div class="verdict row outlook-{plant.outlook.name}">
    <p>{wording.verdict(plant, this_week)}</p>
    if @free.size > 1 {
      <ClaimButton class="primary end" plant={plant} stages={@free} room={room}/>
    }
  </div>
}

view PlantMenu(plant: PlantCard, care: Care) {
  live decision = calls.deciding_on(plant.details)
  var is_editing = false
  var is_handing_on = false

  action withdraw() {
    skip if running

    (question, detail) =
      ("Withdraw {plant.details.name}?", "Its dates and its journal will be deleted.")
    if await dialog.confirm(question, detail, accept: "Withdraw plant", is_destructive: true) {
      await Server.plants.withdraw(plant.id, @decision.seen)
      router.replace("/plants")
    }
  }

  <menus.Menu class="icon" aria-label="More">
    view label() { <Icon name={icons.ellipsis}/> }
    <menus.MenuItem on.click={@is_editing = true}>"Edit details"</menus.MenuItem>
    if care.may_hand_over {
      <menus.MenuItem on.click={@is_handing_on = true}>"Hand to another gardener"</menus.MenuItem>
    }
    <menus.MenuItem on.click={withdraw()}>"Withdraw"</menus.MenuItem>
  </menus.Menu>
  if @is_editing {
    <DetailsDialog card={plant} on.close={@is_editing = false}/>
  }
  if @is_handing_on {
    <HandoverDialog plant={plant} care={care} on.close={@is_handing_on = false}/>
  }
}
