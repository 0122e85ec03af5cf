// The buttons that claim stages, and those for a stage that has been claimed.
import calls
import widgets/dialog
import widgets/toasts
import ../../share/room { Room }
import ../../share/season { Stage }
import ../../share/weeks { Span }
import ../../src/account { Me }
import ../../src/claims
import ../../src/garden { Held, PlantCard }
import ./cards
import ./claim_decision { deciding_on_claim }
import ./drawing_buttons { RecordButton, TakeBackButton }
import ./wording

pub view ClaimButton(plant: PlantCard, stages: List<Stage>, room: Room, ...button) {
  live decision = calls.deciding_on(plant.season)
  live label =
    "Claim {if stages.size == Stage.all.size { "all three" } else { wording.stage_names(stages) }}"

  if not cards.has_room(room, plant, stages) {
    <small class="no-room">"No room in your plan"</small>
    return
  }
  <button
    aria-label="{@label} of {plant.details.name}"
    on.click={
      news = "You have the {wording.stage_names(stages)} of {plant.details.name}."
      await Server.claims.make(plant.id, stages, @decision.seen)
      toasts.show(news, kind: :success)
    }
    ...
  >
    {@label}
  </button>
}

pub view HolderButtons(held: Held, expected: Span, me: Me) {
  if held.holding.drawn_in is none {
    if held.allowed.has(:draw) {
      <RecordButton held={held} expected={expected} me={me}/>
    }
    if held.allowed.has(:release) { <ReleaseButton held={held}/> }
  } else if held.allowed.has(:take_back) {
    <TakeBackButton held={held}/>
  }
}

var question: Text? = none
var is_confirmed = false

// A question that a row asks is closed if the row goes, as it does on My claims when its claim
// becomes overbooked. So this asks for it.
task ask_about_release {
  restart on @question

  asked = @question else return
  detail = "Any artist who can see it will then be free to claim it."
  @is_confirmed = await dialog.confirm(asked, detail, accept: "Release claim", is_destructive: true)
  @question = none
}

view ReleaseButton(held: Held) {
  live decision = deciding_on_claim(held.holding)
  live stage = held.holding.stage.name

  action release() {
    skip if running

    @question = "Release {wording.whose(held)} claim on the {@stage}?"
    await until @question is none
    if @is_confirmed { await Server.claims.release(await @decision.seen()) }
  }

  <button aria-label="Release {@stage}" on.click={release()}>"Release"</button>
}
