// The buttons that claim stages, and those for a stage that has been claimed.
import calls
import widgets/toasts
import ../../share/room { Room }
import ../../share/season { Stage }
import ../../share/weeks { Span }
import ../../src/account { Me }
import ../../src/claims
import ../../src/garden { Held, PlantCard }
import ./cards
import ./claim_decisions { ReleaseButton, RemovePictureButton, TakeBackButton }
import ./picture_upload { AddPictureButton }
import ./record_button { RecordButton }
import ./wording

pub view ClaimButton(plant: PlantCard, stages: List<Stage>, room: Room, ...button) {
  live decision = calls.deciding_on(plant.season)
  live label =
    "Claim {if stages.size == Stage.all.size { "all three" } else { wording.stage_names(stages) }}"

  if not cards.has_room(room, plant, stages) {
    <small class="no-room">"No room in your plan"</small>
    return
  }
  <button
    aria-label="{@label} of {plant.details.name}"
    on.click={
      news = "You have the {wording.stage_names(stages)} of {plant.details.name}."
      await Server.claims.make(plant.id, stages, @decision.seen)
      toasts.show(news, kind: :success)
    }
    ...
  >
    {@label}
  </button>
}

pub view HolderButtons(held: Held, expected: Span, me: Me) {
  if held.holding.drawn_in is none {
    if held.allowed.has(:draw) {
      <RecordButton held={held} expected={expected} me={me}/>
    }
    if held.allowed.has(:release) { <ReleaseButton held={held}/> }
  } else if held.allowed.has(:take_back) {
    <TakeBackButton held={held}/>
  }
}

pub view PictureButtons(held: Held) {
  <RemovePictureButton held={held}/>
  if held.holding.picture_id is none and held.allowed.has(:draw) {
    <AddPictureButton holding={held.holding}/>
  }
}
