// Showing and uploading the picture of a drawing.
import extra/zoomable { Zoomable }
import widgets/dialog
import ../../src/drawings
import ../../src/garden { Held, PlantCard, StageCard }
import ../../src/pictures
import ./claim_decision { deciding_on_claim }
import ./picture_upload { AddPictureButton }
import ./sketch { Sketch }

// The artist's picture if there is one, and otherwise a sketch.
pub view Artwork(plant: PlantCard, card: StageCard) {
  if card.held?.holding.picture_id is some(version) {
    <img
      src="/pictures/{plant.id}/{card.stage.name}?v={version}"
      alt={credit(plant, card)}
      loading="lazy"
    />
  } else {
    <Sketch stage={card.stage} color={plant.details.color} is_painted={card.status is :drawn}/>
  }
}

fn credit(plant: PlantCard, card: StageCard) -> Text {
  "{plant.details.name} in {card.stage.name}, by {card.held?.artist else ""}"
}

pub view EnlargeableArtwork(plant: PlantCard, card: StageCard) {
  var is_enlarged = false

  if card.held?.holding.picture_id is none {
    <div class="paper"><Artwork plant={plant} card={card}/></div>
    return
  }
  <button class="plain paper" aria-label="Enlarge {card.stage.name}" on.click={@is_enlarged = true}>
    <Artwork plant={plant} card={card}/>
  </button>
  if @is_enlarged {
    <dialog.Dialog class="enlarged" aria-label="Drawing" on.close={@is_enlarged = false}>
      <div class="row">
        <h2>{credit(plant, card)}</h2>
        <button class="end" on.click={@is_enlarged = false}>"Close"</button>
      </div>
      <div class="easel">
        <Zoomable label="The drawing" fills={true}><Artwork plant={plant} card={card}/></Zoomable>
      </div>
    </dialog.Dialog>
  }
}

pub view PictureButtons(held: Held) {
  live decision = deciding_on_claim(held.holding, has_button: held.holding.picture_id is not none)
  live is_taking_back = not Server.drawings.take_back.pending.is_empty()

  action remove() {
    skip if running

    if await dialog.confirm(
      "Remove this picture?",
      "The stage stays drawn.",
      accept: "Remove",
      is_destructive: true,
    ) {
      await Server.pictures.remove(await @decision.seen())
    }
  }

  if held.holding.picture_id is not none {
    if held.allowed.has(:remove_picture) {
      <button disabled={@is_taking_back} on.click={remove()}>"Remove picture"</button>
    }
  } else if held.allowed.has(:draw) {
    <AddPictureButton holding={held.holding}/>
  }
}
