// Showing the picture of a drawing.
import extra/zoomable { Zoomable }
import widgets/dialog
import ../../src/garden { PlantCard, StageCard }
import ./sketch { Sketch }

// The artist's picture if there is one, and otherwise a sketch.
pub view Artwork(plant: PlantCard, card: StageCard) {
  if card.held?.holding.picture_id is some(version) {
    <img
      src="/pictures/{plant.id}/{card.stage.name}?v={version}"
      alt={credit(plant, card)}
      loading="lazy"
    />
  } else {
    <Sketch stage={card.stage} color={plant.details.color} is_painted={card.status is :drawn}/>
  }
}

fn credit(plant: PlantCard, card: StageCard) -> Text {
  "{plant.details.name} in {card.stage.name}, by {card.held?.artist else ""}"
}

pub view EnlargeableArtwork(plant: PlantCard, card: StageCard) {
  var is_enlarged = false

  if card.held?.holding.picture_id is none {
    <div class="paper"><Artwork plant={plant} card={card}/></div>
    return
  }
  <button class="plain paper" aria-label="Enlarge {card.stage.name}" on.click={@is_enlarged = true}>
    <Artwork plant={plant} card={card}/>
  </button>
  if @is_enlarged {
    <dialog.Dialog class="enlarged" aria-label="Drawing" on.close={@is_enlarged = false}>
      <div class="row">
        <h2>{credit(plant, card)}</h2>
        <button class="end" on.click={@is_enlarged = false}>"Close"</button>
      </div>
      <div class="easel">
        <Zoomable label="The drawing" fills={true}><Artwork plant={plant} card={card}/></Zoomable>
      </div>
    </dialog.Dialog>
  }
}
