// A gallery of the plates that have at least one stage drawn.
import ../../src/claims { Holding }  // so that its tests get the page's copy of the type
import ../../src/garden { Held, PlantCard, StageCard }
import ./artwork { Artwork }
import ./shell { Shell }
import ./wording

view PlatesScreen() at "/plates" in Shell {
  live plants = await Server.garden.plants()
  live begun =
    @plants.filter(plant => drawn_count(plant) > 0).sorted_by(plant => -drawn_count(plant))

  <title>"Plates"</title>
  <hgroup>
    <h1>"Plates"</h1>
    <p>"What's been drawn so far. A sketch stands in until an artist adds their picture."</p>
  </hgroup>
  if @begun.is_empty() {
    <p class="empty">"A plate appears here when its first stage is drawn."</p>
  }
  <div class="gallery">
    for plant in @begun { <Plate plant={plant}/> }
  </div>
}

view Plate(plant: PlantCard) {
  <a class="paper framed" href="/plants/{plant.id}">
    <div class="triptych">
      for card in plant.stages { <Artwork plant={plant} card={card}/> }
    </div>
    <h2 class="latin">{plant.details.name}</h2>
    <p>{credits(plant)}</p>
  </a>
}

fn drawn_count(plant: PlantCard) -> Int { plant.stages.count(card => card.status is :drawn) }

fn credits(plant: PlantCard) -> Text {
  var artists = List<Text>(), ids = Set<Text>()
  for card in plant.stages {
    if card.status is :drawn and card.held is some(held) and not ids.has(held.holding.artist_id) {
      ids.add(held.holding.artist_id)
      artists.push(held.artist)
    }
  }

  if plant.outlook is :complete { return "Finished by {wording.listed(artists)}" }
  "{drawn_count(plant)} of 3 drawn, by {wording.listed(artists)}"
}
