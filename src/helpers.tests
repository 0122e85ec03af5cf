// The weeks, plants and calls that the scenes share. A scene starts on Monday, March 1, 2027, which
// is week 0 here.
//
// `Server.FILE.NAME(…)` makes the call that the page would. A client's `send` sends it and returns
// the result, or fails as it would on the page. `post_call` returns the whole reply.
import calls { Edit, ExportCall, Seen }
import codec
import server/scenarios { TestClient }
import ../share/description { Details }
import ../share/matching { Status }
import ../share/plan { Pace }
import ../share/season { Season, Stage }
import ../share/weeks { Span, Week }
import ./cast { gardener, illustrator }
import ./claims { Holding }
import ./drawings
import ./garden
import ./notices
import ./pictures
import ./plans
import ./plants { Offer }
import ./revisions

pub fn week(number: Int) -> Week { Week(2_982 + number) }

expect weeks.dates_of(week(0)) == "1–7 Mar 2027"

pub fn span(first: Int, last: Int) -> Span { Span { first: week(first), last: week(last) } }

pub fn usual_season() -> Season {
  Season { bud: span(0, 1), flower: span(4, 5), fruit: span(20, 23) }
}

// All of its stages can be drawn in week 0.
pub fn quick_season() -> Season { Season { ..usual_season(), fruit: span(4, 7) } }

pub fn offer_of(name: Str, expected: Season? = none) -> Offer {
  Offer { details: Details { name, location: "Hedge" }, season: expected else usual_season() }
}

pub fn set_pace(artist: TestClient, pace: Pace) {
  _ = artist.send(Server.plans.set_pace(Edit.of(artist.send(Server.plans.mine()).pace, pace)))
}

// Offers a plant that has the usual season, and returns its id.
pub fn offer_rose(owner: TestClient) -> Text {
  owner.send(Server.plants.offer(offer_of("Rosa canina")))
}

pub fn claiming(plant_id: Str, stages: [Stage], seen: Season? = none) -> ExportCall<()> {
  Server.claims.make(plant_id, stages, Seen.of(seen else usual_season()))
}

pub fn revising(plant_id: Str, seen: Season, revised: Season) -> ExportCall<Season> {
  Server.revisions.revise(plant_id, Edit.of(seen, revised))
}

pub fn statuses(viewer: TestClient, plant_id: Str) -> List<Status> {
  viewer.send(Server.garden.one(plant_id)).stages.map(stage => stage.status)
}

pub fn holding(viewer: TestClient, plant_id: Str, stage: Stage) -> Seen<Holding> {
  card = viewer.send(Server.garden.one(plant_id))
  Seen.of(card.stages[Int(stage)].held?.holding else panic("it isn't claimed"))
}

pub fn news(reader: TestClient) -> List<Text> {
  reader.send(Server.notices.mine()).map(notice => notice.text)
}

const one_pixel =
  "iVBORw0KGgoAAAANSUhEUgAAAAEAAAABCAYAAAAfFcSJAAAADUlEQVR42mNk+M9QDwADhgGAWjR9awAAAABJRU5ErkJggg=="

pub fn png() -> calls.Upload<8_000_000> {
  bytes = codec.from_base64(one_pixel) else panic("it's base64")
  calls.Upload { client_file_name: "bud.png", client_content_type: "image/png", bytes }
}

pub data Rose { id: Text, gus: TestClient, ann: TestClient }

// Gus's rose has the usual season. Ann is here from week -6 to week 20, and has all of its stages.
pub fn claimed_rose() -> Rose {
  (gus, ann) = (gardener("gus"), illustrator("ann", [span(-6, 20)]))
  id = offer_rose(gus)
  ann.send(claiming(id, Stage.all))
  Rose { id, gus, ann }
}

// The claimed rose, whose bud Ann has drawn in week 0.
pub fn drawn_rose() -> Rose {
  rose = claimed_rose()
  rose.ann.send(Server.drawings.record(rose.id, :bud, week(0)))
  rose
}

pub fn rose_with_picture() -> Rose {
  rose = drawn_rose()
  rose.ann.send(Server.pictures.add(rose.id, :bud, png()))
  rose
}
