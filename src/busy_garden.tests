// A garden with more to draw than Ann has room for, for the tests of plans.
import calls { ExportCall }
import server/scenarios { TestClient }
import ../share/description { Details }
import ../share/season { Season, Stage }
import ./cast { gardener, illustrator, invited }
import ./helpers { claiming, offer_of, set_pace, span, week }
import ./plans
import ./plants { Offer }
import ./visits

pub data Busy {
  gus: TestClient,
  ann: TestClient,
  bo: TestClient,
  ann_id: Text,
  rose: Text,
  iris: Text,
}

pub fn rose_season() -> Season {
  Season { bud: span(0, 2), flower: span(1, 2), fruit: span(20, 23) }
}

pub fn iris_season() -> Season {
  Season { bud: span(0, 0), flower: span(2, 3), fruit: span(20, 23) }
}

// Ann is here in weeks 0 to 2, at a pace of 1, and has the rose's bud and flower. Bo is here in
// weeks 0 to 3. The rose was offered first, though the iris comes first by name.
pub fn busy_garden() -> Busy {
  (gus, (ann, ann_id), bo) = (gardener("gus"), invited("ann"), illustrator("bo", [span(0, 3)]))
  rose = gus.send(Server.plants.offer(offer_of("Rosa", rose_season())))
  by_the_pond = Details { name: "Iris", location: "Pond" }
  iris = gus.send(Server.plants.offer(Offer { details: by_the_pond, season: iris_season() }))
  ann.send(Server.visits.add(span(0, 2)))
  set_pace(ann, 1)
  ann.send(claiming(rose, [:bud, :flower], rose_season()))
  Busy { gus, ann, bo, ann_id, rose, iris }
}

pub fn Busy.claiming_iris(self, stages: [Stage]) -> ExportCall<()> {
  claiming(@iris, stages, iris_season())
}

// Gives each stage that has a week, as in "0 Rosa bud", earliest first.
pub fn planned(artist: TestClient) -> List<Text> {
  slots = artist.send(Server.plans.mine()).plan().slots.sorted_by(slot => slot.week else 0)
  slots.filter_map(
    it => it.week.map(given => "{given - week(0)} {it.task.name} {it.task.stage.name}")
  )
}
