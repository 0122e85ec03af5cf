// A small garden in early spring, for the tests that read whole screens.
import server/scenarios { TestClient }
import ../share/description { Details }
import ../share/season { Season }
import ../share/weeks { Span }
import ./cast { gardener, illustrator }
import ./drawings
import ./helpers { claiming, span, week }
import ./plants { Offer }

pub data Garden { gus: TestClient, ann: TestClient, bo: TestClient, magnolia: Text }

fn weeks_of(bud: Span, flower: Span, fruit: Span) -> Season { Season { bud, flower, fruit } }

pub fn magnolia_season() -> Season { weeks_of(span(0, 1), span(2, 5), span(25, 30)) }

// Ann has all of the magnolia, and has drawn its bud. Bo has the dove tree's flower.
pub fn plant_garden() -> Garden {
  gus = gardener("gus")
  ann = illustrator("ann", [span(0, 5), span(24, 27)])
  bo = illustrator("bo", [span(4, 12)])
  _ = illustrator("cy", [span(30, 36)])

  dove_season = weeks_of(span(3, 6), span(9, 12), span(27, 35))
  magnolia = offer(gus, "Magnolia stellata", "Star magnolia", magnolia_season())
  dove_tree = offer(gus, "Davidia involucrata", "Dove tree", dove_season)
  _ = offer(gus, "Prunus spinosa", "Blackthorn", weeks_of(span(1, 2), span(3, 6), span(26, 34)))
  _ = offer(gus, "Paeonia mascula", "Wild peony", weeks_of(span(4, 7), span(13, 15), span(24, 28)))
  _ = offer(gus, "Rosa canina", "Dog rose", weeks_of(span(10, 12), span(13, 17), span(29, 37)))
  _ = offer(gus, "Akebia quinata", "Chocolate vine", weeks_of(span(1, 3), span(5, 8), span(28, 32)))

  ann.send(claiming(magnolia, [:bud, :flower, :fruit], magnolia_season()))
  ann.send(Server.drawings.record(magnolia, :bud, week(0)))
  bo.send(claiming(dove_tree, [:flower], dove_season))
  Garden { gus, ann, bo, magnolia }
}

fn offer(owner: TestClient, name: Str, common_name: Str, expected: Season) -> Text {
  details = Details { name, common_name, location: "Woodland Walk" }
  owner.send(Server.plants.offer(Offer { details, season: expected }))
}
