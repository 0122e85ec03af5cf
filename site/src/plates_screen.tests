import ../../share/description { Details }
import ../../share/season { Season, Stage }
import ../../share/weeks

// Each stage has been drawn by the artist who has that id, if any, and they're all called Ann.
fn plate_by_anns(ids: [Text?]) -> PlantCard {
  span = weeks.single(9)
  stages = Stage.all.map(stage => StageCard {
    stage,
    weeks: span,
    status: if ids[Int(stage)] is none { :open } else { :drawn },
    fit: if ids[Int(stage)] is none { :missed } else { :drawn },
    held: ids[Int(stage)].map(id => drawn_by_ann(stage, id)),
    could_draw: [],
  })

  PlantCard {
    id: "rose",
    details: Details { name: "Rosa canina", location: "Hedge" },
    season: Season { bud: span, flower: span, fruit: span },
    gardener: "Gus",
    stages,
    outlook: if ids.has(none) { :out_of_reach } else { :complete },
    may_look_after: false,
  }
}

fn drawn_by_ann(stage: Stage, artist_id: Str) -> Held {
  holding = Holding {
    plant_id: "rose",
    stage,
    artist_id,
    status: :drawn,
    drawn_in: 9,
    picture_id: none,
  }

  Held {
    holding,
    artist: "Ann",
    is_mine: false,
    allowed: [],
    earliest_drawing: 5,
    planned_in: none,
  }
}

test "a plate credits two artists who have the same name" {
  expect credits(plate_by_anns(["1", "2", none])) == "2 of 3 drawn, by Ann and Ann"
}

test "a plate credits each of its artists once, whoever drew which stage" {
  artists: List<Text?> = [none, "1", "2", "3"]
  ids = [artists[each(0..4)], artists[each(0..4)], artists[each(0..4)]]
  expect credits(plate_by_anns(ids)).split_text("Ann").list().size - 1
    == Set.of(ids.filter(id => id is not none)).size
}
