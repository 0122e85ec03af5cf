// The stages that a plate shows, and the weeks in which a plant is expected to be in each.
import ./weeks { Span, Week }

pub table Stage | label: Str {
  bud           | "Bud"
  flower        | "Flower"
  fruit         | "Fruit"
}

pub data Season { bud: Span, flower: Span, fruit: Span }

pub fn Season.weeks(self, stage: Stage) -> Span {
  // The rules and the code both call this, so only this claim would notice a mix-up in it.
  claim result == [@bud, @flower, @fruit][Int(stage)]

  match stage {
    :bud => @bud
    :flower => @flower
    :fruit => @fruit
  }
}

pub fn Season.spans(self) -> List<Span> { [@bud, @flower, @fruit] }

// Moves these stages later by a number of weeks, or earlier if it's negative.
pub fn Season.shifted(self, stages: [Stage], by: Int) -> Season {
  Season {
    bud: @bud.shifted(if stages.has(:bud) { by } else { 0 }),
    flower: @flower.shifted(if stages.has(:flower) { by } else { 0 }),
    fruit: @fruit.shifted(if stages.has(:fruit) { by } else { 0 }),
  }
}

const most_weeks_early = 4

// The earliest week in which a stage can have been drawn from life. Revised dates can bring that
// forward, but never put it later than it was when the stage was claimed.
pub fn earliest_drawing(expected: Span, first_when_claimed: Week?) -> Week {
  first = min(expected.first, first_when_claimed else expected.first)
  if first < most_weeks_early { 0 } else { first - most_weeks_early }
}
