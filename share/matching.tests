fn span(first: Week, last: Week) -> Span { Span { first, last } }

// A plant in bud for weeks 10 and 11, in flower for 14 and 15, and in fruit from 30 to 33.
fn plant_with_fruit(status: Status, is_mine: Bool = false) -> List<StageFacts> {
  [
    StageFacts { weeks: span(10, 11), status: :open, is_mine: false },
    StageFacts { weeks: span(14, 15), status: :open, is_mine: false },
    StageFacts { weeks: span(30, 33), status, is_mine },
  ]
}

const spring = span(11, 14)
const autumn = span(33, 40)

test "a plant can be finished over several visits, in whatever order they're given" {
  expect outlook(plant_with_fruit(:open), [autumn, spring], 0) == :alone
  expect outlook(plant_with_fruit(:claimed, is_mine: true), [spring, autumn], 0) == :alone
}

test "a stage that falls between two visits needs a second artist" {
  expect outlook(plant_with_fruit(:open), [span(11, 29), span(34, 40)], 0) == :needs_second
}

test "a drawn stage needn't overlap a visit" {
  expect outlook(plant_with_fruit(:drawn), [spring], 0) == :alone
}

test "another artist's stage is covered only while they can see it" {
  expect outlook(plant_with_fruit(:claimed), [spring, autumn], 0) == :with_others
  expect outlook(plant_with_fruit(:at_risk), [spring, autumn], 0) == :needs_second
}

test "an overlap stops counting once it's in the past" {
  expect outlook(plant_with_fruit(:open), [spring, autumn], 11) == :alone
  expect outlook(plant_with_fruit(:open), [spring, autumn], 12) == :needs_second
  expect outlook(plant_with_fruit(:open), [spring, autumn], 34) == :out_of_reach
}

test "an artist with no visits can reach nothing" {
  expect outlook(plant_with_fruit(:open), [], 0) == :out_of_reach
}

test "a near miss is counted from the nearest visit that isn't over" {
  expect weeks_short(span(16, 29), [spring, autumn], 0) == 2
  expect weeks_short(span(16, 29), [spring, autumn], 15) == 4
  expect weeks_short(span(16, 29), [spring, autumn], 30) is none
}

type SmallWeek = Int where 0 <= it <= 12

fn between(ends: (SmallWeek, SmallWeek)) -> Span { span(min(ends.0, ends.1), max(ends.0, ends.1)) }

test "an artist's chances are the weeks that a calendar would show" (
  stage_ends: (SmallWeek, SmallWeek),
  visit_ends: List<(SmallWeek, SmallWeek)>,
  this_week: SmallWeek,
) {
  (stage, visits) = (between(stage_ends), visit_ends.map(between))
  found = chances(stage, visits, this_week)
  for week in 0..=12 {
    is_chance = week >= this_week and stage.has(week) and visits.any(visit => visit.has(week))
    expect found.any(it => it.has(week)) == is_chance
  }
}
