// The lemmas that privacy.stet needs about the cards, which are made from everyone's visits.
part of garden

// `in_a` and `in_b` are one person in one week, looking at two states that differ only in a secret.
pub proof fn card_hides_visits(
  a: State,
  b: State,
  in_a: Viewer,
  in_b: Viewer,
  id: Str,
  plant: Plant,
) {
  require are_alike(a, b, in_a, in_b) and is_ready(a, b, in_a, in_b, id, plant)
  claim identical(in_a.plant_card(a, id, plant), in_b.plant_card(b, id, plant))

  stage_hides_visits(a, b, in_a, in_b, id, plant, :bud)
  stage_hides_visits(a, b, in_a, in_b, id, plant, :flower)
  stage_hides_visits(a, b, in_a, in_b, id, plant, :fruit)
  prove in_a.outlook(a, id, plant) == in_b.outlook(b, id, plant)
  (first, second) = (in_a.plant_card(a, id, plant), in_b.plant_card(b, id, plant))
  prove identical(first.stages[Int(Stage.bud)], second.stages[Int(Stage.bud)])
  prove identical(first.stages[Int(Stage.flower)], second.stages[Int(Stage.flower)])
  prove identical(first.stages[Int(Stage.fruit)], second.stages[Int(Stage.fruit)])
  prove identical(first.stages, second.stages)
}

proof fn stage_hides_visits(
  a: State,
  b: State,
  in_a: Viewer,
  in_b: Viewer,
  id: Str,
  plant: Plant,
  stage: Stage,
) {
  require are_alike(a, b, in_a, in_b) and is_ready(a, b, in_a, in_b, id, plant)
  claim identical(in_a.stage_facts(a, id, plant, stage), in_b.stage_facts(b, id, plant, stage))
  claim identical(in_a.stage_card(a, id, plant, stage), in_b.stage_card(b, id, plant, stage))

  (span, week) = (plant.season.weeks(stage), in_a.this_week)
  prove every artist_id: Text {
    brief.sees(a, artist_id, span, week) == brief.sees(b, artist_id, span, week)
  }

  brief.views_are_alike(a, b, in_a.user, id, stage, week)
  prove in_a.others_who_see(a, span) == in_b.others_who_see(b, span)
}

spec fn are_alike(a: State, b: State, in_a: Viewer, in_b: Viewer) -> Bool {
  brief.differ_only_in_secret(a, b, in_a.user, in_a.this_week)
    and identical(in_a.user, in_b.user)
    and in_a.this_week == in_b.this_week
    and in_a.is_true(a)
    and in_b.is_true(b)
}

spec fn is_ready(a: State, b: State, in_a: Viewer, in_b: Viewer, id: Str, plant: Plant) -> Bool {
  a.plants.row(id) == plant and in_a.has_plans_for(a, id) and in_b.has_plans_for(b, id)
}
