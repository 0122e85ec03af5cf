// What the claims in revisions.stet mean, and their lemmas.
part of revisions

spec fn has_holder(db: State, id: Text, stage: Stage, this_week: Week, found: [Holder]) -> Bool {
  held = brief.claim_on(db, id, stage) else return preview.holder(found, stage) is none
  preview.holder(found, stage) is some(shown)
    and shown.is_drawn == held.is_drawn()
    and identical(shown.workload, brief.workload(db, held.artist_id, this_week))
}

// The page works out the status that a card would have.
pub proof fn status_is_true(
  db: State,
  id: Text,
  dates: Season,
  stage: Stage,
  week: Week,
  found: [Holder],
) {
  require has_holder(db, id, stage, week, found)

  spec claimed = brief.claim_on(db, id, stage)
  spec by_dates = brief.status(db, claimed, dates.weeks(stage), week)
  spec is_overbooked = by_dates == :claimed
    and claimed is some(held)
    and not brief.workload(db, held.artist_id, week)
      .revised(id, dates)
      .plan()
      .has_week_for(id, stage)
  claim preview.status(found, id, dates, stage, week)
    == if is_overbooked { :overbooked } else { by_dates }
}

// The workload that the page previews with is the one that the server has once the dates are saved.
pub proof fn workload_is_true(
  before: State,
  after: State,
  id: Text,
  dates: Season,
  artist_id: Text,
  week: Week,
) {
  require identical(after, State {
    ..before,
    plants: after.plants,
    journal: after.journal,
    notices: after.notices,
  })

  require after.plants.differs_only_at(before.plants, id)
  require before.plants.row(id) is some(was)
    and after.plants.row(id) == state.Plant { ..was, season: dates }
  claim identical(
    brief.workload(after, artist_id, week),
    brief.workload(before, artist_id, week).revised(id, dates),
  )

  tasks_are_revised(before, after, id, dates, brief.claims_of(before, artist_id))
}

proof fn tasks_are_revised(
  before: State,
  after: State,
  id: Text,
  dates: Season,
  rows: [((Text, Text), state.Claim)],
) {
  require after.plants.differs_only_at(before.plants, id)
  require before.plants.row(id) is some(was)
    and after.plants.row(id) == state.Plant { ..was, season: dates }
  claim identical(
    rows.filter_map(((key, held)) => brief.task(after, key, held)),
    rows
      .filter_map(((key, held)) => brief.task(before, key, held))
      .map(task => task.revised(id, dates)),
  )

  if rows.last() is some((key, held)) {
    tasks_are_revised(before, after, id, dates, rows[..rows.size - 1])
    prove identical(
      brief.task(after, key, held),
      brief.task(before, key, held).map(task => task.revised(id, dates)),
    )
  }
}

spec fn Revision.announces_move(self, before: State, after: State, stage: Stage) -> Bool {
  held = brief.claim_on(before, @plant_id, stage) else return true
  (was, now) = (@was.weeks(stage), @now.weeks(stage))
  is_endangered = brief.sees(before, held.artist_id, was, @this_week)
    and not brief.sees(after, held.artist_id, now, @this_week)
  held.is_drawn()
    or was == now
    or is_sent(before, after, held.artist_id, @plant_id, stage, is_endangered)
}

spec fn Revision.announces_lost_weeks(self, before: State, after: State, stage: Stage) -> Bool {
  held = brief.claim_on(before, @plant_id, stage) else return true
  later = brief.workload(after, held.artist_id, @this_week).plan()
  every slot in brief.workload(before, held.artist_id, @this_week).plan().slots {
    slot.week is none
      or later.has_week_for(slot.task.plant_id, slot.task.stage)
      or is_sent(before, after, held.artist_id, slot.task.plant_id, slot.task.stage, true)
  }
}

spec fn Revision.covers_move(
  self,
  before: State,
  after: State,
  stage: Stage,
  all_news: [News],
) -> Bool {
  held = brief.claim_on(before, @plant_id, stage) else return true
  (was, now) = (@was.weeks(stage), @now.weeks(stage))
  is_endangered = brief.sees(before, held.artist_id, was, @this_week)
    and not brief.sees(after, held.artist_id, now, @this_week)
  held.is_drawn() or was == now or tells(all_news, held.artist_id, @plant_id, stage, is_endangered)
}

spec fn Revision.covers_lost_weeks(
  self,
  before: State,
  after: State,
  stage: Stage,
  all_news: [News],
) -> Bool {
  held = brief.claim_on(before, @plant_id, stage) else return true
  later = brief.workload(after, held.artist_id, @this_week).plan()
  every slot in brief.workload(before, held.artist_id, @this_week).plan().slots {
    slot.week is none
      or later.has_week_for(slot.task.plant_id, slot.task.stage)
      or tells(all_news, held.artist_id, slot.task.plant_id, slot.task.stage, true)
  }
}

spec fn only_adds(before: State, after: State) -> Bool {
  after.notices.has_same_origin(before.notices) and every key: (Text, Text) {
    identical(after.notices.row(key), before.notices.row(key))
      or (before.notices.row(key) is none and after.notices.row(key)?.owner == key.0)
  }
}

spec fn is_sent(
  before: State,
  after: State,
  artist_id: Text,
  plant_id: Text,
  stage: Stage,
  urgently: Bool,
) -> Bool {
  any id: Text {
    before.notices.row((artist_id, id)) is none
      and rules.is_unread_about_claim(
        after.notices.row((artist_id, id)),
        artist_id,
        claim_key(plant_id, stage),
        urgently,
      )
  }
}

spec fn tells_as_much(more: [News], fewer: [News]) -> Bool {
  every artist_id: Text, plant_id: Text, stage: Stage, urgently: Bool {
    if tells(fewer, artist_id, plant_id, stage, urgently) {
      tells(more, artist_id, plant_id, stage, urgently)
    }
  }
}
