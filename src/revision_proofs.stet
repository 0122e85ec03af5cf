// What the claims in revisions.stet mean, and their lemmas.
part of revisions

spec fn has_holder(db: State, id: Text, stage: Stage, this_week: Week, found: [Holder]) -> Bool {
  held = brief.claim_on(db, id, stage) else return preview.holder(found, stage) is none
  preview.holder(found, stage) is some(shown)
    and shown.is_drawn == held.is_drawn()
    and identical(shown.workload, brief.workload(db, held.artist_id, this_week))
}

// The page works out the status that a card would have.
pub proof fn status_is_true(
  db: State,
  id: Text,
  dates: Season,
  stage: Stage,
  week: Week,
  found: [Holder],
) {
  require has_holder(db, id, stage, week, found)

  spec claimed = brief.claim_on(db, id, stage)
  spec by_dates = brief.status(db, claimed, dates.weeks(stage), week)
  spec is_overbooked = by_dates == :claimed
    and claimed is some(held)
    and not brief.workload(db, held.artist_id, week)
      .revised(id, dates)
      .plan()
      .has_week_for(id, stage)
  claim preview.status(found, id, dates, stage, week)
    == if is_overbooked { :overbooked } else { by_dates }
}

// The workload that the page previews with is the one that the server has once the dates are saved.
pub proof fn workload_is_true(
  before: State,
  after: State,
  id: Text,
  dates: Season,
  artist_id: Text,
  week: Week,
) {
  require identical(after, State {
    ..before,
    plants: after.plants,
    journal: after.journal,
    notices: after.notices,
  })

  require after.plants.differs_only_at(before.plants, id)
  require before.plants.row(id) is some(was)
    and after.plants.row(id) == state.Plant { ..was, season: dates }
  claim identical(
    brief.workload(after, artist_id, week),
    brief.workload(before, artist_id, week).revised(id, dates),
  )

  tasks_are_revised(before, after, id, dates, brief.claims_of(before, artist_id))
}

proof fn tasks_are_revised(
  before: State,
  after: State,
  id: Text,
  dates: Season,
  rows: [((Text, Text), state.Claim)],
) {
  require after.plants.differs_only_at(before.plants, id)
  require before.plants.row(id) is some(was)
    and after.plants.row(id) == state.Plant { ..was, season: dates }
  claim identical(
    rows.filter_map(((key, held)) => brief.task(after, key, held)),
    rows
      .filter_map(((key, held)) => brief.task(before, key, held))
      .map(task => task.revised(id, dates)),
  )

  if rows.last() is some((key, held)) {
    tasks_are_revised(before, after, id, dates, rows[..rows.size - 1])
    prove identical(
      brief.task(after, key, held),
      brief.task(before, key, held).map(task => task.revised(id, dates)),
    )
  }
}
