// The rules about paces, plans and the weeks that a journal records.
part of rules

pub fn check_plans(before: State, after: State, edit tx: Tx) {
  kept_paces = tx.keeps_rule("only an artist sets their pace", paces_are_own(before, after, tx))
  proved require kept_paces

  kept_room =
    tx.keeps_rule("no new claim overbooks its artist", claims_have_room(before, after, tx))
  proved require kept_room

  kept_first_plans = tx.keeps_rule(
    "a claim's entry has the weeks that its artist's plan gave",
    entries_have_planned_weeks(before, after, tx),
  )
  proved require kept_first_plans

  kept_entry_weeks = tx.keeps_rule(
    "an entry's weeks come and go with it, and never change",
    entries_keep_weeks(before, after),
  )
  proved require kept_entry_weeks
}

pub fn paces_are_own(before: State, after: State, tx: Tx) -> Bool {
  after.paces.all_changes(before.paces, (artist_id, _, now) => {
    artist_id == tx.user_id and now?.owner == artist_id
  })
}

// `claims_are_within_reach` says that a new claim is the caller's own.
pub fn claims_have_room(before: State, after: State, tx: Tx) -> Bool {
  after.claims.all_changes(before.claims, (key, was, _) => {
    if was is not none { return true }
    (earlier, later) = (plan_in(before, tx.user_id, tx), plan_in(after, tx.user_id, tx))
    Stage.all.any(stage => stage.name == key.1 and later.has_week_for(key.0, stage))
      and earlier.slots.all(it => {
        it.week is none or later.has_week_for(it.task.plant_id, it.task.stage)
      })
  })
}

// `journals_only_grow` says that an entry which has changed is new, and is the caller's own.
pub fn entries_have_planned_weeks(before: State, after: State, tx: Tx) -> Bool {
  after.journal.all_changes(before.journal, (key, _, now) => {
    some(:claimed(stages)) = now?.event else return true
    stored = after.first_plans.get(key) else return false
    saved = stored.read(private_rows.read_as(tx.user_id)) else return false
    later = plan_in(after, tx.user_id, tx)
    saved.stages.map(it => it.stage) == stages
      and saved.stages.all(it => later.week_for(key.0, it.stage) == it.week)
  })
}

pub fn entries_keep_weeks(before: State, after: State) -> Bool {
  are_fixed = after.first_plans.all_changes(before.first_plans, (key, _, now) => {
    if now is none { return not after.plants.has(key.0) }
    not before.journal.has(key) and after.journal.get(key)?.event is some(:claimed(_))
  })

  are_fixed and after.journal.all_changes(before.journal, (key, _, now) => {
    now is not none or not after.first_plans.has(key)
  })
}
