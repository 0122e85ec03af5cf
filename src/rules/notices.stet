// The rules about who has to be told of a change.
part of rules

pub fn check_notices(before: State, after: State, edit tx: Tx) {
  kept_release_news = tx.keeps_rule(
    "an artist is told when someone else releases their claim",
    releases_are_announced(before, after, tx),
  )
  proved require kept_release_news

  kept_take_back_news = tx.keeps_rule(
    "an artist is told when someone else takes back their drawing",
    take_backs_are_announced(before, after, tx),
  )
  proved require kept_take_back_news

  kept_picture_news = tx.keeps_rule(
    "an artist is told when someone else removes their picture, and that's on the record",
    removals_are_announced(before, after, tx),
  )
  proved require kept_picture_news

  kept_revision_news = tx.keeps_rule(
    "an artist is told when their undrawn stage moves",
    revisions_are_announced(before, after, tx),
  )
  proved require kept_revision_news

  kept_plan_news = tx.keeps_rule(
    "an artist is told when revised dates take away a claim's week",
    lost_weeks_are_announced(before, after, tx),
  )
  proved require kept_plan_news

  kept_gardeners_news = tx.keeps_rule(
    "a note or a stage that's given up reaches the gardener, or else the coordinators",
    gardeners_are_told(before, after, tx),
  )
  proved require kept_gardeners_news

  kept_notices =
    tx.keeps_rule("only its reader can change a notice", notices_are_own(before, after, tx))
  proved require kept_notices
}

pub fn releases_are_announced(before: State, after: State, tx: Tx) -> Bool {
  after.claims.all_changes(before.claims, (key, was, now) => {
    held = was else return true
    now is not none
      or held.artist_id == tx.user_id
      or gets_notice_of_claim(before, after, held.artist_id, key, urgently: true)
  })
}

pub fn take_backs_are_announced(before: State, after: State, tx: Tx) -> Bool {
  after.claims.all_changes(before.claims, (key, was, now) => {
    held = was else return true
    is_taken_back = held.is_drawn() and now?.drawn_in is none
    not is_taken_back
      or held.artist_id == tx.user_id
      or gets_notice_of_claim(before, after, held.artist_id, key, urgently: true)
  })
}

// As in `pictures_are_own`, a claim that has a picture can't itself be removed.
pub fn removals_are_announced(before: State, after: State, tx: Tx) -> Bool {
  after.claims.all_changes(before.claims, (key, was, now) => {
    held = now else return true
    was?.picture is none
      or held.picture is not none
      or held.artist_id == tx.user_id
      or (gets_notice_of_claim(before, after, held.artist_id, key, urgently: true)
        and records_removal(before, after, key))
  })
}

// Whether the change added an entry which says that this claim's picture was removed.
fn records_removal(before: State, after: State, about: (Text, Text)) -> Bool {
  any_change(before.journal, after.journal, (key, _, now) => {
    key.0 == about.0 and now?.event is some(:removed_picture(stage, _)) and stage.name == about.1
  })
}

pub fn revisions_are_announced(before: State, after: State, tx: Tx) -> Bool {
  Stage.all.all(stage => moves_are_announced(before, after, tx, stage))
}

fn moves_are_announced(before: State, after: State, tx: Tx, stage: Stage) -> Bool {
  after.plants.all_changes(before.plants, (id, old_plant, new_plant) => {
    was = old_plant?.season.weeks(stage) else return true
    now = new_plant?.season.weeks(stage) else return true
    held = before.claims.get(claim_key(id, stage)) else return true
    if was == now or held.is_drawn() { return true }
    is_newly_at_risk = access.can_see(before, held.artist_id, was, weeks.at(tx.now))
      and not access.can_see(after, held.artist_id, now, weeks.at(tx.now))
    gets_notice_of_claim(
      before,
      after,
      held.artist_id,
      claim_key(id, stage),
      urgently: is_newly_at_risk,
    )
  })
}

// A plant's dates bear only on the plans of the artists who have one of its stages. The stages
// are spelled out because the prover finds no proof for `revise` if this uses `Stage.all.all`.
pub fn lost_weeks_are_announced(before: State, after: State, tx: Tx) -> Bool {
  after.plants.all_changes(before.plants, (id, old_plant, new_plant) => {
    was = old_plant?.season else return true
    now = new_plant?.season else return true
    was == now
      or (holder_keeps_weeks(before, after, tx, id, :bud)
        and holder_keeps_weeks(before, after, tx, id, :flower)
        and holder_keeps_weeks(before, after, tx, id, :fruit))
  })
}

// Whether each claim of this stage's artist that had a week still has one, or else they're told.
fn holder_keeps_weeks(before: State, after: State, tx: Tx, plant_id: Str, stage: Stage) -> Bool {
  held = before.claims.get(claim_key(plant_id, stage)) else return true
  later = plan_in(after, held.artist_id, tx)
  for slot in plan_in(before, held.artist_id, tx).slots {
    if slot.week is none or later.has_week_for(slot.task.plant_id, slot.task.stage) { continue }
    about = claim_key(slot.task.plant_id, slot.task.stage)
    if not gets_notice_of_claim(before, after, held.artist_id, about, urgently: true) {
      return false
    }
  }

  true
}

pub fn gardeners_are_told(before: State, after: State, tx: Tx) -> Bool {
  of_stages_given_up = after.claims.all_changes(before.claims, (key, was, now) => {
    now is not none or was?.artist_id != tx.user_id or reaches_staff(before, after, tx, key.0)
  })

  of_notes = after.journal.all_changes(before.journal, (key, _, now) => {
    now?.event is not some(:wrote(_)) or reaches_staff(before, after, tx, key.0)
  })

  of_stages_given_up and of_notes
}

fn reaches_staff(before: State, after: State, tx: Tx, plant_id: Str) -> Bool {
  plant = before.plants.get(plant_id) else return false
  are_told = if is_enabled_staff(tx, plant.gardener_id) {
    is_caller_or_gets_notice(before, after, tx, plant.gardener_id)
  } else {
    tx.members.list().items.all(member => {
      member.disabled
        or member.role < Role.coordinator.rank()
        or is_caller_or_gets_notice(before, after, tx, member.id)
    })
  }

  are_told and all_notices_are_about(before, after, plant_id)
}

pub fn notices_are_own(before: State, after: State, tx: Tx) -> Bool {
  after.notices.all_changes(before.notices, (key, was, now) => {
    now?.owner == key.0 and (was is none or key.0 == tx.user_id)
  })
}
