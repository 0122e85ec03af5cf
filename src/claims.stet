// Claiming a plant's stages, and releasing them.
import calls { Seen }
import server/backend { Tx, User }
import ../share/events { Planned }
import ../share/matching { Status }
import ../share/plan { Plan }
import ../share/season { Season, Stage }
import ../share/weeks { Span, Week }
import ./access { ClaimAction }
import ./account
import ./brief
import ./journal
import ./notices
import ./state { Claim, State, claim_key }

// A claim as someone saw it when they chose to act on it.
pub data Holding {
  plant_id: Text,
  stage: Stage,
  artist_id: Text,
  status: Status,
  drawn_in: Week?,
  picture_id: Text?,
}

pub fn Holding.new(plant_id: Str, stage: Stage, held: Claim, status: Status) -> Holding {
  Holding {
    plant_id,
    stage,
    artist_id: held.artist_id,
    status,
    drawn_in: held.drawn_in,
    picture_id: held.picture?.id,
  }
}

// Returns the claim, if the user may act on it and it still stands as they saw it.
pub fn as_seen(action: ClaimAction, db: State, tx: Tx, user: User, seen: Seen<Holding>) -> Claim {
  Holding { plant_id, stage, .. } = seen.value
  held = access.claim_to(action, db, user, plant_id, stage)
  span = access.plant(db, user, plant_id).season.weeks(stage)

  // It matters that an overbooked claim has been given a week, but not that a claim has lost one.
  still_has_no_week = seen.value.status is :overbooked
    and access.has_no_week(db, user, held.artist_id, plant_id, stage, weeks.at(tx.now))
  status = access.status(db, held, span, weeks.at(tx.now)).given_plan(still_has_no_week)
  seen.check_unchanged(Holding(plant_id, stage, held, status))
  held
}

// Claims all of `stages`, or else none of them. `seen` has the dates that the artist was shown.
export mutation make(
  user: User,
  edit db: State,
  edit tx: Tx,
  plant_id: Text,
  stages: List<Stage>,
  seen: Seen<Season>,
) {
  access.check_is_illustrator(tx)
  if stages.is_empty() { fail calls.invalid("Choose a stage to claim.") }
  expected = access.plant(db, user, plant_id).season
  seen.check_unchanged(
    expected,
    "This plant's dates have been revised. Check them, and claim again.",
  )
  earlier = access.workload(db, user, user.id, weeks.at(tx.now)).plan()
  for stage in Stage.all {
    if not stages.has(stage) { continue }
    span = expected.weeks(stage)
    check_may_claim(db, user, plant_id, stage, span, weeks.at(tx.now))
    held = Claim { artist_id: user.id, first_when_claimed: span.first }
    db.claims.insert(claim_key(plant_id, stage), held)
  }

  claimed = Stage.all.filter(stage => stages.has(stage))
  workload = access.workload(db, user, user.id, weeks.at(tx.now))
  later = workload.plan()
  check_room(earlier, later, plant_id, claimed)
  journal.record_claim(edit db, edit tx, plant_id, weeks_given(later, plant_id, claimed))

  // State's rules need to know that the plan which was checked is still the artist's.
  prove identical(workload, brief.workload(db, user.id, weeks.at(tx.now)))
  prove every stage in stages { later.has_week_for(plant_id, stage) }
  prove every slot in earlier.slots {
    slot.week is none or later.has_week_for(slot.task.plant_id, slot.task.stage)
  }
}

// A refusal here undoes the claims that were just added.
fn check_room(earlier: Plan, later: Plan, plant_id: Str, stages: [Stage]) {
  all_have_weeks = stages.all(stage => later.has_week_for(plant_id, stage))
  if not all_have_weeks or not earlier.lost_weeks(later).is_empty() {
    fail calls.invalid(
      "There's no room in your plan for that. Try releasing a claim, staying longer or changing your pace."
    )
  }
}

fn weeks_given(later: Plan, plant_id: Str, stages: [Stage]) -> List<Planned> {
  claim result.map(it => it.stage) == stages
  claim every it in result { later.week_for(plant_id, it.stage) == it.week }

  stages.map(stage => Planned {
    stage,
    week: later.week_for(plant_id, stage) else panic("check_room found it a week"),
  })
}

fn check_may_claim(
  db: State,
  user: User,
  plant_id: Str,
  stage: Stage,
  span: Span,
  this_week: Week,
) {
  // State's rules would all hold if every claim were refused, so this says exactly when one isn't.
  claim succeeds
    == (db.claims.row(claim_key(plant_id, stage)) is none
      and brief.sees(db, user.id, span, this_week))

  if access.claim_on(db, user, plant_id, stage) is some(held) {
    if held.artist_id == user.id { fail calls.invalid("You already have the {stage.name}.") }
    fail calls.invalid(
      "{account.name_of(db, held.artist_id)} has already claimed the {stage.name}."
    )
  }

  if span.last < this_week {
    fail calls.invalid("The weeks for the {stage.name} have passed.")
  }

  if not access.user_can_see(db, user, span, this_week) {
    fail calls.invalid("You won't be visiting while it's in {stage.name}, {span.dates()}.")
  }
}

export mutation release(user: User, edit db: State, edit tx: Tx, seen: Seen<Holding>) {
  // State's rules need to know this of both the ways in which it sends notices.
  claim notices.only_adds_about(old db, db, seen.value.plant_id)

  Holding { plant_id, stage, .. } = seen.value
  held = as_seen(:release, db, tx, user, seen)
  if held.is_drawn() {
    fail calls.invalid("The {stage.name} has been drawn, so it can't be released.")
  }

  db.claims.remove(claim_key(plant_id, stage))

  name = account.name_of(db, user.id)
  if held.artist_id == user.id {
    journal.record(edit db, edit tx, plant_id, :released(stage, none))
    carers = access.carers(tx.members, access.plant(db, user, plant_id))
    notices.spread(edit db, edit tx, carers, plant_id, stage, "{name} gave up the {stage.name}.")
  } else {
    journal.record(
      edit db,
      edit tx,
      plant_id,
      :released(stage, account.name_of(db, held.artist_id)),
    )
    text = "{name} released your claim on the {stage.name}."
    notices.send(edit db, edit tx, held.artist_id, plant_id, stage, text, is_urgent: true)
  }
}

// A claim from before `first_when_claimed` was saved goes by its stage's dates as they are now. The
// server calls this as it starts, so that no revision can come first.
pub fn date_old_claims(edit db: State) {
  for key in db.claims.all().keys() {
    // State's rules need to know that this only fills in weeks that were missing.
    invariant every other: (Text, Text) {
      identical(db.claims.row(other), (old db).claims.row(other))
        or ((old db).claims.row(other) is some(was)
          and was.first_when_claimed is none
          and identical(
            db.claims.row(other),
            some(Claim { ..was, first_when_claimed: (old db).first_week(other) }),
          ))
    }

    held = db.claims.get(key) else continue
    if held.first_when_claimed is not none { continue }
    db.claims.put(key, Claim { ..held, first_when_claimed: db.first_week(key) })
  }
}
