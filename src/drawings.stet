// Recording that a claimed stage has been drawn.
import calls { Seen }
import server/backend { Tx, User }
import ../share/season { Stage }
import ../share/weeks { Week }
import ./access
import ./account
import ./brief
import ./claims { Holding }
import ./journal
import ./notices
import ./state { Claim, State, claim_key }

// The week needn't be one of the expected ones, since plants don't keep to forecasts.
export mutation record(
  user: User,
  edit db: State,
  edit tx: Tx,
  plant_id: Text,
  stage: Stage,
  week: Week,
) {
  // State's rules would all hold if every week were refused, so this says exactly when one isn't.
  claim succeeds
    == ((old db).plants.row(plant_id) is some(plant)
      and brief.claim_on(old db, plant_id, stage) is some(mine)
      and mine.artist_id == user.id
      and mine.drawn_in is none
      and week <= weeks.at((old tx).now)
      and brief.sees(old db, user.id, weeks.single(week), week)
      and brief.is_in_season(mine, plant.season.weeks(stage), week))

  held = access.claim_to(:draw, db, user, plant_id, stage)
  if held.is_drawn() { fail calls.invalid("You've already recorded that drawing.") }
  if week > weeks.at(tx.now) { fail calls.invalid("That week hasn't begun yet.") }
  if not access.user_can_see(db, user, weeks.single(week), week) {
    fail calls.invalid("Each stage is drawn from life, and you weren't visiting that week.")
  }

  expected = access.plant(db, user, plant_id).season.weeks(stage)
  earliest = season.earliest_drawing(expected, held.first_when_claimed)
  if week < earliest {
    fail calls.invalid(
      "That's too early for the {stage.name}. The earliest week is {weeks.dates_of(earliest)}. If it has come sooner, a gardener can revise the dates."
    )
  }

  db.claims.put(claim_key(plant_id, stage), Claim { ..held, drawn_in: week })
  journal.record(edit db, edit tx, plant_id, :drew(stage))
}

// For a drawing that was recorded by mistake. Its artist keeps the claim.
export mutation take_back(user: User, edit db: State, edit tx: Tx, seen: Seen<Holding>) {
  Holding { plant_id, stage, .. } = seen.value
  held = claims.as_seen(:take_back, db, tx, user, seen)
  if not held.is_drawn() { fail calls.invalid("The {stage.name} hasn't been drawn.") }
  db.claims.put(claim_key(plant_id, stage), Claim { ..held, drawn_in: none, picture: none })

  if held.artist_id == user.id {
    journal.record(edit db, edit tx, plant_id, :took_back(stage, none))
  } else {
    artist = account.name_of(db, held.artist_id)
    journal.record(edit db, edit tx, plant_id, :took_back(stage, artist))
    var text = "{account.name_of(db, user.id)} marked your {stage.name} as not drawn after all."
    if held.picture is not none {
      journal.record(edit db, edit tx, plant_id, :removed_picture(stage, artist))
      text.add(" That removed your picture of it.")
    }

    notices.send(edit db, edit tx, held.artist_id, plant_id, stage, text, is_urgent: true)
  }
}
