// Offering a plant, describing it and withdrawing it.
import calls { Edit, Seen }
import server/backend { Tx, User }
import ../share/description { Details }
import ../share/season { Season, Stage }
import ../share/weeks { Span }
import ./access
import ./journal
import ./state { Plant, State }

pub data Offer { details: Details, season: Season }

// Returns the new plant's id.
export mutation offer(user: User, edit db: State, edit tx: Tx, offered: Offer) -> Text {
  access.check_may_offer(user)
  for stage in Stage.all { check_weeks(stage, offered.season.weeks(stage), tx.now) }
  id = tx.new_id()
  db.plants.insert(id, Plant {
    gardener_id: user.id,
    details: offered.details,
    season: offered.season,
  })

  journal.record(edit db, edit tx, id, :offered)
  id
}

pub fn check_weeks(stage: Stage, span: Span, now: Moment) {
  if span.problem(weeks.at(now)) is some(problem) {
    fail calls.invalid("Check the weeks for the {stage.name}. {problem}")
  }
}

export mutation describe(user: User, edit db: State, id: Text, details: Edit<Details>) -> Details {
  var saved = access.plant_to_look_after(db, user, id)
  saved.details = details.over(saved.details)
  db.plants.put(id, saved)
  saved.details
}

export mutation withdraw(user: User, edit db: State, id: Text, seen: Seen<Details>) {
  seen.check_unchanged(access.plant_to_look_after(db, user, id).details)
  if db.claims.count_under(id) > 0 {
    fail calls.invalid("A plant can't be withdrawn while any of its stages is claimed or drawn.")
  }

  db.plants.remove(id)
  _ = db.journal.remove_range(:under(id))
}
