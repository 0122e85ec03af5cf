// Offering a plant, describing it, handing it on and withdrawing it.
import calls { Edit, Seen }
import server/backend { Tx, User }
import ../share/description { Details }
import ../share/season { Season, Stage }
import ../share/weeks { Span }
import ./access
import ./account
import ./journal
import ./notices
import ./state { Plant, State }

pub data Offer { details: Details, season: Season }

// Returns the new plant's id.
export mutation offer(user: User, edit db: State, edit tx: Tx, offered: Offer) -> Text {
  access.check_may_offer(user)
  for stage in Stage.all { check_weeks(stage, offered.season.weeks(stage), tx.now) }
  id = tx.new_id()
  db.plants.insert(id, Plant {
    gardener_id: user.id,
    details: offered.details,
    season: offered.season,
  })

  journal.record(edit db, edit tx, id, :offered)
  id
}

pub fn check_weeks(stage: Stage, span: Span, now: Moment) {
  if span.problem(weeks.at(now)) is some(problem) {
    fail calls.invalid("Check the weeks for the {stage.name}. {problem}")
  }
}

export mutation describe(user: User, edit db: State, id: Text, details: Edit<Details>) -> Details {
  var saved = access.plant_to_look_after(db, user, id)
  saved.details = details.over(saved.details)
  db.plants.put(id, saved)
  saved.details
}

// `to` is the new gardener's id, and `seen` has the id of the one who was shown.
export mutation hand_over(
  user: User,
  edit db: State,
  edit tx: Tx,
  id: Text,
  to: Text,
  seen: Seen<Text>,
) {
  claim if succeeds {
    (old db).plants.row(id) is some(was)
      and db.plants.row(id) == Plant { ..was, gardener_id: to }
      and identical(db.claims, old db.claims)
  }

  saved = access.plant_to_hand_over(db, user, id)
  seen.check_unchanged(saved.gardener_id, "Someone else has just handed this plant on.")
  if to == saved.gardener_id or not access.can_look_after_plants(tx.members, to) {
    fail calls.invalid("Choose another gardener or coordinator, whose account is enabled.")
  }

  db.plants.put(id, Plant { ..saved, gardener_id: to })
  gardener = if to == user.id { none } else { some(account.name_of(db, to)) }
  journal.record(edit db, edit tx, id, :handed_over(gardener))
  text = "{account.name_of(db, user.id)} handed this plant to you."
  notices.spread(edit db, edit tx, [to], id, none, text)
}

export mutation withdraw(user: User, edit db: State, id: Text, seen: Seen<Details>) {
  seen.check_unchanged(access.plant_to_look_after(db, user, id).details)
  if db.claims.count_under(id) > 0 {
    fail calls.invalid("A plant can't be withdrawn while any of its stages is claimed or drawn.")
  }

  db.plants.remove(id)
  _ = db.journal.remove_range(:under(id))
  _ = db.first_plans.remove_range(:under(id))
}
