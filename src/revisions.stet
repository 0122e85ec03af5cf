// Revising the weeks in which a plant's stages are expected. This never touches a claim. Whether
// one is at risk is worked out from the dates each time that it's shown.
import calls { Edit }
import server/backend { Tx, User }
import ../share/matching { Effect }
import ../share/preview { Holder }
import ../share/season { Season, Stage }
import ../share/weeks { Span, Week }
import ./access
import ./account
import ./brief
import ./journal
import ./notices
import ./plants
import ./rules
import ./state { State, claim_key }

// What the page needs to show a gardener whose claims their new dates would put at risk.
export query holders(user: User, db: State, id: Text) -> List<Holder> {
  // Whatever dates are typed, the page works out the status that a card would then have.
  claim if succeeds {
    every dates: Season, stage: Stage, week: Week {
      preview.status(result, dates, stage, week)
        == brief.status(db, brief.claim_on(db, id, stage), dates.weeks(stage), week)
    }
  }

  _ = access.plant_to_revise(db, user, id)
  Stage.all.filter_map(stage => {
    held = try access.claim_on(db, user, id, stage)
    some(Holder {
      stage,
      artist: account.name_of(db, held.artist_id),
      is_drawn: held.is_drawn(),
      visits: access.visits_of(db, user, held.artist_id).map(visit => visit.weeks),
    })
  })
}

export mutation revise(
  user: User,
  edit db: State,
  edit tx: Tx,
  id: Text,
  dates: Edit<Season>,
) -> Season {
  // It saves the dates that were previewed, and leaves alone all else that the preview went by.
  claim if succeeds {
    (old db).plants.row(id) is some(was)
      and dates.over(was.season) returns typed
      and db.plants.row(id)?.season == typed
      and identical(db.claims, old db.claims)
      and identical(db.itineraries, old db.itineraries)
  }

  saved = access.plant_to_revise(db, user, id)
  revised = dates.over(saved.season)
  if revised == saved.season { return revised }

  // Weeks that are left as they were may be from long ago.
  for stage in Stage.all {
    if revised.weeks(stage) != saved.season.weeks(stage) {
      plants.check_weeks(stage, revised.weeks(stage), tx.now)
    }
  }

  db.plants.put(id, state.Plant { ..saved, season: revised })
  journal.record(edit db, edit tx, id, :revised(saved.season, revised))
  tell_artist(edit db, edit tx, user, id, Move(:bud, saved.season, revised))
  tell_artist(edit db, edit tx, user, id, Move(:flower, saved.season, revised))
  tell_artist(edit db, edit tx, user, id, Move(:fruit, saved.season, revised))
  revised
}

data Move { stage: Stage, was: Span, now: Span }

fn Move.new(stage: Stage, was: Season, now: Season) -> Move {
  Move { stage, was: was.weeks(stage), now: now.weeks(stage) }
}

fn tell_artist(edit db: State, edit tx: Tx, user: User, plant_id: Str, move: Move) {
  spec week = weeks.at((old tx).now)

  // State's rule needs to know that each of the three calls adds its notice, and keeps the rest.
  claim identical(db, State { ..old db, notices: db.notices })
  claim every key: (Text, Text) {
    (old db).notices.row(key) is none or identical(db.notices.row(key), (old db).notices.row(key))
  }

  claim if brief.claim_on(old db, plant_id, move.stage) is some(held)
      and not held.is_drawn()
      and move.was != move.now {
    any id: Text {
      (old db).notices.row((held.artist_id, id)) is none
        and rules.is_news(
          db.notices.row((held.artist_id, id)),
          held.artist_id,
          claim_key(plant_id, move.stage),
          brief.sees(old db, held.artist_id, move.was, week)
            and not brief.sees(old db, held.artist_id, move.now, week),
        )
    }
  }

  held = access.claim_on(db, user, plant_id, move.stage) else return
  if held.is_drawn() or move.now == move.was { return }

  this_week = weeks.at(tx.now)
  effect = matching.effect(
    access.status(db, held, move.was, this_week),
    access.status(db, held, move.now, this_week),
  )
  news = "{account.name_of(db, user.id)} moved the {move.stage.name} to {move.now.dates()}."
  notices.send(
    edit db,
    edit tx,
    held.artist_id,
    plant_id,
    move.stage,
    "{news} {meaning(effect)}",
    is_urgent: effect is :endangered,
  )
}

table meaning(effect: Effect) -> Str {
  :endangered    => "Your claim is now at risk."
  :still_at_risk => "Your claim is still at risk."
  :rescued       => "Your claim is no longer at risk."
  :safe          => "You can still see it."
}
