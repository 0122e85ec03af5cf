// Revising the weeks in which a plant's stages are expected. This never touches a claim. Whether
// one is at risk or overbooked is worked out from the dates each time that it's shown.
import calls { Edit }
import server/backend { Now, Tx, User }
import ../share/matching { Effect }
import ../share/preview { Holder }
import ../share/season { Season, Stage }
import ../share/weeks { Span, Week }
import ./access
import ./account
import ./brief
import ./journal
import ./notices
import ./plants
import ./rules
import ./state { State, claim_key }

// What the page needs to show a gardener whose claims their new dates would put at risk or
// overbook.
export query holders(user: User, now: Now, db: State, id: Text) -> List<Holder> {
  // Whatever dates are typed, the page works out the status that a card would then have.
  claim if succeeds {
    every dates: Season, stage: Stage, week: Week {
      plain = brief.status(db, brief.claim_on(db, id, stage), dates.weeks(stage), week)
      previewed = preview.status(result, id, dates, stage, week)
      previewed == plain or (previewed == :overbooked and plain == :claimed)
    }
  }

  _ = access.plant_to_revise(db, user, id)
  Stage.all.filter_map(stage => {
    held = try access.claim_on(db, user, id, stage)
    some(Holder {
      stage,
      artist_id: held.artist_id,
      artist: account.name_of(db, held.artist_id),
      is_drawn: held.is_drawn(),
      workload: access.workload(db, user, held.artist_id, weeks.at(now)),
    })
  })
}

export mutation revise(
  user: User,
  edit db: State,
  edit tx: Tx,
  id: Text,
  dates: Edit<Season>,
) -> Season {
  // It saves the dates that were previewed, and leaves alone all else that the preview went by.
  claim if succeeds {
    (old db).plants.row(id) is some(was)
      and dates.over(was.season) returns typed
      and db.plants.row(id)?.season == typed
      and identical(db.claims, old db.claims)
      and identical(db.itineraries, old db.itineraries)
  }

  saved = access.plant_to_revise(db, user, id)
  revised = dates.over(saved.season)
  if revised == saved.season { return revised }

  // Weeks that are left as they were may be from long ago.
  for stage in Stage.all {
    if revised.weeks(stage) != saved.season.weeks(stage) {
      plants.check_weeks(stage, revised.weeks(stage), tx.now)
    }
  }

  before = copy db
  db.plants.put(id, state.Plant { ..saved, season: revised })
  journal.record(edit db, edit tx, id, :revised(saved.season, revised))
  revision = Revision {
    user,
    plant_id: id,
    plant_name: saved.details.name,
    was: saved.season,
    now: revised,
    this_week: weeks.at(tx.now),
  }

  tell_artists(edit db, edit tx, revision.news(before, db))
  revised
}

data Revision {
  user: User,
  plant_id: Text,
  plant_name: Text,
  was: Season,
  now: Season,
  this_week: Week,
}

data News { artist_id: Text, plant_id: Text, stage: Stage, text: Text, is_urgent: Bool }

// One item for each claim that has moved, and then one for each other claim that has lost its week.
fn Revision.news(self, before: State, after: State) -> List<News> {
  var found = Stage.all.filter_map(stage => @news_of_move(before, after, stage))
  for stage in Stage.all {
    held = access.claim_on(before, @user, @plant_id, stage) else continue
    for news in @news_of_crowding(before, after, held.artist_id) {
      if not found.any(other => other.plant_id == news.plant_id and other.stage == news.stage) {
        found.push(news)
      }
    }
  }

  found
}

fn Revision.news_of_move(self, before: State, after: State, stage: Stage) -> News? {
  held = try access.claim_on(before, @user, @plant_id, stage)
  (was, now) = (@was.weeks(stage), @now.weeks(stage))
  if held.is_drawn() or now == was { return none }

  was_left_out = access.is_left_out(before, @user, held.artist_id, @plant_id, stage, @this_week)
  is_left_out = access.is_left_out(after, @user, held.artist_id, @plant_id, stage, @this_week)
  effect = matching.effect(
    access.status(before, held, was, @this_week).given_plan(was_left_out),
    access.status(after, held, now, @this_week).given_plan(is_left_out),
  )

  gardener = account.name_of(after, @user.id)
  News {
    artist_id: held.artist_id,
    plant_id: @plant_id,
    stage,
    text: "{gardener} moved the {stage.name} to {now.dates()}. {meaning(effect)}",
    is_urgent: effect is :endangered or (is_left_out and not was_left_out),
  }
}

fn Revision.news_of_crowding(self, before: State, after: State, artist_id: Str) -> List<News> {
  earlier = access.workload(before, @user, artist_id, @this_week).plan()
  later = access.workload(after, @user, artist_id, @this_week).plan()
  cause = "{account.name_of(after, @user.id)} moved the dates of {@plant_name}"
  earlier.dropped_by(later).map(task => News {
    artist_id,
    plant_id: task.plant_id,
    stage: task.stage,
    text: "Your claim on the {task.stage.name} is now overbooked, because {cause}.",
    is_urgent: true,
  })
}

fn tell_artists(edit db: State, edit tx: Tx, all_news: [News]) {
  for news in all_news {
    News { artist_id, plant_id, stage, text, is_urgent } = news
    notices.send(edit db, edit tx, artist_id, plant_id, stage, text, is_urgent: is_urgent)
  }
}

table meaning(effect: Effect) -> Str {
  :endangered             => "Your claim is now at risk."
  :still_at_risk          => "Your claim is still at risk."
  :rescued                => "Your claim is no longer at risk."
  :crowded_out            => "Your claim is now overbooked."
  :still_overbooked       => "Your claim is still overbooked."
  :rescued_but_overbooked => "Your claim is no longer at risk, but it's overbooked."
  :fitted_in              => "Your claim is no longer overbooked."
  :safe                   => "You can still see it."
}
