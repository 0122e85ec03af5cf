// What a revision tells the artists: that a stage of theirs has moved, or has lost its week.
part revision_notice_proofs

import server/backend { Tx, User }
import ../share/matching { Effect }
import ../share/season { Season, Stage }
import ../share/weeks { Week }
import ./access
import ./account
import ./brief
import ./notices
import ./roles { Role }
import ./rules
import ./state { State, claim_key }

pub data Revision {
  user: User,
  plant_id: Text,
  plant_name: Text,
  was: Season,
  now: Season,
  this_week: Week,
}

// Who has to be told, about which of their claims, and whether urgently.
data Owed { artist_id: Text, plant_id: Text, stage: Stage, is_urgent: Bool }

data News { owed: Owed, text: Text }

// `db` has the new dates already.
pub fn Revision.announce(self, before: State, edit db: State, edit tx: Tx) {
  proved require @user.role >= Role.gardener.rank() and identical(before.notices, db.notices)

  // State's rules need to know all of this.
  claim succeeds
    and identical(db, State { ..old db, notices: db.notices })
    and tx.now == (old tx).now
  claim notices.only_adds(before, db)
  claim every stage: Stage {
    @announces_move(before, db, stage, it => is_sent(before, db, it))
  }

  claim every stage: Stage {
    @announces_lost_weeks(before, db, stage, it => is_sent(before, db, it))
  }

  all_news = @news(before, db)
  tell_artists(edit db, edit tx, all_news)
  prove every artist_id: Text {
    identical(
      brief.workload(db, artist_id, @this_week),
      brief.workload(old db, artist_id, @this_week),
    )
  }

  prove every stage: Stage {
    @announces_move(before, db, stage, it => tells(all_news, it))
  }

  prove every stage: Stage {
    @announces_lost_weeks(before, db, stage, it => tells(all_news, it))
  }
}

// One item for each claim that has moved, and then one for each other claim that has lost its week.
fn Revision.news(self, before: State, after: State) -> List<News> {
  proved require @user.role >= Role.gardener.rank()
  claim succeeds and every stage: Stage {
    @announces_move(before, after, stage, it => tells(result, it))
  }

  claim succeeds and every stage: Stage {
    @announces_lost_weeks(before, after, stage, it => tells(result, it))
  }

  var found = Stage.all.filter_map(stage => @news_of_move(before, after, stage))
  for at, stage in Stage.all {
    invariant every other: Stage {
      @announces_move(before, after, other, it => tells(found, it))
    }

    invariant every i in 0..at {
      @announces_lost_weeks(before, after, Stage.all[i], it => tells(found, it))
    }

    add_missing(edit found, @news_of_lost_weeks(before, after, stage))
  }

  found
}

// A claim that moved and lost its week has an urgent item already, and one artist can have several
// of the plant's stages.
fn add_missing(edit found: List<News>, more: [News]) {
  claim every owed: Owed {
    if tells(old found, owed) or tells(more, owed) { tells(found, owed) }
  }

  for at, news in more {
    invariant every owed: Owed {
      if tells(old found, owed) or tells(more[..at], owed) { tells(found, owed) }
    }

    if not tells(found, news.owed) { found.push(news) }
  }
}

// An urgent item will do where a routine one is owed.
fn tells(all_news: [News], owed: Owed) -> Bool {
  all_news.any(it => {
    it.owed.artist_id == owed.artist_id
      and it.owed.plant_id == owed.plant_id
      and it.owed.stage == owed.stage
      and (it.owed.is_urgent or not owed.is_urgent)
  })
}

fn Revision.news_of_move(self, before: State, after: State, stage: Stage) -> News? {
  held = try access.claim_on(before, @user, @plant_id, stage)
  (was, now) = (@was.weeks(stage), @now.weeks(stage))
  if held.is_drawn() or now == was { return none }

  had_no_week = access.has_no_week(before, @user, held.artist_id, @plant_id, stage, @this_week)
  has_no_week = access.has_no_week(after, @user, held.artist_id, @plant_id, stage, @this_week)
  effect = matching.effect(
    access.status(before, held, was, @this_week).given_plan(had_no_week),
    access.status(after, held, now, @this_week).given_plan(has_no_week),
  )

  is_urgent = effect is :endangered or (has_no_week and not had_no_week)
  gardener = account.name_of(after, @user.id)
  News {
    owed: Owed { artist_id: held.artist_id, plant_id: @plant_id, stage, is_urgent },
    text: "{gardener} moved the {stage.name} to {now.dates()}. {meaning(effect)}",
  }
}

table meaning(effect: Effect) -> Str {
  :endangered             => "Your claim is now at risk."
  :still_at_risk          => "Your claim is still at risk."
  :rescued                => "Your claim is no longer at risk."
  :lost_week              => "Your claim is now overbooked."
  :still_overbooked       => "Your claim is still overbooked."
  :rescued_but_overbooked => "Your claim is no longer at risk, but it's overbooked."
  :fitted_in              => "Your claim is no longer overbooked."
  :safe                   => "You can still see it."
}

// These are for this stage's artist, and may be about their claims on any plant.
fn Revision.news_of_lost_weeks(self, before: State, after: State, stage: Stage) -> List<News> {
  proved require @user.role >= Role.gardener.rank()
  claim succeeds and @announces_lost_weeks(before, after, stage, it => tells(result, it))

  artist_id = access.claim_on(before, @user, @plant_id, stage)?.artist_id else return []
  earlier = access.workload(before, @user, artist_id, @this_week).plan()
  later = access.workload(after, @user, artist_id, @this_week).plan()
  cause = "{account.name_of(after, @user.id)} moved the dates of {@plant_name}"
  earlier.lost_weeks(later).map(task => News {
    owed: Owed { artist_id, plant_id: task.plant_id, stage: task.stage, is_urgent: true },
    text: "Your claim on the {task.stage.name} is now overbooked, because {cause}.",
  })
}

fn tell_artists(edit db: State, edit tx: Tx, all_news: [News]) {
  // State's rules need to know that this adds every notice, and changes nothing else.
  claim identical(db, State { ..old db, notices: db.notices })
  claim notices.only_adds(old db, db) and tx.now == (old tx).now
  claim every owed: Owed {
    if tells(all_news, owed) { is_sent(old db, db, owed) }
  }

  for at, news in all_news {
    invariant notices.only_adds(old db, db) and tx.now == (old tx).now
    invariant every it in all_news[..at] { is_sent(old db, db, it.owed) }

    Owed { artist_id, plant_id, stage, is_urgent } = news.owed
    notices.send(edit db, edit tx, artist_id, plant_id, stage, news.text, is_urgent: is_urgent)
  }
}
