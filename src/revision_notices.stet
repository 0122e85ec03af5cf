// What a revision tells the artists: that a stage of theirs has moved, or has lost its week.
part revision_notice_proofs

import server/backend { Tx, User }
import ../share/matching { Effect }
import ../share/season { Season, Stage }
import ../share/weeks { Week }
import ./access
import ./account
import ./brief
import ./notices
import ./roles { Role }
import ./rules
import ./state { State, claim_key }

pub data Revision {
  user: User,
  plant_id: Text,
  plant_name: Text,
  was: Season,
  now: Season,
  this_week: Week,
}

data News { artist_id: Text, plant_id: Text, stage: Stage, text: Text, is_urgent: Bool }

// `db` has the new dates already.
pub fn Revision.announce(self, before: State, edit db: State, edit tx: Tx) {
  proved require @user.role >= Role.gardener.rank() and identical(before.notices, db.notices)

  // State's rules need to know all of this.
  claim succeeds
    and identical(db, State { ..old db, notices: db.notices })
    and tx.now == (old tx).now
  claim only_adds(before, db)
  claim @announces_move(before, db, :bud)
  claim @announces_move(before, db, :flower)
  claim @announces_move(before, db, :fruit)
  claim @announces_lost_weeks(before, db, :bud)
  claim @announces_lost_weeks(before, db, :flower)
  claim @announces_lost_weeks(before, db, :fruit)

  all_news = @news(before, db)
  tell_artists(edit db, edit tx, all_news)
  prove every artist_id: Text {
    identical(
      brief.workload(db, artist_id, @this_week),
      brief.workload(old db, artist_id, @this_week),
    )
  }

  prove every stage: Stage { @covers_move(before, db, stage, all_news) }
  prove every stage: Stage { @covers_lost_weeks(before, db, stage, all_news) }
}

// One item for each claim that has moved, and then one for each other claim that has lost its week.
fn Revision.news(self, before: State, after: State) -> List<News> {
  proved require @user.role >= Role.gardener.rank()
  claim succeeds and every stage: Stage { @covers_move(before, after, stage, result) }
  claim succeeds and every stage: Stage { @covers_lost_weeks(before, after, stage, result) }

  var found = Stage.all.filter_map(stage => @news_of_move(before, after, stage))
  for at, stage in Stage.all {
    invariant every it: Stage { @covers_move(before, after, it, found) }
    invariant every i in 0..at { @covers_lost_weeks(before, after, Stage.all[i], found) }

    held = access.claim_on(before, @user, @plant_id, stage) else continue
    spec earlier = found
    add_missing(edit found, @news_of_lost_weeks(before, after, held.artist_id))
    prove @covers_lost_weeks(before, after, stage, found)
    prove every it: Stage {
      if @covers_lost_weeks(before, after, it, earlier) {
        @covers_lost_weeks(before, after, it, found)
      }
    }
  }

  found
}

// A claim that moved and lost its week has an urgent item already, and one artist can have several
// of the plant's stages.
fn add_missing(edit found: List<News>, urgent: [News]) {
  claim tells_as_much(found, old found)
  claim every news in urgent {
    if news.is_urgent {
      tells(found, news.artist_id, news.plant_id, news.stage, true)
    }
  }

  for at, news in urgent {
    invariant tells_as_much(found, old found)
    invariant every it in urgent[..at] {
      if it.is_urgent { tells(found, it.artist_id, it.plant_id, it.stage, true) }
    }

    if not tells(found, news.artist_id, news.plant_id, news.stage, urgently: true) {
      found.push(news)
    }
  }
}

fn tells(all_news: [News], artist_id: Str, plant_id: Str, stage: Stage, urgently: Bool) -> Bool {
  all_news.any(it => {
    it.artist_id == artist_id
      and it.plant_id == plant_id
      and it.stage == stage
      and (it.is_urgent or not urgently)
  })
}

fn Revision.news_of_move(self, before: State, after: State, stage: Stage) -> News? {
  held = try access.claim_on(before, @user, @plant_id, stage)
  (was, now) = (@was.weeks(stage), @now.weeks(stage))
  if held.is_drawn() or now == was { return none }

  had_no_week = access.has_no_week(before, @user, held.artist_id, @plant_id, stage, @this_week)
  has_no_week = access.has_no_week(after, @user, held.artist_id, @plant_id, stage, @this_week)
  effect = matching.effect(
    access.status(before, held, was, @this_week).given_plan(had_no_week),
    access.status(after, held, now, @this_week).given_plan(has_no_week),
  )

  gardener = account.name_of(after, @user.id)
  News {
    artist_id: held.artist_id,
    plant_id: @plant_id,
    stage,
    text: "{gardener} moved the {stage.name} to {now.dates()}. {meaning(effect)}",
    is_urgent: effect is :endangered or (has_no_week and not had_no_week),
  }
}

fn Revision.news_of_lost_weeks(self, before: State, after: State, artist_id: Str) -> List<News> {
  proved require @user.role >= Role.gardener.rank()
  claim succeeds and every slot in brief.workload(before, artist_id, @this_week).plan().slots {
    slot.week is none
      or brief.workload(after, artist_id, @this_week)
        .plan()
        .has_week_for(slot.task.plant_id, slot.task.stage)
      or tells(result, artist_id, slot.task.plant_id, slot.task.stage, true)
  }

  earlier = access.workload(before, @user, artist_id, @this_week).plan()
  later = access.workload(after, @user, artist_id, @this_week).plan()
  cause = "{account.name_of(after, @user.id)} moved the dates of {@plant_name}"
  earlier.lost_weeks(later).map(task => News {
    artist_id,
    plant_id: task.plant_id,
    stage: task.stage,
    text: "Your claim on the {task.stage.name} is now overbooked, because {cause}.",
    is_urgent: true,
  })
}

fn tell_artists(edit db: State, edit tx: Tx, all_news: [News]) {
  // State's rules need to know that this adds every notice, and changes nothing else.
  claim identical(db, State { ..old db, notices: db.notices })
  claim only_adds(old db, db) and tx.now == (old tx).now
  claim every artist_id: Text, plant_id: Text, stage: Stage, urgently: Bool {
    if tells(all_news, artist_id, plant_id, stage, urgently) {
      is_sent(old db, db, artist_id, plant_id, stage, urgently)
    }
  }

  for at, news in all_news {
    invariant only_adds(old db, db) and tx.now == (old tx).now
    invariant every it in all_news[..at] {
      is_sent(old db, db, it.artist_id, it.plant_id, it.stage, it.is_urgent)
    }

    News { artist_id, plant_id, stage, text, is_urgent } = news
    notices.send(edit db, edit tx, artist_id, plant_id, stage, text, is_urgent: is_urgent)
  }
}

table meaning(effect: Effect) -> Str {
  :endangered             => "Your claim is now at risk."
  :still_at_risk          => "Your claim is still at risk."
  :rescued                => "Your claim is no longer at risk."
  :lost_week              => "Your claim is now overbooked."
  :still_overbooked       => "Your claim is still overbooked."
  :rescued_but_overbooked => "Your claim is no longer at risk, but it's overbooked."
  :fitted_in              => "Your claim is no longer overbooked."
  :safe                   => "You can still see it."
}
