// What the claims in revision_notices.stet mean.
part of revision_notices

spec fn Revision.announces_move(self, before: State, after: State, stage: Stage) -> Bool {
  held = brief.claim_on(before, @plant_id, stage) else return true
  (was, now) = (@was.weeks(stage), @now.weeks(stage))
  is_endangered = brief.sees(before, held.artist_id, was, @this_week)
    and not brief.sees(after, held.artist_id, now, @this_week)
  held.is_drawn()
    or was == now
    or is_sent(before, after, held.artist_id, @plant_id, stage, is_endangered)
}

spec fn Revision.announces_lost_weeks(self, before: State, after: State, stage: Stage) -> Bool {
  held = brief.claim_on(before, @plant_id, stage) else return true
  later = brief.workload(after, held.artist_id, @this_week).plan()
  every slot in brief.workload(before, held.artist_id, @this_week).plan().slots {
    slot.week is none
      or later.has_week_for(slot.task.plant_id, slot.task.stage)
      or is_sent(before, after, held.artist_id, slot.task.plant_id, slot.task.stage, true)
  }
}

spec fn Revision.covers_move(
  self,
  before: State,
  after: State,
  stage: Stage,
  all_news: [News],
) -> Bool {
  held = brief.claim_on(before, @plant_id, stage) else return true
  (was, now) = (@was.weeks(stage), @now.weeks(stage))
  is_endangered = brief.sees(before, held.artist_id, was, @this_week)
    and not brief.sees(after, held.artist_id, now, @this_week)
  held.is_drawn() or was == now or tells(all_news, held.artist_id, @plant_id, stage, is_endangered)
}

spec fn Revision.covers_lost_weeks(
  self,
  before: State,
  after: State,
  stage: Stage,
  all_news: [News],
) -> Bool {
  held = brief.claim_on(before, @plant_id, stage) else return true
  later = brief.workload(after, held.artist_id, @this_week).plan()
  every slot in brief.workload(before, held.artist_id, @this_week).plan().slots {
    slot.week is none
      or later.has_week_for(slot.task.plant_id, slot.task.stage)
      or tells(all_news, held.artist_id, slot.task.plant_id, slot.task.stage, true)
  }
}

spec fn only_adds(before: State, after: State) -> Bool {
  after.notices.has_same_origin(before.notices) and every key: (Text, Text) {
    identical(after.notices.row(key), before.notices.row(key))
      or (before.notices.row(key) is none and after.notices.row(key)?.owner == key.0)
  }
}

spec fn is_sent(
  before: State,
  after: State,
  artist_id: Text,
  plant_id: Text,
  stage: Stage,
  urgently: Bool,
) -> Bool {
  any id: Text {
    before.notices.row((artist_id, id)) is none
      and rules.is_unread_about_claim(
        after.notices.row((artist_id, id)),
        artist_id,
        claim_key(plant_id, stage),
        urgently,
      )
  }
}

spec fn tells_as_much(more: [News], fewer: [News]) -> Bool {
  every artist_id: Text, plant_id: Text, stage: Stage, urgently: Bool {
    if tells(fewer, artist_id, plant_id, stage, urgently) {
      tells(more, artist_id, plant_id, stage, urgently)
    }
  }
}
