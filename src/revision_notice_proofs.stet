// What the claims in revision_notices.stet mean. The first two say which notices a revision owes.
// Their `is_told` looks for each one, either in the list of news or among the saved notices.
part of revision_notices

spec fn Revision.announces_move(
  self,
  before: State,
  after: State,
  stage: Stage,
  is_told: fn(Owed) -> Bool,
) -> Bool {
  held = brief.claim_on(before, @plant_id, stage) else return true
  (was, now) = (@was.weeks(stage), @now.weeks(stage))
  is_endangered = brief.sees(before, held.artist_id, was, @this_week)
    and not brief.sees(after, held.artist_id, now, @this_week)
  held.is_drawn() or was == now or is_told(Owed {
    artist_id: held.artist_id,
    plant_id: @plant_id,
    stage,
    is_urgent: is_endangered,
  })
}

spec fn Revision.announces_lost_weeks(
  self,
  before: State,
  after: State,
  stage: Stage,
  is_told: fn(Owed) -> Bool,
) -> Bool {
  artist_id = brief.claim_on(before, @plant_id, stage)?.artist_id else return true
  later = brief.workload(after, artist_id, @this_week).plan()
  every slot in brief.workload(before, artist_id, @this_week).plan().slots {
    slot.week is none or later.has_week_for(slot.task.plant_id, slot.task.stage) or is_told(Owed {
      artist_id,
      plant_id: slot.task.plant_id,
      stage: slot.task.stage,
      is_urgent: true,
    })
  }
}

spec fn is_sent(before: State, after: State, owed: Owed) -> Bool {
  any id: Text {
    before.notices.row((owed.artist_id, id)) is none
      and rules.is_unread_about_claim(
        after.notices.row((owed.artist_id, id)),
        owed.artist_id,
        claim_key(owed.plant_id, owed.stage),
        owed.is_urgent,
      )
  }
}
