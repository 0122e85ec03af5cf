// What dates that aren't saved yet would do to a plant's claims. `revisions.holders` claims that
// this is just what the server would say of them.
import ./matching { Status }
import ./season { Season, Stage }
import ./weeks { Span, Week }

pub data Holder { key stage: Stage, artist: Text, is_drawn: Bool, visits: List<Span> }

pub fn holder(holders: [Holder], stage: Stage) -> Holder? {
  holders.first_where(it => it.stage == stage)
}

pub fn status(holders: [Holder], dates: Season, stage: Stage, this_week: Week) -> Status {
  span = dates.weeks(stage)
  held = holder(holders, stage) else return matching.unclaimed_status(span, this_week)
  matching.claimed_status(span, held.is_drawn, held.visits, this_week)
}
