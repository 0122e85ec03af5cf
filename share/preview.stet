// What dates that aren't saved yet would do to a plant's claims, and to its artists' others.
// `revisions.status_is_true` proves that `status` is just what the server would say of them.
import ./matching { Status }
import ./plan { Task, Workload }
import ./season { Season, Stage }
import ./weeks { Week }

pub data Holder {
  key stage: Stage,
  artist_id: Text,
  artist: Text,
  is_drawn: Bool,
  workload: Workload,
}

pub fn holder(holders: [Holder], stage: Stage) -> Holder? {
  holders.first_where(it => it.stage == stage)
}

pub fn status(
  holders: [Holder],
  plant_id: Str,
  dates: Season,
  stage: Stage,
  this_week: Week,
) -> Status {
  span = dates.weeks(stage)
  held = holder(holders, stage) else return matching.unclaimed_status(span, this_week)
  has_week = held.workload.revised(plant_id, dates).plan().has_week_for(plant_id, stage)
  matching.claimed_status(span, held.is_drawn, held.workload.visits, this_week)
    .given_plan(not has_week)
}

pub data LostWeek { artist: Text, task: Task }

// The claims on other plants that have a week, and would be overbooked.
pub fn lost_weeks(holders: [Holder], plant_id: Str, dates: Season) -> List<LostWeek> {
  var found = List<LostWeek>()
  for at, held in holders {
    if holders[..at].any(other => other.artist_id == held.artist_id) { continue }
    for task in held.workload.plan().lost_weeks(held.workload.revised(plant_id, dates).plan()) {
      if task.plant_id != plant_id { found.push(LostWeek { artist: held.artist, task }) }
    }
  }

  found
}
