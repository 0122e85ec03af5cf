// Each artist's pace, and what their plan is made from.
import calls { Edit }
import server/backend { Now, Tx, User }
import server/private_rows { Private }
import ../share/plan { Pace, Task, Workload }
import ../share/season { Stage }
import ../share/weeks { Week }
import ./access
import ./brief
import ./state { ChosenPace, State }

// A slower pace is accepted even if it leaves claims overbooked.
export mutation set_pace(user: User, edit db: State, edit tx: Tx, pace: Edit<Pace>) -> Pace {
  access.check_is_illustrator(tx)
  stages = pace.over(access.own_pace(db, user))
  db.paces.put(user.id, Private(user.id, ChosenPace { stages }))
  stages
}

export query mine(user: User, now: Now, db: State) -> Workload {
  claim succeeds and identical(result, brief.workload(db, user.id, weeks.at(now)))

  access.workload(db, user, user.id, weeks.at(now))
}

pub data Artist { name: Text, workload: Workload }

export query of_artist(user: User, now: Now, db: State, id: Text) -> Artist {
  claim if succeeds {
    identical(result.workload, brief.workload(db, id, weeks.at(now)))
  }

  workload = access.workload(db, user, id, weeks.at(now))
  Artist { name: db.names.get(id) else fail calls.not_found(), workload }
}

// A gardener who is given a week isn't waiting for one that has passed, in which the stage isn't
// expected or its artist is away, or for a stage that's drawn or is someone else's.
pub proof fn planned_week_is_possible(
  db: State,
  viewer: User,
  artist_id: Str,
  id: Str,
  stage: Stage,
  this_week: Week,
  week: Week,
) {
  require brief.workload(db, artist_id, this_week).plan() returns _
  require brief.planned_week(db, viewer, artist_id, id, stage, this_week) == week
  claim week >= this_week and any visit in brief.visits(db, artist_id) { visit.weeks.has(week) }
  claim db.plants.row(id) is some(plant) and plant.season.weeks(stage).has(week)
  claim brief.claim_on(db, id, stage) is some(held)
    and held.artist_id == artist_id
    and held.drawn_in is none

  workload = brief.workload(db, artist_id, this_week)
  plan.week_is_possible(workload, id, stage, week)
  task = workload.tasks.first_where(
    it => (it.plant_id, it.stage) == (id, stage) and it.weeks.has(week)
  ) else return
  task_is_claimed(db, artist_id, this_week, task)
}

proof fn task_is_claimed(db: State, artist_id: Str, this_week: Week, task: Task) {
  require brief.workload(db, artist_id, this_week).tasks.has(task)
  claim db.plants.row(task.plant_id)?.season.weeks(task.stage) == task.weeks
  claim brief.claim_on(db, task.plant_id, task.stage) is some(held)
    and held.artist_id == artist_id
    and held.drawn_in is none
}
