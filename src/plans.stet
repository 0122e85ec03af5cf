// Each artist's pace, and what their plan is made from.
import calls { Edit }
import server/backend { Now, Tx, User }
import server/private_rows { Private }
import ../share/plan { Pace, Workload }
import ../share/weeks
import ./access
import ./brief
import ./state { ChosenPace, State }

// A slower pace is accepted even if it leaves claims overbooked.
export mutation set_pace(user: User, edit db: State, edit tx: Tx, pace: Edit<Pace>) -> Pace {
  access.check_is_illustrator(tx)
  stages = pace.over(access.own_pace(db, user))
  db.paces.put(user.id, Private(user.id, ChosenPace { stages }))
  stages
}

export query mine(user: User, now: Now, db: State) -> Workload {
  claim succeeds and identical(result, brief.workload(db, user.id, weeks.at(now)))

  access.workload(db, user, user.id, weeks.at(now))
}

pub data Artist { name: Text, workload: Workload }

export query of_artist(user: User, now: Now, db: State, id: Text) -> Artist {
  claim if succeeds {
    identical(result.workload, brief.workload(db, id, weeks.at(now)))
  }

  workload = access.workload(db, user, id, weeks.at(now))
  Artist { name: db.names.get(id) else fail calls.not_found(), workload }
}
