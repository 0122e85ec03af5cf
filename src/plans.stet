// Each artist's pace, and what their plan is made from.
import calls { Edit }
import server/backend { Tx, User }
import server/private_rows { Private }
import ../share/plan { Pace }
import ./access
import ./state { ChosenPace, State }

export query my_pace(user: User, db: State) -> Pace { access.own_pace(db, user) }

// A slower pace is accepted even if it leaves claims overbooked.
export mutation set_pace(user: User, edit db: State, edit tx: Tx, pace: Edit<Pace>) -> Pace {
  access.check_is_illustrator(tx)
  stages = pace.over(access.own_pace(db, user))
  db.paces.put(user.id, Private(user.id, ChosenPace { stages }))
  stages
}
