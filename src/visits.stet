// The weeks that illustrators will spend at the garden.
import calls { Edit, Seen }
import server/backend { Now, Tx, User }
import server/private_rows { Private }
import ../share/weeks { Span, Week }
import ./access
import ./account
import ./state { Itinerary, State }

pub data Visit { key id: Text, weeks: Span }

const most_visits = 100

// Gives the earliest first.
export query mine(user: User, db: State) -> List<Visit> {
  access.visits_of(db, user, user.id).map(visit => Visit { id: visit.id, weeks: visit.weeks })
}

pub data Visitor { key id: Text, name: Text, visits: List<Span> }

// Everyone's visits that aren't over, with whoever arrives first at the top.
export query coming(user: User, now: Now, db: State) -> List<Visitor> {
  access.check_may_see_all_visits(user)
  this_week = weeks.at(now)
  visitors = access.coming_artists(db, this_week).map(id => {
    spans = access.visits_of(db, user, id).map(visit => visit.weeks)
    Visitor {
      id,
      name: account.name_of(db, id),
      visits: spans.filter(span => span.last >= this_week),
    }
  })

  visitors.sorted_by(visitor => visitor.visits[0].first)
}

export mutation add(user: User, edit db: State, edit tx: Tx, span: Span) {
  others = access.visits_of(db, user, user.id)
  if others.size >= most_visits {
    fail calls.invalid("You have too many visits. Remove an old one first.")
  }

  check_weeks(span, others, weeks.at(tx.now))
  added = state.Visit { id: tx.new_id(), weeks: span }
  save(edit db, tx, others + [added])
}

export mutation change(
  user: User,
  edit db: State,
  edit tx: Tx,
  id: Text,
  span: Edit<Span>,
) -> Span {
  changed = span.over(access.own_visit(db, user, id).weeks)
  others = other_visits(db, user, id)
  check_weeks(changed, others, weeks.at(tx.now))
  save(edit db, tx, others + [state.Visit { id, weeks: changed }])
  changed
}

export mutation remove(user: User, edit db: State, edit tx: Tx, seen: Seen<Visit>) {
  id = seen.value.id
  seen.check_unchanged(Visit { id, weeks: access.own_visit(db, user, id).weeks })
  save(edit db, tx, other_visits(db, user, id))
}

fn other_visits(db: State, user: User, id: Str) -> List<state.Visit> {
  access.visits_of(db, user, user.id).filter(visit => visit.id != id)
}

fn check_weeks(span: Span, others: [state.Visit], this_week: Week) {
  if span.problem(this_week) is some(problem) { fail calls.invalid(problem) }
  if others.first_where(other => other.weeks.overlaps(span)) is some(other) {
    fail calls.invalid(
      "That overlaps your visit of {other.weeks.dates()}. Change that one instead."
    )
  }
}

fn save(edit db: State, tx: Tx, visits: [state.Visit]) {
  access.check_is_illustrator(tx)
  in_order = visits.sorted_by(visit => visit.weeks.first)
  db.itineraries.put(tx.user_id, Private(tx.user_id, Itinerary { visits: in_order }))
}
