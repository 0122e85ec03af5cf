// The rules about artists' visits.
part of rules

pub fn check_visits(before: State, after: State, edit tx: Tx) {
  kept_visits =
    tx.keeps_rule("only an artist enters their visits", visits_are_own(before, after, tx))
  proved require kept_visits

  kept_visitors = tx.keeps_rule(
    "nobody on the staff is given a visit",
    visitors_are_illustrators(before, after, tx),
  )
  proved require kept_visitors

  tx.guard_rule(
    "visits are cleared only for someone who has left or joined the staff",
    illustrators_keep_visits(before, after, tx),
  )
}

pub fn visits_are_own(before: State, after: State, tx: Tx) -> Bool {
  after.itineraries.all_changes(before.itineraries, (artist_id, _, itinerary) => match itinerary {
    some(saved) => artist_id == tx.user_id and saved.owner == artist_id
    none => caller_is_staff(tx)
  })
}

// These two go by the saved account, since `tx.role` is the role with which the request began.
pub fn visitors_are_illustrators(before: State, after: State, tx: Tx) -> Bool {
  after.itineraries.all_changes(before.itineraries, (artist_id, _, itinerary) => {
    member = tx.members.get(artist_id) else return true
    itinerary is none or member.role < Role.gardener.rank()
  })
}

pub fn illustrators_keep_visits(before: State, after: State, tx: Tx) -> Bool {
  after.itineraries.all_changes(before.itineraries, (artist_id, _, itinerary) => {
    member = tx.members.get(artist_id) else return true
    itinerary is not none or member.disabled or member.role >= Role.gardener.rank()
  })
}
