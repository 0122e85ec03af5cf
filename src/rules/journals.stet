// The rules about plants' journals.
part of rules

pub fn check_journals(before: State, after: State, edit tx: Tx) {
  kept_journal =
    tx.keeps_rule("a journal is never rewritten", journals_only_grow(before, after, tx))
  proved require kept_journal

  kept_record = tx.keeps_rule(
    "each claim, release, drawing and take-back is on the record",
    claims_are_recorded(before, after),
  )
  proved require kept_record

  tx.guard_rule(
    "an illustrator adds only so much to the journals in a day",
    entries_are_rationed(before, after, tx),
    message: "You've made too many changes today. Try again tomorrow.",
  )
}

pub fn journals_only_grow(before: State, after: State, tx: Tx) -> Bool {
  after.journal.all_changes(before.journal, (key, was, now) => match now {
    some(entry) => was is none and entry.author_id == tx.user_id
    none => not after.plants.has(key.0)
  })
}

// `removals_are_announced` says when a change to a picture needs an entry.
pub fn claims_are_recorded(before: State, after: State) -> Bool {
  after.claims.all_changes(before.claims, (key, was, now) => {
    (was?.artist_id == now?.artist_id and was?.drawn_in == now?.drawn_in)
      or has_new_entry(before, after, key.0)
  })
}

const most_entries_a_day = 500

// Entries stay in memory. Whatever an illustrator does that sends a notice also makes an entry, so
// this limits those too.
pub fn entries_are_rationed(before: State, after: State, tx: Tx) -> Bool {
  caller_is_staff(tx) or after.journal.all_changes(before.journal, (_, _, _) => {
    made_today = after.journal.count_by(it => it.author_and_day, (tx.user_id, time.date(tx.now)))
    made_today <= most_entries_a_day
  })
}
