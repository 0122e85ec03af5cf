// What every change to the State has to keep. Each file in rules/ lists its rules, and then says
// what they mean, in the same order. A rule compares the State before a change with the State after
// it. If one is broken, nothing is saved, and `stet prove` shows that no mutation can break one
// that's `proved`. This file has what several of them share.
part rules/people, rules/plants, rules/claims, rules/pictures, rules/journals, rules/visits
part rules/plans, rules/notices, rules/invariants

import time
import server/private_rows { Private }
import server/saved_state { Checks, Tx }
import server/store
import ../share/plan { Plan }
import ../share/season { Stage }
import ../share/weeks
import ./access
import ./names
import ./roles { Role }
import ./state { Notice, State, claim_key, most_pictures }

fn caller_is_staff(tx: Tx) -> Bool { tx.role >= Role.gardener.rank() }
fn caller_is_coordinator(tx: Tx) -> Bool { tx.role >= Role.coordinator.rank() }

// This goes by the saved account, which may be anyone's.
fn is_enabled_staff(tx: Tx, id: Str) -> Bool {
  tx.members.get(id) is some(member) and not member.disabled and member.role >= Role.gardener.rank()
}

fn plan_in(db: State, artist_id: Str, tx: Tx) -> Plan {
  access.saved_workload(db, artist_id, weeks.at(tx.now)).plan()
}

// Whether some row that was added, edited or removed passes a test. A table has only `all_changes`.
fn any_change<K: store.SavedKey, V: Copy + Owned + Equal, By: store.Indexes<K, V>>(
  before: store.Table<K, V, store.InMemory, By>,
  after: store.Table<K, V, store.InMemory, By>,
  passes: fn(K, V?, V?) -> Bool,
) -> Bool {
  not after.all_changes(before, (key, was, now) => not passes(key, was, now))
}

fn has_new_entry(before: State, after: State, plant_id: Str) -> Bool {
  any_change(before.journal, after.journal, (key, was, _) => key.0 == plant_id and was is none)
}

// ## Notices

// Whether the change gave this artist a new, unread notice about the claim that has this key.
fn gets_notice_of_claim(
  before: State,
  after: State,
  artist_id: Str,
  about: (Text, Text),
  urgently: Bool,
) -> Bool {
  any_change(before.notices, after.notices, (key, was, now) => {
    key.0 == artist_id and was is none and is_unread_about_claim(now, artist_id, about, urgently)
  })
}

pub fn is_unread_about_claim(
  stored: Private<Notice>?,
  artist_id: Str,
  about: (Text, Text),
  urgently: Bool,
) -> Bool {
  notice = stored?.read(private_rows.read_as(artist_id)) else return false
  notice.plant_id == about.0
    and notice.stage?.name == about.1
    and not notice.is_read
    and (notice.is_urgent or not urgently)
}

// This doesn't say what the notice is about, so it goes with `all_notices_are_about`.
fn is_caller_or_gets_notice(before: State, after: State, tx: Tx, reader: Str) -> Bool {
  reader == tx.user_id or after.notices.count_under(reader) > before.notices.count_under(reader)
}

fn all_notices_are_about(before: State, after: State, plant_id: Str) -> Bool {
  after.notices.all_changes(
    before.notices,
    (key, _, now) => is_unread_about_plant(now, key.0, plant_id),
  )
}

pub fn is_unread_about_plant(stored: Private<Notice>?, reader: Str, plant_id: Str) -> Bool {
  notice = stored?.read(private_rows.read_as(reader)) else return false
  notice.plant_id == plant_id and not notice.is_read
}
