// What every change to the State has to keep. Each file in rules/ lists its rules, and then says
// what they mean, in the same order. A rule compares the State before a change with the State after
// it. If one is broken, nothing is saved, and `stet prove` shows that no mutation can break one
// that's `proved`. This file has what several of them share.
part rules/people, rules/plants, rules/claims, rules/pictures, rules/journals, rules/visits
part rules/plans, rules/notices, rules/invariants

import time
import server/private_rows { Private }
import server/saved_state { Checks, Tx }
import ../share/plan { Plan }
import ../share/season { Stage }
import ../share/weeks
import ./access
import ./names
import ./roles { Role }
import ./state { Notice, State, claim_key, most_pictures }

fn is_staff(tx: Tx) -> Bool { tx.role >= Role.gardener.rank() }
fn is_coordinator(tx: Tx) -> Bool { tx.role >= Role.coordinator.rank() }

fn is_on_staff(tx: Tx, id: Str) -> Bool {
  tx.members.get(id) is some(member) and not member.disabled and member.role >= Role.gardener.rank()
}

fn plan_in(db: State, artist_id: Str, tx: Tx) -> Plan {
  access.saved_workload(db, artist_id, weeks.at(tx.now)).plan()
}

fn has_new_entry(before: State, after: State, plant_id: Str) -> Bool {
  not after.journal.all_changes(before.journal, (key, was, _) => {
    not (key.0 == plant_id and was is none)
  })
}

// Whether the change gave this artist a new, unread notice about the claim that has this key.
fn is_told(
  before: State,
  after: State,
  artist_id: Str,
  about: (Text, Text),
  urgently: Bool,
) -> Bool {
  not after.notices.all_changes(before.notices, (key, was, now) => {
    not (key.0 == artist_id and was is none and is_news(now, artist_id, about, urgently))
  })
}

// Whether this person made the change, or it gave them a notice.
fn knows(before: State, after: State, tx: Tx, reader: Str) -> Bool {
  reader == tx.user_id or after.notices.count_under(reader) > before.notices.count_under(reader)
}

fn all_news_is_about(before: State, after: State, plant_id: Str) -> Bool {
  after.notices.all_changes(before.notices, (key, _, now) => is_about(now, key.0, plant_id))
}

pub fn is_news(
  stored: Private<Notice>?,
  artist_id: Str,
  about: (Text, Text),
  urgently: Bool,
) -> Bool {
  notice = stored?.read(private_rows.read_as(artist_id)) else return false
  notice.plant_id == about.0
    and notice.stage?.name == about.1
    and not notice.is_read
    and (notice.is_urgent or not urgently)
}

pub fn is_about(stored: Private<Notice>?, reader: Str, plant_id: Str) -> Bool {
  notice = stored?.read(private_rows.read_as(reader)) else return false
  notice.plant_id == plant_id and not notice.is_read
}
