// Telling people what others have done to their claims and plants.
import server/backend { Tx, User }
import server/private_rows { Private }
import ../share/season { Stage }
import ./access
import ./notice_mail
import ./rules
import ./state { State, Tray }

pub data Notice {
  key id: Text,
  at: Moment,
  plant_id: Text,
  plant_name: Text,
  text: Text,
  is_urgent: Bool,
  is_read: Bool,
}

// Call this in the change that the notice is about, so that neither is saved without the other. An
// urgent notice is mailed too.
pub fn send(
  edit db: State,
  edit tx: Tx,
  to: Str,
  plant_id: Str,
  stage: Stage?,
  text: Str,
  is_urgent: Bool = false,
) {
  claim every key: (Text, Text) {
    if (old db).notices.row(key) is none and db.notices.row(key) is some(added) {
      added.read(private_rows.read_as(to))?.is_urgent == is_urgent
    }
  }

  claim notice_mail.queue.calls.size == if is_urgent { 1 } else { 0 }
  claim before notice_mail.queue(_, reader, mailed) {
    reader == to and mailed.plant_id == plant_id and mailed.text == text
  }

  plant_name = db.plants.get(plant_id)?.details.name else panic("a notice is about a saved plant")
  notice = state.Notice { at: tx.now, plant_id, plant_name, stage, text, is_urgent }
  if is_urgent { notice_mail.queue(edit tx, to, notice) }
  db.notices.insert((to, tx.new_id()), Private(to, notice))
}

// Sends one routine notice to each of `readers`, apart from whoever is making the change.
pub fn spread(
  edit db: State,
  edit tx: Tx,
  readers: [Text],
  plant_id: Str,
  stage: Stage?,
  text: Str,
) {
  // State's rules need to know that this only adds notices about that plant.
  claim identical(db, State { ..old db, notices: db.notices })
  claim only_adds_about(old db, db, plant_id)

  claim every id: Text {
    gained(old db, db, id) == if readers.has(id) and id != (old tx).user_id { 1 } else { 0 }
  }

  for at, reader in readers {
    invariant only_adds_about(old db, db, plant_id)
    invariant every id: Text {
      gained(old db, db, id) == if readers[..at].has(id) and id != (old tx).user_id { 1 } else { 0 }
    }

    if reader == tx.user_id or readers[..at].has(reader) { continue }
    send(edit db, edit tx, reader, plant_id, stage, text)
  }
}

// Whether the notices that there were are unchanged, and each new one is its reader's own.
pub spec fn only_adds(before: State, after: State) -> Bool {
  after.notices.has_same_origin(before.notices) and every key: (Text, Text) {
    identical(after.notices.row(key), before.notices.row(key))
      or (before.notices.row(key) is none and after.notices.row(key)?.owner == key.0)
  }
}

// The same, where each new one is also unread and about this plant.
pub spec fn only_adds_about(before: State, after: State, plant_id: Str) -> Bool {
  only_adds(before, after) and every key: (Text, Text) {
    identical(after.notices.row(key), before.notices.row(key))
      or rules.is_unread_about_plant(after.notices.row(key), key.0, plant_id)
  }
}

spec fn gained(before: State, after: State, reader: Str) -> Int {
  after.notices.count_in(:under(reader)) - before.notices.count_in(:under(reader))
}

// Gives the latest that are unread and then the latest of the rest, each with the newest first.
export query mine(user: User, db: State) -> List<Notice> {
  unread = latest(db, user, :urgent) + latest(db, user, :routine)
  unread.sorted_by(notice => notice.id[..]).reversed() + latest(db, user, :already_read)
}

fn latest(db: State, user: User, tray: Tray) -> List<Notice> {
  access.own_notices(db, user, tray).map(((id, saved)) => shown(id, saved))
}

fn shown(id: Str, saved: state.Notice) -> Notice {
  state.Notice { at, plant_id, plant_name, text, is_urgent, is_read, stage: _ } = saved
  Notice { id, at, plant_id, plant_name, text, is_urgent, is_read }
}

export query unread_count(user: User, db: State) -> Int {
  access.count_own_notices(db, user, :urgent) + access.count_own_notices(db, user, :routine)
}

// The page names the notices that it showed, so one that has only just come stays unread.
export mutation mark_read(user: User, edit db: State, ids: List<Text>) {
  for id in Set.of(ids) {
    notice = access.own_notice(db, user, id) else continue
    db.notices.put((user.id, id), Private(user.id, state.Notice { ..notice, is_read: true }))
  }
}
