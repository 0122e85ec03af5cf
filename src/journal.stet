// Each plant's record of who did what, where its artists and its gardener also leave notes.
import server/backend { Tx, User }
import server/private_rows { Private }
import ../share/events { Event, Note, Planned }
import ../share/season { Stage }
import ./access
import ./account
import ./notices
import ./state { FirstPlan, State }

// `planned` has a claim's weeks, if they were recorded and the reader may see its artist's plan.
pub data Entry { at: Moment, author: Text, event: Event, planned: List<Planned> }

pub fn record(edit db: State, edit tx: Tx, plant_id: Str, event: Event) {
  _ = add(edit db, edit tx, plant_id, event)
}

pub fn record_claim(edit db: State, edit tx: Tx, plant_id: Str, planned: [Planned]) {
  key = add(edit db, edit tx, plant_id, :claimed(planned.map(it => it.stage)))
  db.first_plans.insert(key, Private(tx.user_id, FirstPlan { stages: planned }))
}

// Returns the new entry's key.
fn add(edit db: State, edit tx: Tx, plant_id: Str, event: Event) -> (Text, Text) {
  key: (Text, Text) = (plant_id, tx.new_id())
  db.journal.insert(key, state.Entry { at: tx.now, author_id: tx.user_id, event })
  key
}

// `earlier` is the cursor for the page of entries before these, if there are any.
pub data JournalPage { entries: List<Entry>, earlier: Text? }

// Gives the newest first.
export query entries(user: User, db: State, plant_id: Text, cursor: Text = "") -> JournalPage {
  page = access.journal_of(db, user, plant_id, cursor)
  JournalPage {
    entries: page.items.map(((key, saved)) => shown(db, user, key, saved)),
    earlier: page.next,
  }
}

fn shown(db: State, user: User, key: (Text, Text), saved: state.Entry) -> Entry {
  Entry {
    at: saved.at,
    author: account.name_of(db, saved.author_id),
    event: saved.event,
    planned: access.first_plan(db, user, key),
  }
}

// Whoever looks after the plant and its artists each get the note as a notice.
export mutation write(user: User, edit db: State, edit tx: Tx, plant_id: Text, note: Note) {
  carers = access.carers(tx.members, access.plant(db, user, plant_id))
  artists = Stage.all.filter_map(stage => access.claim_on(db, user, plant_id, stage)?.artist_id)
  record(edit db, edit tx, plant_id, :wrote(note))
  text = "{account.name_of(db, user.id)} wrote: {note}"
  notices.spread(edit db, edit tx, carers + artists, plant_id, none, text)
}
