// What the server saves. Rows are held in memory, and each change is synced to a log on disk before
// the reply is sent.
import time
import server/attachments
import server/backend_uploads { SavedFile }
import server/members
import server/private_rows { Private }
import server/saved_state
import server/store
import ../share/description { Details }
import ../share/events { Event, Planned }
import ../share/plan { Pace }
import ../share/season { Season, Stage }
import ../share/weeks { Span, Week }
import ./roles { Role }
import ./rules

// A form shows the message that follows each `where`.
pub type UserName = Text
  where not it.is_blank() and it.char_count() <= 100, "Enter a name of up to 100 characters."

pub data Plant { gardener_id: Text, details: Details, season: Season }

// An artist's hold on one stage of one plant. It stays when the stage has been drawn.
pub data Claim {
  artist_id: Text,
  drawn_in: Week? = none,
  picture: Picture? = none,

  // The stage's first expected week as it was then. For older rows, see date_old_claims.
  first_when_claimed: Week? = none,
}

pub data ClaimIndexes { artist: store.Index<Text> }

pub ClaimIndexes is store.Indexes<(Text, Text), Claim> {
  fn add_keys(edit self, _key: (Text, Text), held: Claim) { @artist.add(held.artist_id) }
}

// Each upload gets a new id, so that a page can tell when a picture has been replaced.
pub data Picture { id: Text, file: SavedFile }

pub fn Claim.is_drawn(self) -> Bool { @drawn_in is not none }

// A stage has only one key, so there's nowhere to put a second artist.
pub fn claim_key(plant_id: Str, stage: Stage) -> (Text, Text) { (plant_id, stage.name) }

pub fn stage_of(key: (Text, Text)) -> Stage? {
  // The rules and the code both call this, so only this claim would notice a slip in it.
  claim every stage: Stage { (result == stage) == (claim_key(key.0, stage) == key) }

  Stage.all.first_where(it => it.name == key.1)
}

pub data Entry { at: Moment, author_id: Text, event: Event }

pub data EntryIndexes { author_and_day: store.Index<(Text, time.Date)> }

pub EntryIndexes is store.Indexes<(Text, Text), Entry> {
  fn add_keys(edit self, _key: (Text, Text), entry: Entry) {
    @author_and_day.add((entry.author_id, time.date(entry.at)))
  }
}

// The weeks of a claim's entry. They're apart from it, since anyone may read a journal, but only
// the artist and the staff may see a plan.
pub data FirstPlan { stages: List<Planned> }

pub data Visit { id: Text, weeks: Span }

// All of one illustrator's visits, earliest first.
pub data Itinerary { visits: List<Visit> }

// This is apart from the itinerary, which the staff can clear.
pub data ChosenPace { stages: Pace }

// It keeps the plant's name, so that it still makes sense if the plant is withdrawn.
pub data Notice {
  at: Moment,
  plant_id: Text,
  plant_name: Text,
  text: Text,
  is_urgent: Bool,
  is_read: Bool = false,
  stage: Stage? = none,  // It's none if the notice is about the whole plant.
}

// Unread notices are in two trays, so that a pile of routine ones can't hide one that's urgent.
pub type Tray = urgent | routine | already_read

// Any code can search an index, so this tells it how many notices someone has in each tray.
// privacy.stet and access.tests check that no reply passes that on.
pub data NoticeIndexes { tray: store.Index<(Text, Text)> }

pub NoticeIndexes is store.Indexes<(Text, Text), Private<Notice>> {
  fn add_keys(edit self, _key: (Text, Text), stored: Private<Notice>) {
    notice = stored.read_for_index(@tray)
    @tray.add((stored.owner, tray_for(notice.is_read, notice.is_urgent).name))
  }
}

table tray_for(is_read: Bool, is_urgent: Bool) -> Tray {
  true  | _     => :already_read
  false | true  => :urgent
  false | false => :routine
}

pub type State {
  // By user id. Show these to others, and not email addresses.
  pub names: store.Table<Text, UserName> = store.Table(),
  pub plants: store.Table<Text, Plant> = store.Table(),  // by id

  // By claim_key.
  pub claims: store.Table<(Text, Text), Claim, store.InMemory, ClaimIndexes> = store.Table(),

  // By plant, and then by id.
  pub journal: store.Table<(Text, Text), Entry, store.InMemory, EntryIndexes> = store.Table(),

  // By their entry's key. The entry for an older claim has none.
  pub first_plans: store.Table<(Text, Text), Private<FirstPlan>> = store.Table(),
  pub itineraries: store.Table<Text, Private<Itinerary>> = store.Table(),  // by user id
  pub paces: store.Table<Text, Private<ChosenPace>> = store.Table(),       // by user id

  // By user id, and then by id.
  pub notices: store.Table<(Text, Text), Private<Notice>, store.InMemory, NoticeIndexes> =
    store.Table(),
}

pub State is store.Tables

// The first week in which the stage that has this claim_key is expected.
pub fn State.first_week(self, key: (Text, Text)) -> Week? {
  plant = try @plants.get(key.0)
  plant.season.weeks(try stage_of(key)).first
}

// For each artist.
pub const most_pictures = 1_000

pub fn State.count_pictures(self, artist_id: Str) -> Int {
  @claims.all_with_key(it => it.artist, artist_id).values().count(held => held.picture is not none)
}

pub const database = saved_state.Database<State>.new()

// Users sign in with an email address that they've shown is theirs. Their session is in a cookie.
pub const store_options: saved_state.Options = saved_state.Options {
  members: members.Options {
    token_transport: :cookie,
    names: :confirmed_emails,
    // This lets one coordinator remove another who has left.
    top_role: Role.coordinator.rank(),
  },
  files: attachments.Options {
    max_bytes_per_owner: 1_000_000_000,
    max_files_per_owner: most_pictures,
  },
}

pub State is saved_state.Stored {
  keeps_members = true
  keeps_jobs = true
  keeps_files = true
  staff_role = Role.gardener.rank()  // The lowest rank for an export that takes `Staff`.

  // This runs after every change, whichever mutation, job or sign-up made it.
  fn rules(before: State, after: State, edit tx: saved_state.Tx) {
    // A new table won't compile until it's listed here, as a reminder to give it a rule.
    State {
      names: _,
      plants: _,
      claims: _,
      journal: _,
      first_plans: _,
      itineraries: _,
      paces: _,
      notices: _,
    } = after

    rules.check_people(before, after, edit tx)
    rules.check_plants(before, after, edit tx)
    rules.check_claims(before, after, edit tx)
    rules.check_pictures(before, after, edit tx)
    rules.check_journals(before, after, edit tx)
    rules.check_visits(before, after, edit tx)
    rules.check_plans(before, after, edit tx)
    rules.check_notices(before, after, edit tx)

    // It's each mutation that has to prove those functions' `proved require` lines. They're only
    // passed on to it by a function that has such a line itself (Stet's SPEC, 18.2).
    proved require true
  }

  // A new release also tests this on the rows that it starts with.
  fn invariants(before: State, after: State, edit checks: saved_state.Checks) {
    rules.check_invariants(before, after, edit checks)
    proved require true  // as in `rules`
  }
}
