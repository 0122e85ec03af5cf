// What the server saves, and the rules that it follows. Rows are held in memory, and each change is
// synced to a log on disk before the reply is sent.
import time
import server/attachments
import server/backend_uploads { SavedFile }
import server/members
import server/private_rows { Private }
import server/saved_state
import server/store
import ../share/description { Details }
import ../share/events { Event, Planned }
import ../share/plan { Pace }
import ../share/season { Season, Stage }
import ../share/weeks { Span, Week }
import ./roles { Role }
import ./rules

// A form shows the message that follows each `where`.
pub type UserName = Text
  where not it.is_blank() and it.char_count() <= 100, "Enter a name of up to 100 characters."

pub data Plant { gardener_id: Text, details: Details, season: Season }

// An artist's hold on one stage of one plant. It stays when the stage has been drawn.
pub data Claim {
  artist_id: Text,
  drawn_in: Week? = none,
  picture: Picture? = none,

  // The stage's first expected week as it was then. For older rows, see date_old_claims.
  first_when_claimed: Week? = none,
}

pub data ClaimIndexes { artist: store.Index<Text> }

pub ClaimIndexes is store.Indexes<(Text, Text), Claim> {
  fn add_keys(edit self, _key: (Text, Text), held: Claim) { @artist.add(held.artist_id) }
}

// Each upload gets a new id, so that a page can tell when a picture has been replaced.
pub data Picture { id: Text, file: SavedFile }

pub fn Claim.is_drawn(self) -> Bool { @drawn_in is not none }

// A stage has only one key, so there's nowhere to put a second artist.
pub fn claim_key(plant_id: Str, stage: Stage) -> (Text, Text) { (plant_id, stage.name) }

pub data Entry { at: Moment, author_id: Text, event: Event }

pub data EntryIndexes { author_and_day: store.Index<(Text, time.Date)> }

pub EntryIndexes is store.Indexes<(Text, Text), Entry> {
  fn add_keys(edit self, _key: (Text, Text), entry: Entry) {
    @author_and_day.add((entry.author_id, time.date(entry.at)))
  }
}

// The weeks of a claim's entry. They're apart from it, since anyone may read a journal, but only
// the artist and the staff may see a plan.
pub data FirstPlan { stages: List<Planned> }

pub data Visit { id: Text, weeks: Span }

// All of one illustrator's visits, earliest first.
pub data Itinerary { visits: List<Visit> }

// This is apart from the itinerary, which the staff can clear.
pub data ChosenPace { stages: Pace }

// It keeps the plant's name, so that it still makes sense if the plant is withdrawn.
pub data Notice {
  at: Moment,
  plant_id: Text,
  plant_name: Text,
  text: Text,
  is_urgent: Bool,
  is_read: Bool = false,
  stage: Stage? = none,  // It's none if the notice is about the whole plant.
}

// Unread notices are in two trays, so that a pile of routine ones can't hide one that's urgent.
pub type Tray = urgent | routine | already_read

// Any code can search an index, so this tells it how many notices someone has in each tray.
// privacy.stet and access.tests check that no reply passes that on.
pub data NoticeIndexes { tray: store.Index<(Text, Text)> }

pub NoticeIndexes is store.Indexes<(Text, Text), Private<Notice>> {
  fn add_keys(edit self, _key: (Text, Text), stored: Private<Notice>) {
    notice = stored.read_for_index(@tray)
    @tray.add((stored.owner, tray_for(notice.is_read, notice.is_urgent).name))
  }
}

table tray_for(is_read: Bool, is_urgent: Bool) -> Tray {
  true  | _     => :already_read
  false | true  => :urgent
  false | false => :routine
}

pub type State {
  // By user id. Show these to others, and not email addresses.
  pub names: store.Table<Text, UserName> = store.Table(),
  pub plants: store.Table<Text, Plant> = store.Table(),  // by id

  // By claim_key.
  pub claims: store.Table<(Text, Text), Claim, store.InMemory, ClaimIndexes> = store.Table(),

  // By plant, and then by id.
  pub journal: store.Table<(Text, Text), Entry, store.InMemory, EntryIndexes> = store.Table(),

  // By their entry's key. The entry for an older claim has none.
  pub first_plans: store.Table<(Text, Text), Private<FirstPlan>> = store.Table(),
  pub itineraries: store.Table<Text, Private<Itinerary>> = store.Table(),  // by user id
  pub paces: store.Table<Text, Private<ChosenPace>> = store.Table(),       // by user id

  // By user id, and then by id.
  pub notices: store.Table<(Text, Text), Private<Notice>, store.InMemory, NoticeIndexes> =
    store.Table(),
}

pub State is store.Tables

// The first week in which the stage that has this claim_key is expected.
pub fn State.first_week(self, key: (Text, Text)) -> Week? {
  plant = try @plants.get(key.0)
  stage = try Stage.all.first_where(it => it.name == key.1)
  plant.season.weeks(stage).first
}

// For each artist.
pub const most_pictures = 1_000

pub fn State.count_pictures(self, artist_id: Str) -> Int {
  @claims.all_with_key(it => it.artist, artist_id).values().count(held => held.picture is not none)
}

pub const database = saved_state.Database<State>.new()

// Users sign in with an email address that they've shown is theirs. Their session is in a cookie.
pub const store_options: saved_state.Options = saved_state.Options {
  members: members.Options {
    token_transport: :cookie,
    names: :confirmed_emails,
    // This lets one coordinator remove another who has left.
    top_role: Role.coordinator.rank(),
  },
  files: attachments.Options {
    max_bytes_per_owner: 1_000_000_000,
    max_files_per_owner: most_pictures,
  },
}

pub State is saved_state.Stored {
  keeps_members = true
  keeps_jobs = true
  keeps_files = true
  staff_role = Role.gardener.rank()  // The lowest rank for an export that takes `Staff`.

  // This runs after every change, whichever mutation, job or sign-up made it. If a rule is broken,
  // nothing is saved. `stet prove` shows that no mutation can break one that's `proved`.
  fn rules(before: State, after: State, edit tx: saved_state.Tx) {
    // A new table won't compile until it's listed here, as a reminder to give it a rule.
    State {
      names: _,
      plants: _,
      claims: _,
      journal: _,
      first_plans: _,
      itineraries: _,
      paces: _,
      notices: _,
    } = after

    tx.guard_rule("only staff can set someone else's name", rules.names_are_own(before, after, tx))

    kept_accounts =
      tx.keeps_rule("only staff add an account", rules.accounts_are_invited(before, after, tx))
    proved require kept_accounts

    kept_names =
      tx.keeps_rule("nobody is given another's name", rules.new_names_are_free(before, after, tx))
    proved require kept_names

    // Plants
    kept_plants =
      tx.keeps_rule("only staff offer or change plants", rules.plants_are_staffs(before, after, tx))
    proved require kept_plants

    kept_gardeners = tx.keeps_rule(
      "only a plant's gardener or a coordinator describes or withdraws it, and a coordinator hands it on",
      rules.plants_keep_gardeners(before, after, tx),
    )
    proved require kept_gardeners

    kept_handovers = tx.keeps_rule(
      "a plant is handed only to enabled staff, who are told, and that's on the record",
      rules.handovers_are_announced(before, after, tx),
    )
    proved require kept_handovers

    // Claims and drawings
    kept_artists = tx.keeps_rule(
      "a stage that has an artist is never given to another",
      rules.stages_keep_artists(before, after),
    )
    proved require kept_artists

    kept_revisions = tx.keeps_rule(
      "revised dates leave every claim and drawing as it was",
      rules.revisions_spare_claims(before, after),
    )
    proved require kept_revisions

    kept_reach = tx.keeps_rule(
      "artists claim only for themselves, and only what they can see",
      rules.claims_are_within_reach(before, after, tx),
    )
    proved require kept_reach

    kept_from_life = tx.keeps_rule(
      "a drawing is recorded by its artist, for a week that they were here",
      rules.drawings_are_from_life(before, after, tx),
    )
    proved require kept_from_life

    kept_in_season = tx.keeps_rule(
      "no drawing is recorded more than four weeks early",
      rules.drawings_are_not_early(before, after),
    )
    proved require kept_in_season

    kept_first_weeks = tx.keeps_rule(
      "a claim keeps the first week that its stage had when it was made",
      rules.claims_keep_first_weeks(before, after),
    )
    proved require kept_first_weeks

    kept_pictures = tx.keeps_rule(
      "only its artist adds a picture, and only they or a coordinator remove it",
      rules.pictures_are_own(before, after, tx),
    )
    proved require kept_pictures

    // The store would refuse one more by itself, but in words that blame the site.
    kept_picture_limit = tx.keeps_rule(
      "no picture is added past its artist's limit",
      rules.pictures_are_rationed(before, after),
    )
    proved require kept_picture_limit

    kept_drawings = tx.keeps_rule(
      "only its artist or a coordinator takes back a drawing",
      rules.drawings_last(before, after, tx),
    )
    proved require kept_drawings

    kept_releases = tx.keeps_rule(
      "only its artist, its gardener or a coordinator releases a claim",
      rules.releases_are_allowed(before, after, tx),
    )
    proved require kept_releases

    kept_claimed_plants = tx.keeps_rule(
      "a plant that has a claim isn't withdrawn",
      rules.claimed_plants_stay(before, after),
    )
    proved require kept_claimed_plants

    // Journals, visits, paces and notices
    kept_journal =
      tx.keeps_rule("a journal is never rewritten", rules.journals_only_grow(before, after, tx))
    proved require kept_journal

    kept_record = tx.keeps_rule(
      "each claim, release, drawing and take-back is on the record",
      rules.claims_are_recorded(before, after),
    )
    proved require kept_record

    tx.guard_rule(
      "an illustrator adds only so much to the journals in a day",
      rules.entries_are_rationed(before, after, tx),
      message: "You've made too many changes today. Try again tomorrow.",
    )

    kept_visits =
      tx.keeps_rule("only an artist enters their visits", rules.visits_are_own(before, after, tx))
    proved require kept_visits

    kept_visitors = tx.keeps_rule(
      "nobody on the staff is given a visit",
      rules.visitors_are_illustrators(before, after, tx),
    )
    proved require kept_visitors

    tx.guard_rule(
      "visits are cleared only for someone who has left or joined the staff",
      rules.illustrators_keep_visits(before, after, tx),
    )

    kept_paces =
      tx.keeps_rule("only an artist sets their pace", rules.paces_are_own(before, after, tx))
    proved require kept_paces

    kept_room =
      tx.keeps_rule("no new claim overbooks its artist", rules.claims_have_room(before, after, tx))
    proved require kept_room

    kept_first_plans = tx.keeps_rule(
      "a claim's entry has the weeks that its artist's plan gave",
      rules.entries_have_planned_weeks(before, after, tx),
    )
    proved require kept_first_plans

    kept_entry_weeks = tx.keeps_rule(
      "an entry's weeks come and go with it, and never change",
      rules.entries_keep_weeks(before, after),
    )
    proved require kept_entry_weeks

    kept_release_news = tx.keeps_rule(
      "an artist is told when someone else releases their claim",
      rules.releases_are_announced(before, after, tx),
    )
    proved require kept_release_news

    kept_take_back_news = tx.keeps_rule(
      "an artist is told when someone else takes back their drawing",
      rules.take_backs_are_announced(before, after, tx),
    )
    proved require kept_take_back_news

    kept_picture_news = tx.keeps_rule(
      "an artist is told when someone else removes their picture, and that's on the record",
      rules.removals_are_announced(before, after, tx),
    )
    proved require kept_picture_news

    kept_revision_news = tx.keeps_rule(
      "an artist is told when their undrawn stage moves",
      rules.revisions_are_announced(before, after, tx),
    )
    proved require kept_revision_news

    kept_plan_news = tx.keeps_rule(
      "an artist is told when revised dates take away a claim's week",
      rules.lost_weeks_are_announced(before, after, tx),
    )
    proved require kept_plan_news

    kept_gardeners_news = tx.keeps_rule(
      "a note or a stage that's given up reaches the gardener, or else the coordinators",
      rules.gardeners_are_told(before, after, tx),
    )
    proved require kept_gardeners_news

    kept_notices =
      tx.keeps_rule("only its reader can change a notice", rules.notices_are_own(before, after, tx))
    proved require kept_notices
  }

  // A new release also tests this on the rows that it starts with.
  fn invariants(before: State, after: State, edit checks: saved_state.Checks) {
    kept_plants =
      checks.keeps_rule("every claim's plant exists", rules.claims_have_plants(before, after))
    proved require kept_plants

    kept_pictures = checks.keeps_rule(
      "a picture is an image file, on a stage that has been drawn",
      rules.pictures_are_of_drawings(before, after),
    )
    proved require kept_pictures
  }
}
