// Who may see and do what. Queries and mutations get their rows from these functions, and don't
// test the user themselves.
import calls
import server/backend { Tx, User }
import server/members { Members }
import server/private_rows { Private }
import server/store
import ../share/events { Planned }
import ../share/matching { Status }
import ../share/plan { Pace, Workload, usual_pace }
import ../share/season { Stage }
import ../share/weeks { Span, Week }
import ./brief
import ./roles { Role }
import ./state { ChosenPace, Claim, Entry, Notice, Plant, State, Tray, Visit, claim_key }
import ./workloads

// Other people can make a journal or someone's notices grow without end, so no call reads them all.
const most_rows_read = 50

fn is_staff(user: User) -> Bool { user.role >= Role.gardener.rank() }
fn is_coordinator(user: User) -> Bool { user.role >= Role.coordinator.rank() }

// Who may see an artist's visits, pace and plan. The claims below each say it for themselves, so
// that they'd notice a slip here.
fn is_artist_or_staff(user: User, artist_id: Str) -> Bool { artist_id == user.id or is_staff(user) }

// This reads the saved role, since a `User` keeps the one that they had when their request began.
// The library stops a change whose caller has been demoted since, but not one who's been promoted.
pub fn check_is_illustrator(tx: Tx) {
  if tx.members.get(tx.user_id)?.role != Role.illustrator.rank() {
    fail calls.forbidden("Only an illustrator can do that.")
  }
}

// ## Plants

// Everyone who is signed in may see every plant.
pub fn plants(db: State, _user: User) -> List<(Text, Plant)> { db.plants.all().to_list() }

pub fn plant(db: State, _user: User, id: Str) -> Plant {
  db.plants.get(id) else fail calls.not_found("That plant has been withdrawn.")
}

pub fn looks_after(user: User, saved: Plant) -> Bool {
  is_coordinator(user) or (is_staff(user) and saved.gardener_id == user.id)
}

pub fn plant_to_look_after(db: State, user: User, id: Str) -> Plant {
  saved = plant(db, user, id)
  if looks_after(user, saved) { return saved }
  fail calls.forbidden("Only this plant's gardener or a coordinator can do that.")
}

pub fn may_hand_over(user: User) -> Bool { is_coordinator(user) }

pub fn plant_to_hand_over(db: State, user: User, id: Str) -> Plant {
  if not may_hand_over(user) {
    fail calls.forbidden("Only a coordinator can hand a plant on.")
  }

  plant(db, user, id)
}

pub fn can_look_after_plants(accounts: Members, id: Str) -> Bool {
  member = accounts.get(id) else return false
  not member.disabled and member.role >= Role.gardener.rank()
}

// The ids of those who get a plant's news: its gardener, or the coordinators while it needs one.
pub fn carers(accounts: Members, saved: Plant) -> List<Text> {
  if can_look_after_plants(accounts, saved.gardener_id) { return [saved.gardener_id] }
  accounts.list().items
    .filter(member => not member.disabled and member.role >= Role.coordinator.rank())
    .map(member => member.id)
}

// Whichever gardener walks past a plant may be the first to see that it's running early or late.
pub fn plant_to_revise(db: State, user: User, id: Str) -> Plant {
  if not is_staff(user) {
    fail calls.forbidden("Only a gardener can revise a plant's dates.")
  }

  plant(db, user, id)
}

pub fn check_may_offer(user: User) {
  if not is_staff(user) { fail calls.forbidden("Only a gardener can offer a plant.") }
}

// Gives the newest first, each with its key. The first cursor is "", and each page's `next` is the
// one after it.
pub fn journal_of(
  db: State,
  user: User,
  plant_id: Str,
  cursor: Str,
) -> store.Page<((Text, Text), Entry)> {
  claim if succeeds { result.items.size <= most_rows_read }

  _ = plant(db, user, plant_id)
  newest_first = db.journal.all().under(plant_id).reversed()
  newest_first.page(cursor, most_rows_read, (key, entry) => some((copy key, copy entry)))
}

// The id of whoever offered a plant.
pub fn first_gardener(db: State, _user: User, plant_id: Str) -> Text {
  oldest = db.journal.all().under(plant_id).limit(1).values()
  oldest.first()?.author_id else panic("a journal begins with its plant's offer")
}

// ## Claims

// Everyone who is signed in may see who has each stage.
pub fn claim_on(db: State, _user: User, plant_id: Str, stage: Stage) -> Claim? {
  db.claims.get(claim_key(plant_id, stage))
}

pub fn all_claims(db: State, _user: User) -> List<Claim> { db.claims.all().values() }

pub table ClaimAction | refusal: Str {
  release             | "Only its artist, the plant's gardener or a coordinator can release a claim."
  draw                | "Only the artist who claimed a stage can record its drawing."
  take_back           | "Only its artist or a coordinator can take back a drawing."
  remove_picture      | "Only its artist or a coordinator can remove a picture."
}

pub fn may(action: ClaimAction, user: User, saved: Plant, held: Claim) -> Bool {
  if held.artist_id == user.id { return true }
  match action {
    :release => looks_after(user, saved)
    :draw => false
    :take_back | :remove_picture => is_coordinator(user)
  }
}

pub fn claim_to(action: ClaimAction, db: State, user: User, plant_id: Str, stage: Stage) -> Claim {
  saved = plant(db, user, plant_id)
  held = claim_on(db, user, plant_id, stage)
    else fail calls.not_found("The claim on the {stage.name} has been released.")
  if not may(action, user, saved, held) { fail calls.forbidden(action.refusal) }
  held
}

// ## Visits
// These say when someone will be away from home, so only they and the staff may see them.

pub fn check_may_see_all_visits(user: User) {
  if not is_staff(user) {
    fail calls.forbidden("Only the garden's staff can see everyone's visits.")
  }
}

pub fn visits_of(db: State, user: User, artist_id: Str) -> List<Visit> {
  claim if not result.is_empty() { artist_id == user.id or user.role >= Role.gardener.rank() }
  claim if artist_id == user.id or user.role >= Role.gardener.rank() {
    result == brief.visits(db, artist_id)
  }

  if not is_artist_or_staff(user, artist_id) { return [] }
  saved_visits(db, artist_id)
}

fn saved_visits(db: State, artist_id: Str) -> List<Visit> {
  stored = db.itineraries.get(artist_id) else return []
  stored.read(private_rows.read_as(artist_id))?.visits else []
}

pub fn own_weeks(db: State, user: User) -> List<Span> {
  visits_of(db, user, user.id).map(visit => visit.weeks)
}

pub fn user_can_see(db: State, user: User, stage: Span, this_week: Week) -> Bool {
  claim result == brief.sees(db, user.id, stage, this_week)

  matching.can_see(stage, own_weeks(db, user), this_week)
}

pub fn own_visit(db: State, user: User, id: Str) -> Visit {
  visits_of(db, user, user.id).first_where(visit => visit.id == id)
    else fail calls.not_found("That visit has been removed.")
}

// Anyone may learn whether an artist can see a stage. Never pass this weeks that another
// illustrator chose, since they could then work out the visits one week at a time. main.stet
// lists who may call it.
pub fn can_see(db: State, artist_id: Str, stage: Span, this_week: Week) -> Bool {
  claim result == brief.sees(db, artist_id, stage, this_week)

  matching.can_see(stage, saved_visits(db, artist_id).map(visit => visit.weeks), this_week)
}

pub fn status(db: State, claimed: Claim?, stage: Span, this_week: Week) -> Status {
  claim result == brief.status(db, claimed, stage, this_week)

  held = claimed else return matching.unclaimed_status(stage, this_week)
  visits = saved_visits(db, held.artist_id).map(visit => visit.weeks)
  matching.claimed_status(stage, held.is_drawn(), visits, this_week)
}

// The ids of the artists who have a visit that isn't over.
pub fn coming_artists(db: State, this_week: Week) -> List<Text> {
  claim result == brief.who_sees(db, weeks.onward(this_week), this_week)

  db.names.all().keys().filter(id => can_see(db, id, weeks.onward(this_week), this_week))
}

// ## Paces and plans
// Only the artist and the staff may see these.

pub fn own_pace(db: State, user: User) -> Pace { pace_of(db, user.id, stored => own(user, stored)) }

// The caller looks inside the row, so that `own_pace` needs no right to read anyone else's.
fn pace_of(db: State, artist_id: Str, open: fn(Private<ChosenPace>) -> ChosenPace?) -> Pace {
  stored = db.paces.get(artist_id) else return usual_pace
  open(stored)?.stages else usual_pace
}

pub fn workload_of(db: State, user: User, artist_id: Str, this_week: Week) -> Workload? {
  claim (result is not none) == (artist_id == user.id or user.role >= Role.gardener.rank())

  if not is_artist_or_staff(user, artist_id) { return none }
  saved_workload(db, artist_id, this_week)
}

pub fn workload(db: State, user: User, artist_id: Str, this_week: Week) -> Workload {
  workload_of(db, user, artist_id, this_week)
    else fail calls.forbidden("Only the garden's staff can see another artist's plan.")
}

// The weeks that go with a journal's entry. There are none for anyone who may not see that plan.
pub fn first_plan(db: State, user: User, key: (Text, Text)) -> List<Planned> {
  claim if user.role >= Role.gardener.rank() and db.first_plans.row(key) is some(saved) {
    identical(result, brief.first_plan(db, saved.owner, key))
  } else {
    identical(result, brief.first_plan(db, user.id, key))
  }

  stored = db.first_plans.get(key) else return []
  if not is_artist_or_staff(user, stored.owner) { return [] }
  stored.read(private_rows.read_as(stored.owner))?.stages else []
}

// It's false for anyone who may not see that artist's plan.
pub fn has_no_week(
  db: State,
  user: User,
  artist_id: Str,
  plant_id: Str,
  stage: Stage,
  this_week: Week,
) -> Bool {
  claim result == brief.has_no_week(db, user, artist_id, plant_id, stage, this_week)

  theirs = workload_of(db, user, artist_id, this_week) else return false
  not theirs.plan().has_week_for(plant_id, stage)
}

// This doesn't ask who is looking. main.stet lets only `workload_of` and State's rules call it.
pub fn saved_workload(db: State, artist_id: Str, this_week: Week) -> Workload {
  claim identical(result, brief.workload(db, artist_id, this_week))

  pace = pace_of(db, artist_id, stored => stored.read(private_rows.read_as(artist_id)))
  visits = saved_visits(db, artist_id).map(visit => visit.weeks)
  workloads.assemble(db, artist_id, pace, visits, this_week)
}

// ## Notices

// Gives the newest few, newest first, each with its id.
pub fn own_notices(db: State, user: User, tray: Tray) -> List<(Text, Notice)> {
  claim result.size <= most_rows_read

  in_tray = db.notices.all_with_key(it => it.tray, (user.id, tray.name))
  newest = in_tray.reversed().limit(most_rows_read).to_list()
  newest.map(((key, stored)) => (key.1, own(user, stored) else panic("a tray has one owner")))
}

pub fn count_own_notices(db: State, user: User, tray: Tray) -> Int {
  db.notices.count_by(it => it.tray, (user.id, tray.name))
}

pub fn own_notice(db: State, user: User, id: Str) -> Notice? {
  stored = try db.notices.get((user.id, id))
  own(user, stored)
}

pub fn own<T>(user: User, stored: Private<T>) -> read T? {
  from stored

  claim if result is not none { stored.owner == user.id }

  stored.read(private_rows.read_as(user.id))
}
