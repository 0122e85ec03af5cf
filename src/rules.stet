// What each of State's rules means. Each function compares the State before a change with the State
// after it, and says whether the change kept the rule.
import time
import server/private_rows { Private }
import server/saved_state { Tx }
import ../share/plan { Plan }
import ../share/season { Stage }
import ../share/weeks
import ./access
import ./names
import ./roles { Role }
import ./state { Notice, State, claim_key, most_pictures }

fn is_staff(tx: Tx) -> Bool { tx.role >= Role.gardener.rank() }
fn is_coordinator(tx: Tx) -> Bool { tx.role >= Role.coordinator.rank() }

fn is_on_staff(tx: Tx, id: Str) -> Bool {
  tx.members.get(id) is some(member) and not member.disabled and member.role >= Role.gardener.rank()
}

pub fn names_are_own(before: State, after: State, tx: Tx) -> Bool {
  is_staff(tx) or after.names.all_changes(before.names, (id, _, _) => id == tx.user_id)
}

// Each account gets its name as it's made. The one from ADMIN_EMAIL is made as a coordinator.
pub fn accounts_are_invited(before: State, after: State, tx: Tx) -> Bool {
  is_staff(tx) or after.names.all_changes(before.names, (_, was, _) => was is not none)
}

// Older data can have namesakes. So can the coordinator from ADMIN_EMAIL, which is the only account
// that `accounts_are_invited` lets add itself.
pub fn new_names_are_free(before: State, after: State, tx: Tx) -> Bool {
  after.names.all_changes(before.names, (id, was, now) => {
    name = now else return true
    if was is none and id == tx.user_id { return true }
    after.names.all()
      .to_list()
      .all(((other_id, other)) => { other_id == id or not names.are_same(other, name) })
  })
}

// ## Plants

pub fn plants_are_staffs(before: State, after: State, tx: Tx) -> Bool {
  after.plants.all_changes(before.plants, (_, _, _) => is_staff(tx))
}

// Any gardener may revise a plant's dates, so this leaves out its season.
pub fn plants_keep_gardeners(before: State, after: State, tx: Tx) -> Bool {
  after.plants.all_changes(before.plants, (_, old_plant, new_plant) => {
    was = old_plant else return new_plant?.gardener_id == tx.user_id
    is_in_charge = was.gardener_id == tx.user_id or is_coordinator(tx)
    now = new_plant else return is_in_charge
    (now.gardener_id == was.gardener_id or is_coordinator(tx))
      and (now.details == was.details or is_in_charge)
  })
}

pub fn handovers_are_announced(before: State, after: State, tx: Tx) -> Bool {
  after.plants.all_changes(before.plants, (id, old_plant, new_plant) => {
    was = old_plant else return true
    now = new_plant else return true
    now.gardener_id == was.gardener_id
      or (is_on_staff(tx, now.gardener_id)
        and has_new_entry(before, after, id)
        and knows(before, after, tx, now.gardener_id)
        and all_news_is_about(before, after, id))
  })
}

// ## Claims and drawings

pub fn stages_keep_artists(before: State, after: State) -> Bool {
  after.claims.all_changes(before.claims, (_, was, now) => {
    was is none or now is none or was?.artist_id == now?.artist_id
  })
}

// A change that revises any dates can't touch any claim, and a drawing is part of its claim.
pub fn revisions_spare_claims(before: State, after: State) -> Bool {
  keeps_dates = after.plants.all_changes(before.plants, (_, was, now) => {
    was is none or now is none or was?.season == now?.season
  })

  keeps_dates or after.claims.all_changes(before.claims, (_, _, _) => false)
}

pub fn claims_are_within_reach(before: State, after: State, tx: Tx) -> Bool {
  after.claims.all_changes(before.claims, (key, was, now) => {
    if was is not none { return true }
    plant = before.plants.get(key.0) else return false
    now?.artist_id == tx.user_id and Stage.all.any(stage => {
      stage.name == key.1
        and access.can_see(before, tx.user_id, plant.season.weeks(stage), weeks.at(tx.now))
    })
  })
}

pub fn drawings_are_from_life(before: State, after: State, tx: Tx) -> Bool {
  after.claims.all_changes(before.claims, (_, was, now) => {
    week = now?.drawn_in else return true
    if was?.drawn_in == week { return true }
    now?.artist_id == tx.user_id
      and week <= weeks.at(tx.now)
      and access.can_see(before, tx.user_id, weeks.single(week), week)
  })
}

pub fn drawings_are_not_early(before: State, after: State) -> Bool {
  after.claims.all_changes(before.claims, (key, was, now) => {
    week = now?.drawn_in else return true
    was?.drawn_in == week
      or (before.first_week(key) is some(first) and first - week <= 4)
      or (was?.first_when_claimed is some(first) and first - week <= 4)
  })
}

pub fn claims_keep_first_weeks(before: State, after: State) -> Bool {
  after.claims.all_changes(before.claims, (key, was, now) => {
    held = now else return true
    if was?.first_when_claimed is some(first) { return held.first_when_claimed == first }
    held.first_when_claimed == before.first_week(key)
      or (was is not none and held.first_when_claimed is none)
  })
}

pub fn drawings_last(before: State, after: State, tx: Tx) -> Bool {
  after.claims.all_changes(before.claims, (_, was, now) => {
    held = was else return true
    if not held.is_drawn() or now?.drawn_in == held.drawn_in { return true }
    now is not none and (held.artist_id == tx.user_id or is_coordinator(tx))
  })
}

pub fn releases_are_allowed(before: State, after: State, tx: Tx) -> Bool {
  after.claims.all_changes(before.claims, (key, was, now) => {
    now is not none
      or was?.artist_id == tx.user_id
      or (is_staff(tx) and before.plants.get(key.0)?.gardener_id == tx.user_id)
      or is_coordinator(tx)
  })
}

// `claims_have_plants` alone would let one change remove a plant together with its claims.
pub fn claimed_plants_stay(before: State, after: State) -> Bool {
  after.plants.all_changes(before.plants, (id, _, now) => {
    now is not none or before.claims.count_under(id) == 0
  })
}

pub fn claims_have_plants(before: State, after: State) -> Bool {
  after.claims.all_changes(before.claims, (key, _, now) => now is none or after.plants.has(key.0))
    and after.plants.all_changes(
      before.plants,
      (id, _, now) => now is not none or after.claims.count_under(id) == 0,
    )
}

// ## Pictures

// A claim that has a picture is drawn, so `drawings_last` keeps it from being removed.
pub fn pictures_are_own(before: State, after: State, tx: Tx) -> Bool {
  after.claims.all_changes(before.claims, (_, was, now) => {
    held = now else return true
    held.picture == was?.picture
      or held.artist_id == tx.user_id
      or (held.picture is none and is_coordinator(tx))
  })
}

pub fn pictures_are_rationed(before: State, after: State) -> Bool {
  after.claims.all_changes(before.claims, (_, was, now) => {
    held = now else return true
    held.picture is none
      or was?.picture is not none
      or after.count_pictures(held.artist_id) <= most_pictures
  })
}

pub fn pictures_are_of_drawings(before: State, after: State) -> Bool {
  are_drawn = after.claims.all_new_values(
    before.claims,
    held => held.picture is none or held.is_drawn(),
    is_sound => is_sound,
  )

  are_images = after.claims.all_new_values(
    before.claims,
    held => held.picture,
    picture => { picture?.file.is_picture() != false },
  )

  are_drawn and are_images
}

// ## Journals

pub fn journals_only_grow(before: State, after: State, tx: Tx) -> Bool {
  after.journal.all_changes(before.journal, (key, was, now) => match now {
    some(entry) => was is none and entry.author_id == tx.user_id
    none => not after.plants.has(key.0)
  })
}

// `removals_are_announced` says when a change to a picture needs an entry.
pub fn claims_are_recorded(before: State, after: State) -> Bool {
  after.claims.all_changes(before.claims, (key, was, now) => {
    (was?.artist_id == now?.artist_id and was?.drawn_in == now?.drawn_in)
      or has_new_entry(before, after, key.0)
  })
}

fn has_new_entry(before: State, after: State, plant_id: Str) -> Bool {
  not after.journal.all_changes(before.journal, (key, was, _) => {
    not (key.0 == plant_id and was is none)
  })
}

const most_entries_a_day = 500

// Entries stay in memory. Whatever an illustrator does that sends a notice also makes an entry, so
// this limits those too.
pub fn entries_are_rationed(before: State, after: State, tx: Tx) -> Bool {
  is_staff(tx) or after.journal.all_changes(before.journal, (_, _, _) => {
    made_today = after.journal.count_by(it => it.author_and_day, (tx.user_id, time.date(tx.now)))
    made_today <= most_entries_a_day
  })
}

// ## Visits

pub fn visits_are_own(before: State, after: State, tx: Tx) -> Bool {
  after.itineraries.all_changes(before.itineraries, (artist_id, _, itinerary) => match itinerary {
    some(saved) => artist_id == tx.user_id and saved.owner == artist_id
    none => is_staff(tx)
  })
}

// These two go by the saved account, since `tx.role` is the role with which the request began.
pub fn visitors_are_illustrators(before: State, after: State, tx: Tx) -> Bool {
  after.itineraries.all_changes(before.itineraries, (artist_id, _, itinerary) => {
    member = tx.members.get(artist_id) else return true
    itinerary is none or member.role < Role.gardener.rank()
  })
}

pub fn illustrators_keep_visits(before: State, after: State, tx: Tx) -> Bool {
  after.itineraries.all_changes(before.itineraries, (artist_id, _, itinerary) => {
    member = tx.members.get(artist_id) else return true
    itinerary is not none or member.disabled or member.role >= Role.gardener.rank()
  })
}

// ## Plans

pub fn paces_are_own(before: State, after: State, tx: Tx) -> Bool {
  after.paces.all_changes(before.paces, (artist_id, _, now) => {
    artist_id == tx.user_id and now?.owner == artist_id
  })
}

fn plan_in(db: State, artist_id: Str, tx: Tx) -> Plan {
  access.saved_workload(db, artist_id, weeks.at(tx.now)).plan()
}

// `claims_are_within_reach` says that a new claim is the caller's own.
pub fn claims_have_room(before: State, after: State, tx: Tx) -> Bool {
  after.claims.all_changes(before.claims, (key, was, _) => {
    if was is not none { return true }
    (earlier, later) = (plan_in(before, tx.user_id, tx), plan_in(after, tx.user_id, tx))
    Stage.all.any(stage => stage.name == key.1 and later.has_week_for(key.0, stage))
      and earlier.slots.all(it => {
        it.week is none or later.has_week_for(it.task.plant_id, it.task.stage)
      })
  })
}

// `journals_only_grow` says that an entry which has changed is new, and is the caller's own.
pub fn entries_have_planned_weeks(before: State, after: State, tx: Tx) -> Bool {
  after.journal.all_changes(before.journal, (key, _, now) => {
    some(:claimed(stages)) = now?.event else return true
    stored = after.first_plans.get(key) else return false
    saved = stored.read(private_rows.read_as(tx.user_id)) else return false
    later = plan_in(after, tx.user_id, tx)
    saved.stages.map(it => it.stage) == stages
      and saved.stages.all(it => later.week_for(key.0, it.stage) == it.week)
  })
}

pub fn entries_keep_weeks(before: State, after: State) -> Bool {
  are_fixed = after.first_plans.all_changes(before.first_plans, (key, _, now) => {
    if now is none { return not after.plants.has(key.0) }
    not before.journal.has(key) and after.journal.get(key)?.event is some(:claimed(_))
  })

  are_fixed and after.journal.all_changes(before.journal, (key, _, now) => {
    now is not none or not after.first_plans.has(key)
  })
}

// A plant's dates bear only on the plans of the artists who have one of its stages.
pub fn lost_weeks_are_announced(before: State, after: State, tx: Tx) -> Bool {
  after.plants.all_changes(before.plants, (id, old_plant, new_plant) => {
    was = old_plant?.season else return true
    now = new_plant?.season else return true
    was == now
      or (holder_keeps_weeks(before, after, tx, id, :bud)
        and holder_keeps_weeks(before, after, tx, id, :flower)
        and holder_keeps_weeks(before, after, tx, id, :fruit))
  })
}

// Whether each claim of this stage's artist that had a week still has one, or else they're told.
fn holder_keeps_weeks(before: State, after: State, tx: Tx, plant_id: Str, stage: Stage) -> Bool {
  held = before.claims.get(claim_key(plant_id, stage)) else return true
  later = plan_in(after, held.artist_id, tx)
  for slot in plan_in(before, held.artist_id, tx).slots {
    if slot.week is none or later.has_week_for(slot.task.plant_id, slot.task.stage) { continue }
    about = claim_key(slot.task.plant_id, slot.task.stage)
    if not is_told(before, after, held.artist_id, about, urgently: true) { return false }
  }

  true
}

// ## Notices

// Whether the change gave this artist a new, unread notice about the claim that has this key.
fn is_told(
  before: State,
  after: State,
  artist_id: Str,
  about: (Text, Text),
  urgently: Bool,
) -> Bool {
  not after.notices.all_changes(before.notices, (key, was, now) => {
    not (key.0 == artist_id and was is none and is_news(now, artist_id, about, urgently))
  })
}

pub fn is_news(
  stored: Private<Notice>?,
  artist_id: Str,
  about: (Text, Text),
  urgently: Bool,
) -> Bool {
  notice = stored?.read(private_rows.read_as(artist_id)) else return false
  notice.plant_id == about.0
    and notice.stage?.name == about.1
    and not notice.is_read
    and (notice.is_urgent or not urgently)
}

pub fn releases_are_announced(before: State, after: State, tx: Tx) -> Bool {
  after.claims.all_changes(before.claims, (key, was, now) => {
    held = was else return true
    now is not none
      or held.artist_id == tx.user_id
      or is_told(before, after, held.artist_id, key, urgently: true)
  })
}

pub fn take_backs_are_announced(before: State, after: State, tx: Tx) -> Bool {
  after.claims.all_changes(before.claims, (key, was, now) => {
    held = was else return true
    is_taken_back = held.is_drawn() and now?.drawn_in is none
    not is_taken_back
      or held.artist_id == tx.user_id
      or is_told(before, after, held.artist_id, key, urgently: true)
  })
}

// As in `pictures_are_own`, a claim that has a picture can't itself be removed.
pub fn removals_are_announced(before: State, after: State, tx: Tx) -> Bool {
  after.claims.all_changes(before.claims, (key, was, now) => {
    held = now else return true
    was?.picture is none
      or held.picture is not none
      or held.artist_id == tx.user_id
      or (is_told(before, after, held.artist_id, key, urgently: true)
        and records_removal(before, after, key))
  })
}

// Whether the change added an entry which says that this claim's picture was removed.
fn records_removal(before: State, after: State, about: (Text, Text)) -> Bool {
  not after.journal.all_changes(before.journal, (key, _, now) => {
    not (key.0 == about.0
      and now?.event is some(:removed_picture(stage, _))
      and stage.name == about.1)
  })
}

pub fn revisions_are_announced(before: State, after: State, tx: Tx) -> Bool {
  moves_are_announced(before, after, tx, :bud)
    and moves_are_announced(before, after, tx, :flower)
    and moves_are_announced(before, after, tx, :fruit)
}

fn moves_are_announced(before: State, after: State, tx: Tx, stage: Stage) -> Bool {
  after.plants.all_changes(before.plants, (id, old_plant, new_plant) => {
    was = old_plant?.season.weeks(stage) else return true
    now = new_plant?.season.weeks(stage) else return true
    held = before.claims.get(claim_key(id, stage)) else return true
    if was == now or held.is_drawn() { return true }
    is_newly_at_risk = access.can_see(before, held.artist_id, was, weeks.at(tx.now))
      and not access.can_see(after, held.artist_id, now, weeks.at(tx.now))
    is_told(before, after, held.artist_id, claim_key(id, stage), urgently: is_newly_at_risk)
  })
}

pub fn gardeners_are_told(before: State, after: State, tx: Tx) -> Bool {
  of_stages_given_up = after.claims.all_changes(before.claims, (key, was, now) => {
    now is not none or was?.artist_id != tx.user_id or reaches_staff(before, after, tx, key.0)
  })

  of_notes = after.journal.all_changes(before.journal, (key, _, now) => {
    now?.event is not some(:wrote(_)) or reaches_staff(before, after, tx, key.0)
  })

  of_stages_given_up and of_notes
}

fn reaches_staff(before: State, after: State, tx: Tx, plant_id: Str) -> Bool {
  plant = before.plants.get(plant_id) else return false
  are_told = if is_on_staff(tx, plant.gardener_id) {
    knows(before, after, tx, plant.gardener_id)
  } else {
    tx.members.list().items.all(member => {
      member.disabled
        or member.role < Role.coordinator.rank()
        or knows(before, after, tx, member.id)
    })
  }

  are_told and all_news_is_about(before, after, plant_id)
}

fn all_news_is_about(before: State, after: State, plant_id: Str) -> Bool {
  after.notices.all_changes(before.notices, (key, _, now) => is_about(now, key.0, plant_id))
}

// Whether this person made the change, or it gave them a notice.
fn knows(before: State, after: State, tx: Tx, reader: Str) -> Bool {
  reader == tx.user_id or after.notices.count_under(reader) > before.notices.count_under(reader)
}

pub fn is_about(stored: Private<Notice>?, reader: Str, plant_id: Str) -> Bool {
  notice = stored?.read(private_rows.read_as(reader)) else return false
  notice.plant_id == plant_id and not notice.is_read
}

pub fn notices_are_own(before: State, after: State, tx: Tx) -> Bool {
  after.notices.all_changes(before.notices, (key, was, now) => {
    now?.owner == key.0 and (was is none or key.0 == tx.user_id)
  })
}
