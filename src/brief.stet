// What the brief's words mean, in terms of the saved rows and single weeks. Claims hold the
// server's answers to these. They share no code with share/matching.stet or access.stet, and have
// to stay that way.
import server/backend { User }
import server/private_rows
import ../share/events { Planned }
import ../share/matching { Fit, Outlook, Status }
import ../share/plan { Task, Workload }
import ../share/season { Season, Stage }
import ../share/weeks { Span, Week }
import ./roles { Role }
import ./state { Claim, State, Visit }

pub spec fn visits(db: State, artist_id: Str) -> [Visit] {
  stored = db.itineraries.row(artist_id) else return []
  itinerary = stored.read(private_rows.read_as(artist_id)) else return []
  itinerary.visits
}

// Whether some week from this one on is in both the stage and one of this artist's own visits.
pub spec fn sees(db: State, artist_id: Str, stage: Span, this_week: Week) -> Bool {
  any visit in visits(db, artist_id) {
    any week: Int {
      this_week <= week
        and stage.first <= week <= stage.last
        and visit.weeks.first <= week <= visit.weeks.last
    }
  }
}

pub spec fn status(db: State, claimed: Claim?, stage: Span, this_week: Week) -> Status {
  match claimed {
    none => if stage.last >= this_week { :open } else { :passed }
    some(held) if held.drawn_in is not none => :drawn
    some(held) => if sees(db, held.artist_id, stage, this_week) { :claimed } else { :at_risk }
  }
}

// Whether a stage is undrawn, is free or this artist's own, and can be seen on one of their visits.
spec fn reaches(db: State, artist_id: Str, claimed: Claim?, stage: Span, this_week: Week) -> Bool {
  sees(db, artist_id, stage, this_week)
    and (claimed is none or (claimed?.artist_id == artist_id and claimed?.drawn_in is none))
}

pub spec fn fit(db: State, artist_id: Str, claimed: Claim?, stage: Span, this_week: Week) -> Fit {
  if reaches(db, artist_id, claimed, stage, this_week) { return :within_reach }
  match status(db, claimed, stage, this_week) {
    :drawn => :drawn
    :claimed | :overbooked => :covered
    :open | :passed | :at_risk => :missed
  }
}

// The ids of all the accounts that can see a stage.
pub spec fn who_sees(db: State, stage: Span, this_week: Week) -> [Text] {
  accounts(db).filter(id => sees(db, id, stage, this_week))
}

spec fn accounts(db: State) -> [Text] { db.names.all().keys() }

// The names of everyone but this artist who can see a stage.
pub spec fn others_who_see(db: State, artist_id: Str, stage: Span, this_week: Week) -> [Text] {
  others = who_sees(db, stage, this_week).filter(id => id != artist_id)
  others.map(id => db.names.row(id) else "").sorted()
}

// Nobody is missed by looking only among the artists who have a visit that isn't over.
pub proof fn who_sees_is_coming(db: State, stage: Span, this_week: Week) {
  claim who_sees(db, stage, this_week)
    == who_sees(db, weeks.onward(this_week), this_week).filter(id => sees(db, id, stage, this_week))

  filter_twice(
    accounts(db),
    id => sees(db, id, weeks.onward(this_week), this_week),
    id => sees(db, id, stage, this_week),
  )
}

proof fn filter_twice(ids: [Text], wide: fn(Text) -> Bool, narrow: fn(Text) -> Bool) {
  require every id in ids {
    if narrow(id) { wide(id) }
  }

  claim ids.filter(wide).filter(narrow) == ids.filter(narrow)
}

pub spec fn claim_on(db: State, plant_id: Str, stage: Stage) -> Claim? {
  db.claims.row((plant_id, stage.name))
}

// Whether a week is at most four before a stage's first, as that is now or as it was when claimed.
pub spec fn is_in_season(held: Claim, stage: Span, week: Week) -> Bool {
  week + 4 >= stage.first or (held.first_when_claimed is some(first) and week + 4 >= first)
}

pub spec fn outlook(db: State, artist_id: Str, id: Str, dates: Season, this_week: Week) -> Outlook {
  fits = [
    fit(db, artist_id, claim_on(db, id, :bud), dates.bud, this_week),
    fit(db, artist_id, claim_on(db, id, :flower), dates.flower, this_week),
    fit(db, artist_id, claim_on(db, id, :fruit), dates.fruit, this_week),
  ]

  drew_some = any stage: Stage {
    claimed = claim_on(db, id, stage)
    claimed?.artist_id == artist_id and claimed?.drawn_in is not none
  }

  if every it in fits { it == :drawn } { return :complete }
  if every it in fits { it == :drawn or it == :within_reach } { return :alone }
  if not drew_some and every it in fits { it != :within_reach } { return :out_of_reach }
  if every it in fits { it != :missed } { :with_others } else { :needs_second }
}

// An artist's own pace and visits, their drawings of this week, and their undrawn claims.
pub spec fn workload(db: State, artist_id: Str, this_week: Week) -> Workload {
  opaque

  listed = claims_of(db, artist_id)
  theirs = if listed.size <= Size.max_items() { listed } else { [] }  // No server holds that many.
  Workload {
    this_week,
    pace: db.paces.row(artist_id)?.read(private_rows.read_as(artist_id))?.stages else 3,
    visits: visits(db, artist_id).map(visit => visit.weeks),
    drawn_this_week: theirs.count(((_, held)) => held.drawn_in == this_week),
    tasks: theirs.filter_map(((key, held)) => task(db, key, held)),
  }
}

pub spec fn claims_of(db: State, artist_id: Str) -> [((Text, Text), Claim)] {
  db.claims.entries().filter(((_, held)) => held.artist_id == artist_id)
}

pub spec fn task(db: State, key: (Text, Text), held: Claim) -> Task? {
  plant = db.plants.row(key.0) else return none
  stage = Stage.all.first_where(it => it.name == key.1) else return none
  if held.drawn_in is not none { return none }
  Task {
    plant_id: key.0,
    stage,
    weeks: plant.season.weeks(stage),
    name: plant.details.name,
    location: plant.details.location,
  }
}

// Whether the viewer may see an artist's plan, and it has no week for this stage.
pub spec fn has_no_week(
  db: State,
  viewer: User,
  artist_id: Str,
  id: Str,
  stage: Stage,
  this_week: Week,
) -> Bool {
  (artist_id == viewer.id or viewer.role >= Role.gardener.rank())
    and not workload(db, artist_id, this_week).plan().has_week_for(id, stage)
}

// The week that an artist's plan has for this stage, if the viewer may see that plan.
pub spec fn planned_week(
  db: State,
  viewer: User,
  artist_id: Str,
  id: Str,
  stage: Stage,
  this_week: Week,
) -> Week? {
  if artist_id != viewer.id and viewer.role < Role.gardener.rank() { return none }
  workload(db, artist_id, this_week).plan().week_for(id, stage)
}

// The weeks that were saved with a journal's entry, if they're from this artist's plan.
pub spec fn first_plan(db: State, artist_id: Str, key: (Text, Text)) -> [Planned] {
  stored = db.first_plans.row(key) else return []
  saved = stored.read(private_rows.read_as(artist_id)) else return []
  saved.stages
}

// Whether two states differ only in notices and in other people's visits, paces and first plans,
// and not in who can see any plant's stage. The staff may see all of those but the notices, so for
// them only the notices can differ.
pub spec fn differ_only_in_secret(a: State, b: State, viewer: User, this_week: Week) -> Bool {
  identical(
    State {
      ..a,
      first_plans: b.first_plans,
      itineraries: b.itineraries,
      paces: b.paces,
      notices: b.notices,
    },
    b,
  )
    and (viewer.role == Role.illustrator.rank() or identical(State { ..a, notices: b.notices }, b))
    and (every key: (Text, Text) {
      identical(first_plan(a, viewer.id, key), first_plan(b, viewer.id, key))
    })
    and identical(a.paces.row(viewer.id), b.paces.row(viewer.id))
    and identical(a.itineraries.row(viewer.id), b.itineraries.row(viewer.id))
    and every id: Text, artist_id: Text, stage: Stage {
      if a.plants.row(id) is some(plant) {
        sees(a, artist_id, plant.season.weeks(stage), this_week)
          == sees(b, artist_id, plant.season.weeks(stage), this_week)
      }
    }
}

// Nothing that a card says about a stage's artists depends on those secrets.
pub proof fn views_are_alike(a: State, b: State, viewer: User, id: Str, stage: Stage, week: Week) {
  require differ_only_in_secret(a, b, viewer, week)
  claim if a.plants.row(id) is some(plant) {
    who_sees(a, plant.season.weeks(stage), week) == who_sees(b, plant.season.weeks(stage), week)
  }

  claim every artist_id: Text {
    has_no_week(a, viewer, artist_id, id, stage, week)
        == has_no_week(b, viewer, artist_id, id, stage, week)
      and planned_week(a, viewer, artist_id, id, stage, week)
        == planned_week(b, viewer, artist_id, id, stage, week)
  } by {
    if artist_id == viewer.id or viewer.role >= Role.gardener.rank() {
      plans_are_alike(a, b, viewer, artist_id, week)
    }
  }
}

proof fn plans_are_alike(a: State, b: State, viewer: User, artist_id: Str, this_week: Week) {
  require differ_only_in_secret(a, b, viewer, this_week)
  require artist_id == viewer.id or viewer.role >= Role.gardener.rank()
  claim identical(workload(a, artist_id, this_week), workload(b, artist_id, this_week))
}
