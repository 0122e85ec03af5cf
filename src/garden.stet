// The plants as the page shows them, each matched against the visits of whoever is asking.
part garden_privacy

import server/backend { Now, User }
import server/members { Members }
import ../share/description { Details }
import ../share/matching { Fit, Outlook, StageFacts, Status }
import ../share/plan { Plan }
import ../share/season { Season, Stage }
import ../share/weeks { Span, Week }
import ./access { ClaimAction }
import ./account
import ./brief
import ./claims { Holding }
import ./roles { Role }
import ./state { Plant, State, database }

pub data PlantCard {
  key id: Text,
  details: Details,
  season: Season,
  gardener: Text,
  stages: List<StageCard>,
  outlook: Outlook,
  may_look_after: Bool,
}

pub data StageCard {
  key stage: Stage,
  weeks: Span,
  status: Status,
  fit: Fit,
  held: Held?,
  could_draw: List<Text>,  // the names of the other artists who can see it, if it needs one
}

pub data Held {
  holding: Holding,
  artist: Text,
  is_mine: Bool,
  allowed: List<ClaimAction>,
  earliest_drawing: Week,
  planned_in: Week?,  // It's none for anyone who may not see the artist's plan.
}

export query plants(user: User, now: Now, db: State) -> List<PlantCard> {
  claim succeeds and every card in result { card.is_true(db, user, weeks.at(now)) }
  claim succeeds and result.size == db.plants.size()
  claim succeeds and every (id, _) in db.plants.entries() {
    any card in result { card.id == id }
  }

  by_name(Viewer.of_all_plants(db, user, weeks.at(now)).plant_cards(db))
}

fn by_name(cards: [PlantCard]) -> List<PlantCard> {
  cards.sorted_by(card => card.details.name.lower_ascii())
}

export query one(user: User, now: Now, db: State, id: Text) -> PlantCard {
  claim succeeds == (db.plants.row(id) is not none)
  claim if succeeds { result.id == id and result.is_true(db, user, weeks.at(now)) }

  Viewer.of_plant(db, user, weeks.at(now), id).plant_card(db, id, access.plant(db, user, id))
}

pub data Care {
  gardener_id: Text,
  offered_by: Text?,  // the name of whoever offered the plant, if it's now someone else's
  needs_gardener: Bool,
  may_hand_over: Bool,
}

// This is apart from the card, since a query that takes `db` can't read the accounts.
export query care(user: User, id: Text) -> Care {
  care_of(database.state(), database.members(), user, id)
}

pub fn care_of(db: State, accounts: Members, user: User, id: Str) -> Care {
  gardener_id = access.plant(db, user, id).gardener_id
  first_id = access.first_gardener(db, user, id)
  Care {
    gardener_id,
    offered_by: if first_id == gardener_id { none } else { some(account.name_of(db, first_id)) },
    needs_gardener: not access.can_look_after_plants(accounts, gardener_id),
    may_hand_over: access.may_hand_over(user),
  }
}

// Whether a card tells this artist what the brief says that the saved rows mean.
spec fn PlantCard.is_true(self, db: State, user: User, this_week: Week) -> Bool {
  db.plants.row(@id)?.season == @season
    and @outlook == brief.outlook(db, user.id, @id, @season, this_week)
    and @stages.map(card => card.stage) == Stage.all
    and every card in @stages {
      card.weeks == @season.weeks(card.stage) and card.is_true(db, user, @id, this_week)
    }
}

spec fn StageCard.is_true(self, db: State, user: User, id: Str, this_week: Week) -> Bool {
  (claimed, artist_id) = (brief.claim_on(db, id, @stage), user.id)
  by_dates = brief.status(db, claimed, @weeks, this_week)
  is_overbooked = by_dates == :claimed
    and claimed is some(held)
    and brief.has_no_week(db, user, held.artist_id, id, @stage, this_week)
  @held?.holding.artist_id == claimed?.artist_id
    and @held?.holding.drawn_in == claimed?.drawn_in
    and @held?.holding.status == claimed.map(_ => @status)
    and @held?.artist == claimed.map(it => db.names.row(it.artist_id) else "")
    and @held?.is_mine == claimed.map(it => it.artist_id == artist_id)
    and @held?.planned_in
      == (if claimed is some(held) {
        brief.planned_week(db, user, held.artist_id, id, @stage, this_week)
      } else {
        none
      })
    and @status == (if is_overbooked { :overbooked } else { by_dates })
    and @fit == brief.fit(db, artist_id, claimed, @weeks, this_week)
    and if @status == :open or @status == :at_risk {
      @could_draw == brief.others_who_see(db, artist_id, @weeks, this_week)
    } else {
      @could_draw.is_empty()
    }
}

// What's the same for every card in one reply.
pub type Viewer {
  user: User,
  this_week: Week,
  visits: List<Span>,
  coming_artists: List<Text>,
  plans: Map<Text, Plan> = Map(),  // by artist
}

fn Viewer.new(db: State, user: User, this_week: Week) -> Viewer {
  claim result.is_true(db) and identical(result.user, user) and result.this_week == this_week

  Viewer {
    user,
    this_week,
    visits: access.own_weeks(db, user),
    coming_artists: access.coming_artists(db, this_week),
  }
}

// Works out each of these artists' plans once, if the viewer may see it.
fn Viewer.with_plans(self, db: State, artist_ids: [Text]) -> Viewer {
  proved require @is_true(db)
  claim result.is_true(db) and identical(result.user, @user) and result.this_week == @this_week
  claim every id in artist_ids { @has_plan(result.plans, id) }

  var plans = Map<Text, Plan>()
  for at, id in artist_ids {
    invariant @has_true_plans(db, plans)
    invariant every done in artist_ids[..at] { @has_plan(plans, done) }

    if plans.has(id) { continue }
    workload = access.workload_of(db, @user, id, @this_week) else continue
    plans[id] = workload.plan()
  }

  Viewer { ..self, plans }
}

spec fn Viewer.has_plan(self, plans: Map<Text, Plan>, artist_id: Text) -> Bool {
  plans.has(artist_id) or (artist_id != @user.id and @user.role < Role.gardener.rank())
}

pub spec fn Viewer.has_plans_for(self, db: State, plant_id: Str) -> Bool {
  every stage: Stage {
    if brief.claim_on(db, plant_id, stage) is some(held) { @has_plan(@plans, held.artist_id) }
  }
}

pub fn Viewer.of_all_plants(db: State, user: User, this_week: Week) -> Viewer {
  claim result.is_true(db) and identical(result.user, user) and result.this_week == this_week
  claim every id: Text { result.has_plans_for(db, id) }

  Viewer(db, user, this_week)
    .with_plans(db, access.all_claims(db, user).map(held => held.artist_id))
}

pub fn Viewer.of_plant(db: State, user: User, this_week: Week, id: Str) -> Viewer {
  claim result.is_true(db) and identical(result.user, user) and result.this_week == this_week
  claim result.has_plans_for(db, id)

  artist_ids = Stage.all.filter_map(stage => access.claim_on(db, user, id, stage)?.artist_id)
  Viewer(db, user, this_week).with_plans(db, artist_ids)
}

spec fn Viewer.is_true(self, db: State) -> Bool {
  @visits == brief.visits(db, @user.id).map(visit => visit.weeks)
    and @coming_artists == brief.who_sees(db, weeks.onward(@this_week), @this_week)
    and @has_true_plans(db, @plans)
}

spec fn Viewer.has_true_plans(self, db: State, plans: Map<Text, Plan>) -> Bool {
  every id, known in plans {
    (id == @user.id or @user.role >= Role.gardener.rank())
      and identical(known, brief.workload(db, id, @this_week).plan())
  }
}

pub fn Viewer.plant_cards(self, db: State) -> List<PlantCard> {
  proved require @is_true(db) and every id: Text { @has_plans_for(db, id) }

  access.plants(db, @user).map(((id, plant)) => @plant_card(db, id, plant))
}

pub fn Viewer.plant_card(self, db: State, id: Str, plant: Plant) -> PlantCard {
  proved require @is_true(db) and @has_plans_for(db, id) and db.plants.row(id) == plant
  claim result.id == id and result.is_true(db, @user, @this_week)
  claim every stage: Stage {
    identical(result.stages[Int(stage)], @stage_card(db, id, plant, stage))
  }

  PlantCard {
    id,
    details: plant.details,
    season: plant.season,
    gardener: account.name_of(db, plant.gardener_id),
    stages: Stage.all.map(stage => @stage_card(db, id, plant, stage)),
    outlook: @outlook(db, id, plant),
    may_look_after: access.looks_after(@user, plant),
  }
}

fn Viewer.outlook(self, db: State, id: Str, plant: Plant) -> Outlook {
  proved require @is_true(db)
  claim result == brief.outlook(db, @user.id, id, plant.season, @this_week)

  // Nobody is told that they could finish a plant alone, if they'd miss a stage or find it taken.
  claim if result == :alone {
    every stage: Stage {
      claimed = brief.claim_on(db, id, stage)
      claimed?.drawn_in is not none
        or (brief.sees(db, @user.id, plant.season.weeks(stage), @this_week)
          and (claimed is none or claimed?.artist_id == @user.id))
    }
  }

  facts = Stage.all.map(stage => @stage_facts(db, id, plant, stage))
  matching.outlook(facts, @visits, @this_week)
}

fn Viewer.stage_facts(self, db: State, id: Str, plant: Plant, stage: Stage) -> StageFacts {
  span = plant.season.weeks(stage)
  held = access.claim_on(db, @user, id, stage)
  status = access.status(db, held, span, @this_week)
  StageFacts { weeks: span, status, is_mine: held?.artist_id == @user.id }
}

fn Viewer.stage_card(self, db: State, id: Str, plant: Plant, stage: Stage) -> StageCard {
  proved require @is_true(db) and @has_plans_for(db, id)
  claim result.is_true(db, @user, id, @this_week)

  facts = @stage_facts(db, id, plant, stage)
  claimed = access.claim_on(db, @user, id, stage)
  known_plan = if claimed is some(held) { @plans.get(held.artist_id) } else { none }
  planned_in = known_plan?.week_for(id, stage)
  status = facts.status.given_plan(known_plan is not none and planned_in is none)
  StageCard {
    stage,
    weeks: facts.weeks,
    status,
    fit: matching.fit(facts, @visits, @this_week),
    held: claimed.map(held => Held {
      holding: Holding(id, stage, held, status),
      artist: account.name_of(db, held.artist_id),
      is_mine: facts.is_mine,
      allowed: ClaimAction.all.filter(action => access.may(action, @user, plant, held)),
      earliest_drawing: season.earliest_drawing(facts.weeks, held.first_when_claimed),
      planned_in,
    }),
    could_draw: if facts.status is :open | :at_risk {
      @others_who_see(db, facts.weeks)
    } else {
      []
    },
  }
}

fn Viewer.others_who_see(self, db: State, span: Span) -> List<Text> {
  proved require @is_true(db)
  claim result == brief.others_who_see(db, @user.id, span, @this_week)

  proof brief.who_sees_is_coming(db, span, @this_week)
  artists = @coming_artists.filter(id => access.can_see(db, id, span, @this_week))
  prove artists == brief.who_sees(db, span, @this_week)
  artists.filter(id => id != @user.id).map(id => account.name_of(db, id)).sorted()
}
