// The rules about claims and drawings.
part of rules

pub fn check_claims(before: State, after: State, edit tx: Tx) {
  kept_artists = tx.keeps_rule(
    "a stage that has an artist is never given to another",
    stages_keep_artists(before, after),
  )
  proved require kept_artists

  kept_revisions = tx.keeps_rule(
    "revised dates leave every claim and drawing as it was",
    revisions_spare_claims(before, after),
  )
  proved require kept_revisions

  kept_reach = tx.keeps_rule(
    "artists claim only for themselves, and only what they can see",
    claims_are_within_reach(before, after, tx),
  )
  proved require kept_reach

  kept_from_life = tx.keeps_rule(
    "a drawing is recorded by its artist, for a week that they were here",
    drawings_are_from_life(before, after, tx),
  )
  proved require kept_from_life

  kept_in_season = tx.keeps_rule(
    "no drawing is recorded more than four weeks early",
    drawings_are_not_early(before, after),
  )
  proved require kept_in_season

  kept_first_weeks = tx.keeps_rule(
    "a claim keeps the first week that its stage had when it was made",
    claims_keep_first_weeks(before, after),
  )
  proved require kept_first_weeks

  kept_drawings = tx.keeps_rule(
    "only its artist or a coordinator takes back a drawing",
    drawings_last(before, after, tx),
  )
  proved require kept_drawings

  kept_releases = tx.keeps_rule(
    "only its artist, its gardener or a coordinator releases a claim",
    releases_are_allowed(before, after, tx),
  )
  proved require kept_releases

  kept_claimed_plants =
    tx.keeps_rule("a plant that has a claim isn't withdrawn", claimed_plants_stay(before, after))
  proved require kept_claimed_plants
}

pub fn stages_keep_artists(before: State, after: State) -> Bool {
  after.claims.all_changes(before.claims, (_, was, now) => {
    was is none or now is none or was?.artist_id == now?.artist_id
  })
}

// A change that revises any dates can't touch any claim, and a drawing is part of its claim.
pub fn revisions_spare_claims(before: State, after: State) -> Bool {
  keeps_dates = after.plants.all_changes(before.plants, (_, was, now) => {
    was is none or now is none or was?.season == now?.season
  })

  keeps_dates or after.claims.all_changes(before.claims, (_, _, _) => false)
}

pub fn claims_are_within_reach(before: State, after: State, tx: Tx) -> Bool {
  after.claims.all_changes(before.claims, (key, was, now) => {
    if was is not none { return true }
    plant = before.plants.get(key.0) else return false
    now?.artist_id == tx.user_id and Stage.all.any(stage => {
      stage.name == key.1
        and access.can_see(before, tx.user_id, plant.season.weeks(stage), weeks.at(tx.now))
    })
  })
}

pub fn drawings_are_from_life(before: State, after: State, tx: Tx) -> Bool {
  after.claims.all_changes(before.claims, (_, was, now) => {
    week = now?.drawn_in else return true
    if was?.drawn_in == week { return true }
    now?.artist_id == tx.user_id
      and week <= weeks.at(tx.now)
      and access.can_see(before, tx.user_id, weeks.single(week), week)
  })
}

pub fn drawings_are_not_early(before: State, after: State) -> Bool {
  after.claims.all_changes(before.claims, (key, was, now) => {
    week = now?.drawn_in else return true
    was?.drawn_in == week
      or (before.first_week(key) is some(first) and first - week <= 4)
      or (was?.first_when_claimed is some(first) and first - week <= 4)
  })
}

pub fn claims_keep_first_weeks(before: State, after: State) -> Bool {
  after.claims.all_changes(before.claims, (key, was, now) => {
    held = now else return true
    if was?.first_when_claimed is some(first) { return held.first_when_claimed == first }
    held.first_when_claimed == before.first_week(key)
      or (was is not none and held.first_when_claimed is none)
  })
}

pub fn drawings_last(before: State, after: State, tx: Tx) -> Bool {
  after.claims.all_changes(before.claims, (_, was, now) => {
    held = was else return true
    if not held.is_drawn() or now?.drawn_in == held.drawn_in { return true }
    now is not none and (held.artist_id == tx.user_id or caller_is_coordinator(tx))
  })
}

pub fn releases_are_allowed(before: State, after: State, tx: Tx) -> Bool {
  after.claims.all_changes(before.claims, (key, was, now) => {
    now is not none
      or was?.artist_id == tx.user_id
      or (caller_is_staff(tx) and before.plants.get(key.0)?.gardener_id == tx.user_id)
      or caller_is_coordinator(tx)
  })
}

// `claims_have_plants` alone would let one change remove a plant together with its claims.
pub fn claimed_plants_stay(before: State, after: State) -> Bool {
  after.plants.all_changes(before.plants, (id, _, now) => {
    now is not none or before.claims.count_under(id) == 0
  })
}
