// Matching an artist's visits to a plant's stages. Nothing here reads the store or the clock, so
// the page can use the same code to show what a change would do before it's saved.
import ./weeks { Span, Week }

// Whether an artist still has a week in which to draw a stage from life.
pub fn can_see(stage: Span, visits: [Span], this_week: Week) -> Bool {
  claim result == any visit in visits { shares_a_week(stage, visit, this_week) }

  visits.any(visit => chance(stage, visit, this_week) is not none)
}

spec fn shares_a_week(stage: Span, visit: Span, earliest: Int) -> Bool {
  any week: Int {
    earliest <= week and stage.first <= week <= stage.last and visit.first <= week <= visit.last
  }
}

// The weeks of one visit, from this week on, in which a stage can be drawn.
fn chance(stage: Span, visit: Span, this_week: Week) -> Span? {
  first = max(this_week, max(stage.first, visit.first))
  last = min(stage.last, visit.last)
  if first <= last { Span { first, last } } else { none }
}

pub fn chances(stage: Span, visits: [Span], this_week: Week) -> List<Span> {
  visits.filter_map(visit => chance(stage, visit, this_week))
}

// The fewest weeks that a visit which isn't over would have to grow by, to catch a stage. It's none
// if there's no such visit, or if the stage is over.
pub fn weeks_short(stage: Span, visits: [Span], this_week: Week) -> Int? {
  if stage.last < this_week { return none }
  coming = visits.filter(visit => visit.last >= this_week)
  coming.map(visit => max(0, max(stage.first - visit.last, visit.first - stage.last))).min()
}

// ## How a stage stands

// A stage has `passed` if its weeks went by with no artist. It's `overbooked` if its artist can see
// it but their plan has no week for it, which only they and the staff are told.
pub table Status | label: Str {
  open           | "Open"
  passed         | "Passed"
  claimed        | "Claimed"
  overbooked     | "Overbooked"
  at_risk        | "At risk"
  drawn          | "Drawn"
}

pub fn unclaimed_status(stage: Span, this_week: Week) -> Status {
  if stage.last < this_week { :passed } else { :open }
}

// `visits` are those of the artist who has the stage.
pub fn claimed_status(stage: Span, is_drawn: Bool, visits: [Span], this_week: Week) -> Status {
  // No dates can make a drawing count as anything else.
  claim (result == :drawn) == is_drawn
  claim (result == :at_risk)
    == (not is_drawn and every visit in visits { not shares_a_week(stage, visit, this_week) })

  // Nor can they make a claimed stage look free.
  claim result != :open and result != :passed

  if is_drawn { return :drawn }
  if can_see(stage, visits, this_week) { :claimed } else { :at_risk }
}

// Whether a stage is undrawn, and has an artist who can see it.
pub fn Status.is_covered(self) -> Bool { self is :claimed | :overbooked }

// How a stage stands to someone who may see its artist's plan.
pub fn Status.given_plan(self, has_no_week: Bool) -> Status {
  if self is :claimed and has_no_week { :overbooked } else { self }
}

// What a change of dates does to a claim.
pub type Effect =
  | safe
  | endangered
  | still_at_risk
  | rescued
  | lost_week
  | still_overbooked
  | rescued_but_overbooked
  | fitted_in

pub table effect(before: Status, after: Status) -> Effect {
  :at_risk    | :at_risk    => :still_at_risk
  :at_risk    | :overbooked => :rescued_but_overbooked
  :at_risk    | _           => :rescued
  _           | :at_risk    => :endangered
  :overbooked | :overbooked => :still_overbooked
  :overbooked | _           => :fitted_in
  _           | :overbooked => :lost_week
  _           | _           => :safe
}

// ## What a plant offers one artist

pub data StageFacts { weeks: Span, status: Status, is_mine: Bool }

// A stage is `covered` if another artist has it and can see it. It's `missed` if this artist can't
// draw it, and nobody else is set to.
pub type Fit = drawn | within_reach | covered | missed

pub fn fit(stage: StageFacts, visits: [Span], this_week: Week) -> Fit {
  if stage.status == :drawn { return :drawn }
  may_take = stage.is_mine or stage.status == :open
  if may_take and can_see(stage.weeks, visits, this_week) { return :within_reach }
  if stage.status.is_covered() { :covered } else { :missed }
}

pub type Outlook = alone | with_others | needs_second | out_of_reach | complete

pub fn outlook(stages: [StageFacts], visits: [Span], this_week: Week) -> Outlook {
  spec is_complete = every stage in stages { stage.status == :drawn }
  spec reaches_some = any stage in stages { reaches(stage, visits, this_week) }
  spec drew_some = any stage in stages { stage.is_mine and stage.status == :drawn }
  spec reaches_the_rest = every stage in stages {
    stage.status == :drawn or reaches(stage, visits, this_week)
  }

  spec has_gap = any stage in stages {
    stage.status is not :drawn | :claimed | :overbooked and not reaches(stage, visits, this_week)
  }

  claim (result == :alone) == (reaches_the_rest and not is_complete)
  claim (result == :needs_second) == ((reaches_some or drew_some) and has_gap)
  claim (result == :out_of_reach) == (not reaches_some and not drew_some and not is_complete)
  claim (result == :complete) == is_complete

  // An artist who has begun a plate is always told when a stage of it has nobody to draw it.
  claim if drew_some and has_gap { result == :needs_second }

  // Nobody is sent to a new plant, or told that they could finish one, once their visits are over.
  claim if every visit in visits { visit.last < this_week } {
    result == :out_of_reach or result == :complete or (drew_some and result != :alone)
  }

  fits = stages.map(stage => fit(stage, visits, this_week))
  if fits.all(it => it == :drawn) { return :complete }
  has_begun = stages.any(stage => stage.is_mine and stage.status == :drawn)
  if not has_begun and not fits.has(:within_reach) { return :out_of_reach }
  if fits.has(:missed) { return :needs_second }
  if fits.has(:covered) { :with_others } else { :alone }
}

spec fn reaches(stage: StageFacts, visits: [Span], this_week: Week) -> Bool {
  stage.status != :drawn
    and (stage.is_mine or stage.status == :open)
    and any visit in visits { shares_a_week(stage.weeks, visit, this_week) }
}
