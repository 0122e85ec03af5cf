// Sentences about how a stage or a plant stands, for whoever is looking.
import ../../share/matching
import ../../share/plan { Task }
import ../../share/season { Stage }
import ../../share/weeks { Span, Week }
import ../../src/garden { Held, PlantCard, StageCard }
import ./visit_change { Harm }

// Gives "a", "a and b" or "a, b and c".
pub fn listed(items: [Text], conjunction: Str = "and") -> Text {
  last = items.last() else return ""
  if items.size == 1 { return last }
  "{items[..items.size - 1].join(", ")} {conjunction} {last}"
}

expect listed(["a", "b", "c"], "or") == "a, b or c"

pub fn stage_names(stages: [Stage]) -> Text { listed(stages.map(stage => Text(stage.name))) }

pub fn whose(held: Held) -> Text {
  if held.is_mine { "your" } else { "{held.artist}'s" }
}

pub fn verdict(plant: PlantCard, this_week: Week) -> Text {
  match plant.outlook {
    :alone => "You could finish this plate alone."
    :with_others => "{my_part(plant)}, and the rest is in other artists' hands."
    :needs_second => "{my_part(plant)}. It needs {needs(plant, this_week)}."
    :out_of_reach => "No free stage of this plant overlaps your visits."
    :complete => "This plate is finished."
  }
}

fn my_part(plant: PlantCard) -> Text {
  to_draw = plant.stages.filter(card => card.fit is :within_reach)
  if not to_draw.is_empty() { return "You could draw the {names_of(to_draw)}" }
  drawn = plant.stages.filter(card => card.status is :drawn and card.held?.is_mine == true)
  "You've drawn the {names_of(drawn)}"
}

// A second artist is no help with a stage whose weeks are over.
fn needs(plant: PlantCard, this_week: Week) -> Text {
  missed = plant.stages.filter(card => card.fit is :missed)
  coming = missed.filter(card => card.weeks.last >= this_week)
  over = missed.filter(card => card.weeks.last < this_week)
  var wanted = List<Text>()
  if not coming.is_empty() { wanted.push("a second artist for the {names_of(coming)}") }
  if not over.is_empty() { wanted.push("new dates for the {names_of(over)}") }
  wanted.join(", and ")
}

fn names_of(stages: [StageCard]) -> Text { stage_names(stages.map(card => card.stage)) }

pub fn standing(card: StageCard, visits: [Span], this_week: Week) -> Text {
  chances = listed(matching.chances(card.weeks, visits, this_week).map(span => span.dates()), "or")
  if card.held is some(held) { return claim_standing(card, held, chances) }
  if card.status is :passed {
    return "Its weeks went by with no artist, so it needs new dates."
  }

  if card.fit is :within_reach { return "You could draw it {chances}." }
  if visits.is_empty() and card.could_draw.is_empty() { return "Nobody is visiting then." }
  near_miss(card, visits, this_week) + stand_ins(card)
}

// The same for a stage that this artist can't draw, in a place where the stage has to be named.
pub fn gap(card: StageCard, visits: [Span], this_week: Week) -> Text {
  sentence = standing(card, visits, this_week)
  if card.status is :open { sentence } else { "{card.stage.label}: {sentence}" }
}

fn claim_standing(card: StageCard, held: Held, chances: Str) -> Text {
  if held.holding.drawn_in is some(week) {
    artist = if held.is_mine { "you" } else { held.artist[..] }
    return "Drawn by {artist}, {weeks.dates_of(week)}."
  }

  if card.status is :overbooked {
    if held.is_mine { return "It's yours, but your plan has no week for it." }
    return "{held.artist}'s plan has no week for it."
  }

  remedy = if chances.is_empty() { stand_ins(card) } else { "You could step in, if it's released." }
  match (card.status is :at_risk, held.is_mine) {
    (false, true) => "Yours to draw, {chances}."
    (false, false) => "{held.artist} will draw it."
    (true, true) => "It's yours, but you have no week left to see it. {remedy}"
    (true, false) => "{held.artist} has no week left to see it. {remedy}"
  }
}

const nearest_miss = 3  // in weeks

fn near_miss(card: StageCard, visits: [Span], this_week: Week) -> Text {
  short = matching.weeks_short(card.weeks, visits, this_week) else return ""
  if short > nearest_miss { return "You'd miss the {card.stage.name}. " }
  "You'd miss the {card.stage.name} by just {short.with_noun("week", "weeks")}. "
}

const most_names = 5

fn stand_ins(card: StageCard) -> Text {
  if card.could_draw.is_empty() { return "Nobody else can see it." }
  if card.could_draw.size > most_names {
    return "Any of {card.could_draw.size} artists could draw it."
  }

  "{listed(card.could_draw, "or")} could draw it."
}

// It's none if changing the visit would harm no claim.
pub fn visit_warning(harm: Harm) -> Text? {
  var warnings = List<Text>()
  if not harm.at_risk.is_empty() {
    warnings.push("You would miss {task_names(harm.at_risk)}, which you've claimed.")
  }

  if not harm.overbooked.is_empty() {
    warnings.push("That would leave {task_names(harm.overbooked)} overbooked.")
  }

  if warnings.is_empty() { none } else { warnings.join(" ") }
}

fn task_names(tasks: [Task]) -> Text {
  in_order = tasks.sorted_by(task => (task.weeks.first, task.name.lower_ascii(), Int(task.stage)))
  listed(in_order.map(task => "the {task.stage.name} of {task.name}"))
}
