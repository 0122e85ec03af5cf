// Planning an artist's weeks at their own pace. A plan is never saved. Nothing here reads the store
// or the clock, so the page works out the same one as the server does.
part plan_proofs

import ./season { Season, Stage }
import ./weeks { Span, Week }

// How many stages an artist draws in a week.
pub type Pace = Int where 1 <= it <= 7, "Choose from 1 to 7 stages a week."

pub const usual_pace: Pace = 3

// A claim that's yet to be drawn. Plants' ids sort in the order that they were offered.
pub data Task { plant_id: Text, stage: Stage, weeks: Span, name: Text, location: Text }

// All that one artist's plan depends on.
pub data Workload {
  this_week: Week,
  pace: Pace,
  visits: List<Span>,
  drawn_this_week: Size,
  tasks: List<Task>,
}

// A task that has no week is either at risk or overbooked.
pub data Slot { task: Task, week: Week? }

// It has a slot for every task, with the most pressing first.
pub data Plan { slots: List<Slot> }

pub fn Plan.has_week_for(self, plant_id: Str, stage: Stage) -> Bool {
  // The rules and the code both call this, so only this claim would notice a slip in it.
  claim result == any slot in @slots {
    (slot.task.plant_id, slot.task.stage) == (plant_id, stage) and slot.week is not none
  }

  @slots.any(it => it.week is not none and it.task.stage == stage and it.task.plant_id == plant_id)
}

pub fn Plan.week_for(self, plant_id: Str, stage: Stage) -> Week? {
  // As above, only these claims would notice a slip in it.
  claim (result is not none) == @has_week_for(plant_id, stage)
  claim result is none or any slot in @slots {
    (slot.task.plant_id, slot.task.stage) == (plant_id, stage) and slot.week == result
  }

  for slot in @slots {
    if slot.week is not none and slot.task.stage == stage and slot.task.plant_id == plant_id {
      return slot.week
    }
  }

  none
}

// The tasks that have a week in this plan, and none in a later one.
pub fn Plan.lost_weeks(self, later: Plan) -> List<Task> {
  claim every slot in @slots {
    slot.week is none
      or later.has_week_for(slot.task.plant_id, slot.task.stage)
      or result.has(slot.task)
  }

  lost = @slots.filter(
    it => it.week is not none and not later.has_week_for(it.task.plant_id, it.task.stage)
  )
  lost.map(slot => slot.task)
}

// The same work, if one plant had these dates.
pub fn Workload.revised(self, plant_id: Str, dates: Season) -> Workload {
  Workload { ..self, tasks: @tasks.map(task => task.revised(plant_id, dates)) }
}

pub fn Task.revised(self, plant_id: Str, dates: Season) -> Task {
  Task { ..self, weeks: if @plant_id == plant_id { dates.weeks(@stage) } else { @weeks } }
}

// How many stages the artist can still draw in a week, before any are planned for it.
pub fn Workload.room_in(self, week: Int) -> Int {
  if week < @this_week or not @visits.any(visit => visit.has(week)) { return 0 }
  if week == @this_week { max(0, @pace - @drawn_this_week) } else { @pace }
}

// The room in each week, from this one to the end of the last visit.
pub fn Workload.rooms(self) -> List<Int> {
  claim every week: Week { room_left(result, @this_week, week) == @room(week) }

  end = @visits.map(visit => visit.last + 1).max() else 0
  List.filled_by(max(0, end - @this_week), ahead => @room_in(@this_week + ahead))
}

// Each task in turn takes the first of its weeks that has room. That comes to the same as filling
// the weeks in order, each with the most pressing tasks that are expected then.
pub fn Workload.plan(self) -> Plan {
  claim never panics
  claim is_permutation(result.slots.map(slot => slot.task), @tasks)
  claim is_soonest_first(result.slots)
  claim @allows(result.slots)
  claim @wastes_nothing(result.slots)

  var left = @rooms(), slots = List<Slot>()
  in_turn = @tasks.sorted_by(it => (it.weeks.last, it.plant_id[..], Int(it.stage)))
  for at, task in in_turn {
    invariant slots.size == at and every i in 0..at { identical(slots[i].task, in_turn[i]) }
    invariant every week: Week {
      @room(week) - booked(slots, week) == room_left(left, @this_week, week)
    }

    invariant @allows(slots)
    invariant @wastes_nothing(slots)

    week = first_with_room(left, @this_week, task.weeks)
    if week is some(taken) { left[taken - @this_week] -= 1 }
    slots.push(Slot { task, week })
  }

  Plan { slots }
}

fn first_with_room(left: [Int], this_week: Week, span: Span) -> Week? {
  claim if result is some(week) { span.has(week) and room_left(left, this_week, week) > 0 }
  claim every week: Week {
    if span.has(week) and is_before(week, result) { room_left(left, this_week, week) <= 0 }
  }

  for week in max(span.first, this_week)..min(span.last + 1, this_week + left.size) {
    if left[week - this_week] > 0 { return Week(week) }
  }

  none
}
