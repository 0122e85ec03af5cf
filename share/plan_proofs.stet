// What NOTES.md asks of a plan, and the proof that no other would place more claims.
part of plan

// The stages that the artist can still draw in a week.
spec fn Workload.room(self, week: Week) -> Int {
  is_here = any visit in @visits { visit.first <= week <= visit.last }
  if not is_here or week < @this_week { return 0 }
  if week > @this_week { @pace } else { max(0, @pace - @drawn_this_week) }
}

spec fn booked(slots: [Slot], week: Week) -> Int { slots.count(slot => slot.week == week) }

spec fn placed(slots: [Slot]) -> Int { slots.count(slot => slot.week is not none) }

// Whether each stage is in a week when it's expected, and no week has more than it has room for.
spec fn Workload.allows(self, slots: [Slot]) -> Bool {
  (every slot in slots {
    if slot.week is some(week) { slot.task.weeks.first <= week <= slot.task.weeks.last }
  }) and every week: Week { booked(slots, week) <= @room(week) }
}

spec fn is_soonest_first(slots: [Slot]) -> Bool {
  every i in 0..slots.size {
    every j in i..slots.size { slots[i].task.weeks.last <= slots[j].task.weeks.last }
  }
}

// Whether a stage passes over one of its weeks only when more pressing stages have filled it.
spec fn Workload.wastes_nothing(self, slots: [Slot]) -> Bool {
  every i in 0..slots.size {
    every week: Week {
      if slots[i].task.weeks.has(week) and is_before(week, slots[i].week) {
        booked(slots[..i], week) >= @room(week)
      }
    }
  }
}

spec fn is_before(week: Week, given: Week?) -> Bool { week < (given else week + 1) }

spec fn room_left(left: [Int], this_week: Week, week: Week) -> Int {
  if this_week <= week < this_week + left.size { left[week - this_week] } else { 0 }
}

pub proof fn week_is_possible(workload: Workload, plant_id: Str, stage: Stage, week: Week) {
  require workload.plan().week_for(plant_id, stage) == week
  claim week >= workload.this_week and any visit in workload.visits { visit.has(week) }
  claim any task in workload.tasks {
    (task.plant_id, task.stage) == (plant_id, stage) and task.weeks.has(week)
  }

  prove booked(workload.plan().slots, week) > 0
  prove workload.room(week) > 0
}

// ## No plan places more
// Any other plan can be turned into ours a slot at a time, and never has fewer stages on the way.
// Nothing calls this code.

pub fn no_plan_places_more(workload: Workload, other: [Slot]) -> ProofOnly<Bool> {
  proved require have_same_tasks(other, workload.plan().slots) and workload.allows(other)
  claim result

  ours = workload.plan().slots
  var theirs: List<Slot> = other
  for at in 0..ours.size {
    invariant agree_before(theirs, ours, at) and workload.allows(theirs)
    invariant placed(theirs) >= placed(other)

    follow(workload, ours, edit theirs, at)
  }

  prove identical(theirs, ours)
  proof_only(placed(other) <= placed(ours))
}

spec fn have_same_tasks(a: [Slot], b: [Slot]) -> Bool {
  a.size == b.size and every i in 0..a.size { identical(a[i].task, b[i].task) }
}

spec fn agree_before(a: [Slot], b: [Slot], end: Int) -> Bool {
  have_same_tasks(a, b) and every i in 0..min(end, a.size) { a[i].week == b[i].week }
}

// Gives their next stage the week that ours has. If a later stage had that week, they swap.
fn follow(workload: Workload, ours: [Slot], edit theirs: List<Slot>, at: Int) {
  proved require 0 <= at < ours.size and agree_before(theirs, ours, at) and workload.allows(theirs)
  proved require is_soonest_first(ours) and workload.allows(ours) and workload.wastes_nothing(ours)
  claim agree_before(theirs, ours, at + 1) and workload.allows(theirs)
  claim placed(theirs) >= placed(old theirs)

  prove identical(theirs[..at], ours[..at])
  (wanted, had) = (copy ours[at].week, copy theirs[at].week)
  if had is some(week) {
    proof counts_in_parts(theirs, at, week)
    prove not is_before(week, wanted)
  }

  if had == wanted { return }
  week = wanted else return
  proof counts_in_parts(theirs, at, week)
  proof counts_in_parts(ours, at, week)
  if theirs[at + 1..].find_where(slot => slot.week == week) is some(ahead) {
    give(edit theirs, at + 1 + ahead, had)
  }

  give(edit theirs, at, wanted)
}

fn give(edit slots: List<Slot>, at: Int, given: Week?) {
  proved require 0 <= at < slots.size
  spec was = (old slots)[at].week
  claim have_same_tasks(slots, old slots)
  claim every i in 0..slots.size {
    slots[i].week == if i == at { given } else { (old slots)[i].week }
  }

  claim placed(slots) - placed(old slots) == one_if(given is not none) - one_if(was is not none)
  claim every week: Week {
    booked(slots, week) - booked(old slots, week) == one_if(given == week) - one_if(was == week)
  }

  slots[at] = Slot { task: slots[at].task, week: given }
}

spec fn one_if(is_so: Bool) -> Int {
  if is_so { 1 } else { 0 }
}

proof fn counts_in_parts(slots: [Slot], at: Int, week: Week) {
  require 0 <= at < slots.size
  claim booked(slots, week)
    == booked(slots[..at], week) + one_if(slots[at].week == week) + booked(slots[at + 1..], week)
}
