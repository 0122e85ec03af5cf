// What changing a visit would do to an artist's claims, before it's saved.
import ../../share/matching
import ../../share/plan { Task, Workload }
import ../../share/weeks { Span }

// The claims that would newly be at risk, and the others that would lose their week.
pub data Harm { at_risk: List<Task>, overbooked: List<Task> }

// `replacement` is none if the visit would be removed.
pub fn harm(visit: Span, replacement: Span?, workload: Workload) -> Harm {
  var changed = Workload { ..workload, visits: workload.visits.filter(other => other != visit) }
  if replacement is some(span) { changed.visits.push(span) }
  Harm {
    at_risk: workload.tasks.filter(
      it => is_in_sight(it, workload) and not is_in_sight(it, changed)
    ),
    overbooked: workload.plan().lost_weeks(changed.plan()).filter(it => is_in_sight(it, changed)),
  }
}

fn is_in_sight(task: Task, workload: Workload) -> Bool {
  matching.can_see(task.weeks, workload.visits, workload.this_week)
}
