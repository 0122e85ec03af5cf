// An artist's plan, week by week.
import ../../share/plan { Task, Workload }
import ../../share/weeks { Span, Week }

// One week, or a run of empty ones. `room` is what's left in each.
data Row { weeks: Span, tasks: List<Task>, drawn: Int, room: Int }

fn Row.is_empty(self) -> Bool { @tasks.is_empty() and @drawn == 0 }

fn rows(workload: Workload) -> List<Row> {
  slots = workload.plan().slots
  var found = List<Row>()
  for ahead, room in workload.rooms() {
    week = Week(workload.this_week + ahead)
    if not workload.visits.any(visit => visit.has(week)) { continue }
    tasks = slots.filter(slot => slot.week == week).map(slot => slot.task)
    drawn = if ahead == 0 { workload.drawn_this_week } else { 0 }
    row = Row { weeks: weeks.single(week), tasks, drawn, room: room - tasks.size }
    if row.is_empty()
        and found.last() is some(run)
        and run.is_empty()
        and run.weeks.last == week - 1 {
      found[found.size - 1].weeks.last = week
    } else {
      found.push(row)
    }
  }

  found
}

pub view PlanWeeks(workload: Workload) {
  live shown = rows(workload)

  if @shown.is_empty() { <p class="empty">"There's no visit coming up to plan."</p> }
  <ul class="list plan">
    for row in @shown key row.weeks.first {
      <li>
        <strong class="weeks">{row.weeks.dates()}</strong>
        <div class="tasks">
          for task in row.tasks key "{task.plant_id} {task.stage.name}" {
            <p>
              "{task.stage.label} of "
              <a class="latin" href="/plants/{task.plant_id}">{task.name}</a>
              <span class="muted">" · {task.location}"</span>
            </p>
          }
          if row.drawn > 0 {
            <p class="muted">"{row.drawn.with_noun("stage", "stages")} already drawn"</p>
          } else if row.is_empty() {
            <p class="muted">"Nothing planned"</p>
          }
        </div>
        <span class="room">{room_left(row)}</span>
      </li>
    }
  </ul>
}

fn room_left(row: Row) -> Text {
  if row.room == 0 { return "No room left" }
  if row.weeks.length() == 1 { return "Room for {row.room}" }
  "Room for {row.room} in each of {row.weeks.length()} weeks"
}
