// Whether a plan has room for more stages. The server finds out by planning again. Matches has to
// ask for every plant, so it looks the answer up here, and room.tests checks that the two agree.
//
// Stages can all be given weeks exactly when no run of weeks has more of them inside it than it has
// room for.
import ./plan { Workload }
import ./weeks { Span, Week }

// Weeks are counted from this one. `spare[first][last]` is how many more stages could be added that
// have to be drawn within those weeks.
pub type Room { this_week: Week, spare: List<List<Int>> }

pub fn Room.new(workload: Workload) -> Room {
  rooms = workload.rooms()
  slots = workload.plan().slots.filter(slot => slot.week is not none)
  planned = slots.map(slot => window(slot.task.weeks, workload.this_week, rooms.size))
  var spare = List<List<Int>>()
  for first in 0..rooms.size {
    var row = slack_from(first, rooms, planned)

    // A stage that's inside these weeks is also inside every longer run around them.
    for last in reverse first..rooms.size {
      if last + 1 < rooms.size { row[last] = min(row[last], row[last + 1]) }
      if first > 0 { row[last] = min(row[last], spare[first - 1][last]) }
    }

    spare.push(row)
  }

  Room { this_week: workload.this_week, spare }
}

// The part of a stage's weeks that's left before the last visit ends. It's empty if first > last.
data Window { first: Int, last: Int }

fn window(span: Span, this_week: Week, weeks_left: Int) -> Window {
  Window { first: max(0, span.first - this_week), last: min(weeks_left - 1, span.last - this_week) }
}

// For each run that begins with `first`, its room less the planned stages that are inside it.
fn slack_from(first: Int, rooms: [Int], planned: [Window]) -> List<Int> {
  var slack: List<Int> = rooms
  for it in planned {
    if it.first >= first { slack[it.last] -= 1 }
  }

  for last in first + 1..slack.size { slack[last] += slack[last - 1] }
  slack
}

// Whether stages with these weeks would each get one, with no claim losing its own.
pub fn Room.fits(self, spans: [Span]) -> Bool {
  added = spans.map(span => window(span, @this_week, @spare.size))
  added.all(it => it.first <= it.last) and added.all(from => added.all(to => {
    inside = added.count(it => from.first <= it.first and it.last <= to.last)
    inside == 0 or inside <= @spare[from.first][to.last]
  }))
}
