// The model here fills the weeks in order, as NOTES.md says, and shares no code with plan.stet.

type SmallWeek = Int where 0 <= it <= 7
type Extra = Int where 0 <= it <= 3
type Few = Int where 0 <= it <= 3
type SlowPace = Int where 1 <= it <= 3

pub data Run { first: SmallWeek, extra: Extra }

pub fn Run.span(self) -> Span { Span { first: @first, last: @first + @extra } }

// Each three stages in a row are one plant's, and the plants were offered in that order.
pub data Sample { this_week: Few, pace: SlowPace, drawn: Few, visits: List<Run>, stages: List<Run> }

pub fn Sample.workload(self) -> Workload {
  tasks = List.filled_by(@stages.size, i => Task {
    plant_id: (i / 3).zero_pad(4),
    stage: Stage.all[i % 3],
    weeks: @stages[i].span(),
    name: "",
    location: "",
  })

  Workload {
    this_week: @this_week,
    pace: @pace,
    visits: @visits.map(visit => visit.span()),
    drawn_this_week: @drawn,
    tasks: tasks.reversed(),
  }
}

// Each stage's week, if it gets one.
pub fn Sample.week_by_week(self) -> List<Int?> {
  var given = List<Int?>.filled(@stages.size, none)
  for week in @this_week..=10 {
    if not @visits.any(visit => visit.first <= week <= visit.first + visit.extra) { continue }
    for _ in (if week == @this_week { Int(@drawn) } else { 0 })..@pace {
      var next: Int? = none
      for i, run in @stages {
        if given[i] is not none or not (run.first <= week <= run.first + run.extra) { continue }
        if next is some(j) and @stages[j].first + @stages[j].extra <= run.first + run.extra {
          continue
        }

        next = i
      }

      if next is some(i) { given[i] = week }
    }
  }

  given
}

fn weeks_given(sample: Sample) -> List<Int?> {
  slots = sample.workload().plan().slots
  in_order = slots.sorted_by(slot => (slot.task.plant_id[..], Int(slot.task.stage)))
  in_order.map(slot => slot.week.map(week => Int(week)))
}

test "a plan is what filling the weeks in order gives" (sample: Sample) {
  expect weeks_given(sample) == sample.week_by_week()
}

// Every run of weeks within weeks 0 to 3.
pub fn short_runs() -> List<Run> {
  var runs = List<Run>()
  for first in 0..4 {
    for extra in 0..4 - first { runs.push(Run { first, extra }) }
  }

  runs
}

test "so is every plan for four stages in four weeks" {
  (this_week, pace, drawn) = each((0, 1, 0), (0, 2, 1), (1, 1, 2))
  visits = each<List<Run>>(
    [Run { first: 0, extra: 3 }],
    [Run { first: 3, extra: 0 }, Run { first: 0, extra: 1 }],
  )

  runs = short_runs()
  for n in 0..10_000 {
    stages = [1, 10, 100, 1_000].map(digit => runs[n / digit % 10])
    sample = Sample { this_week, pace, drawn, visits, stages }
    expect weeks_given(sample) == sample.week_by_week()
  }
}

test "an artist with no visit to come has no weeks, and one that's years away still counts" {
  var load = Sample { this_week: 3, pace: 1, drawn: 0, visits: [], stages: short_runs() }.workload()
  expect load.plan().slots.all(slot => slot.week is none)
  load.visits = [Span { first: 0, last: 2 }, Span { first: 107, last: 107 }]
  load.tasks[0].weeks = Span { first: 60, last: 111 }
  expect load.plan().slots.filter_map(slot => slot.week) == [107]
}
