import ./plan { Run, Sample, short_runs }

// Whether the model gives each new stage a week, and takes none from a stage that had one. The new
// ones are put among the others at `at`, since their plant may have been offered at any time.
fn would_be_accepted(sample: Sample, added: [Run], at: Int) -> Bool {
  before = sample.week_by_week()
  grown = Sample { ..sample, stages: sample.stages[..at] + added + sample.stages[at..] }
  after = grown.week_by_week()
  others = after[..at] + after[at + added.size..]
  after[at..at + added.size].all(week => week is not none)
    and range_of(before.size).all(i => before[i] is none or others[i] is not none)
}

fn range_of(size: Int) -> List<Int> { List.filled_by(size, i => i) }

type Stages = List<Run> where 1 <= it.size <= 3

test "there's room exactly when a claim would be accepted" (sample: Sample, added: Stages, at: u8) {
  expect Room(sample.workload()).fits(added.map(run => run.span()))
    == would_be_accepted(sample, added, Int(at) % (sample.stages.size + 1))
}

test "so there is for five stages in four weeks, of which up to three are new" {
  set_time_limit(2m)
  (this_week, pace, drawn) = each((0, 1, 0), (0, 2, 1), (1, 2, 0))
  visits = each<List<Run>>(
    [Run { first: 0, extra: 3 }],
    [Run { first: 0, extra: 0 }, Run { first: 2, extra: 1 }],
  )

  runs = short_runs()
  for n in 0..100_000 by 11 {
    stages = [1, 10, 100, 1_000, 10_000].map(digit => runs[n / digit % 10])
    held = 2 + n % 3
    sample = Sample { this_week, pace, drawn, visits, stages: stages[..held] }
    expect Room(sample.workload()).fits(stages[held..].map(run => run.span()))
      == would_be_accepted(sample, stages[held..], n % 7 % (held + 1))
  }
}
