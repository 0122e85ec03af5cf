// Where weeks fall across a timeline, as percentages of its width.
import time
import ../../share/weeks { Span, Week }

pub data Scale { shown: Span, this_week: Week }
pub data Place { left: F64, width: F64 }
pub data Month { key month: time.YearMonth, left: F64, label: Text }

const fewest_weeks = 26
const most_past_weeks = 6

// A scale that has this week, all that's still to come of `spans`, and a little of the past.
pub fn fitting(spans: [Span], this_week: Week) -> Scale {
  earliest = spans.map(span => span.first).min() else this_week
  latest = spans.map(span => span.last).max() else this_week
  first = earliest.clamp(this_week - most_past_weeks, this_week - 1)
  last = max(latest + 1, first + fewest_weeks - 1)
  Scale { shown: Span { first: Week(first), last: Week(last) }, this_week }
}

// A span that ended before the scale begins has no width.
pub fn Scale.place(self, span: Span) -> Place {
  left = @edge(span.first)
  Place { left, width: @edge(span.last + 1) - left }
}

fn Scale.edge(self, week: Int) -> F64 {
  @percent((week - @shown.first).clamp(0, @shown.length()) * 7)
}

fn Scale.percent(self, days: Int) -> F64 { F64(days) * 100.0 / F64(@shown.length() * 7) }

// The months that begin on the scale. A long one has room for only every third.
pub fn Scale.months(self) -> List<Month> {
  (start, end) = (weeks.monday(@shown.first), weeks.sunday(@shown.last))
  var months = List<Month>()
  for month in start.year_month().through(end.year_month()) {
    day = month.first_day()
    if day < start or (@shown.length() > 60 and month.month % 3 != 1) { continue }
    label = if month.month == 1 { "{month.year}" } else { weeks.short_month(day) }
    months.push(Month { month, left: @percent(time.days_between(start, day)), label })
  }

  months
}
