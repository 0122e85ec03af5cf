// The garden counts time in whole weeks, from Monday to Sunday.
import time

// Week 0 began on Monday, January 5, 1970. The limit keeps every week within a Date's years.
pub type Week = Int where 0 <= it <= 400_000, "Choose a week."

// A run of weeks, which includes both its first and its last.
pub data Span { first: Week, last: Week }
  where first <= last, "The last week can't be before the first."

const first_monday = 4  // as a count of days since January 1, 1970

pub const most_weeks_back = 52
pub const most_weeks_ahead = 104
const longest_span = 52

pub fn of_date(date: time.Date) -> Week { Week((date.day_number() - first_monday).floor_div(7)) }

// The week turns at midnight UTC.
pub fn at(now: Moment) -> Week {
  spec day = now.ms().floor_div(86_400_000)
  claim 4 + result * 7 <= day < 4 + (result + 1) * 7  // Day 0 was a Thursday.

  of_date(time.date(now))
}

pub fn monday(week: Week) -> time.Date { time.Date.from_day_number(first_monday + week * 7) }
pub fn sunday(week: Week) -> time.Date { time.Date.from_day_number(first_monday + week * 7 + 6) }

pub fn single(week: Week) -> Span { Span { first: week, last: week } }

pub fn onward(week: Week) -> Span {
  claim every other: Week { result.has(other) == (other >= week) }

  Span { first: week, last: 400_000 }
}

pub fn Span.has(self, week: Int) -> Bool { @first <= week <= @last }
pub fn Span.length(self) -> Int { @last - @first + 1 }

pub fn Span.overlaps(self, other: Span) -> Bool { @first <= other.last and other.first <= @last }

pub fn Span.shifted(self, by: Int) -> Span {
  Span { first: Week(@first + by), last: Week(@last + by) }
}

// Says why these weeks can't be entered for a stage or a visit, or returns none if they can.
pub fn Span.problem(self, this_week: Week) -> Text? {
  if @length() > longest_span { return "That's longer than a year." }
  if @last < this_week - most_weeks_back { return "That's more than a year ago." }
  if @last > this_week + most_weeks_ahead { return "That's more than two years away." }
  none
}

// Gives "8–21 Mar 2027", "22 Mar – 4 Apr 2027" or "27 Dec 2027 – 2 Jan 2028".
pub fn Span.dates(self) -> Text {
  (start, end) = (monday(@first), sunday(@last))
  if start.year != end.year { return "{full_date(start)} – {full_date(end)}" }
  if start.month != end.month { return "{start.day} {short_month(start)} – {full_date(end)}" }
  "{start.day}–{full_date(end)}"
}

// Gives "1–7 Mar 2027".
pub fn dates_of(week: Week) -> Text { single(week).dates() }

pub fn short_month(date: time.Date) -> Text { time.month_names[date.month - 1].first_bytes(3) }

pub fn full_date(date: time.Date) -> Text { "{date.day} {short_month(date)} {date.year}" }
