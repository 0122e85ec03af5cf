fn week_of(date: Str) -> Week { of_date(time.Date.parse(date) else panic("not a date")) }

fn span_of(first: Str, last: Str) -> Span { Span { first: week_of(first), last: week_of(last) } }

test "a week runs from Monday to Sunday" {
  expect week_of("2027-03-01") == week_of("2027-03-07")
  expect week_of("2027-03-08") == week_of("2027-03-07") + 1
}

test "a week's first and last days are in that week" (week: Week) {
  expect monday(week).weekday() == 1 and of_date(monday(week)) == week
  expect sunday(week).weekday() == 7 and of_date(sunday(week)) == week
}

test "dates name a month or a year twice only if it changes" {
  expect span_of("2027-03-08", "2027-03-15").dates() == "8–21 Mar 2027"
  expect span_of("2027-03-22", "2027-03-29").dates() == "22 Mar – 4 Apr 2027"
  expect span_of("2027-12-27", "2027-12-27").dates() == "27 Dec 2027 – 2 Jan 2028"
}

test "spans overlap if they share even one week" {
  expect Span { first: 1, last: 3 }.overlaps(each(single(1), single(3), Span { first: 0, last: 9 }))
  expect not Span { first: 1, last: 3 }.overlaps(single(each(0, 4)))
}

test "weeks can be entered right up to each limit" {
  expect Span { first: 100, last: 151 }.problem(100) is none
  expect Span { first: 100, last: 152 }.problem(100) == "That's longer than a year."
  expect single(each(48, 204)).problem(100) is none
  expect single(47).problem(100) == "That's more than a year ago."
  expect single(205).problem(100) == "That's more than two years away."
}
