const march_first: Week = 2_982

fn span(first: Int, last: Int) -> Span {
  Span { first: Week(march_first + first), last: Week(march_first + last) }
}

test "a bar covers all of its first week and all of its last" {
  // This runs from week -1 to week 38, so each of its 40 weeks takes 2.5%.
  scale = fitting([span(3, 4), span(30, 37)], march_first)
  expect scale.place(span(3, 4)) == Place { left: 10.0, width: 5.0 }
  expect scale.place(span(30, 37)) == Place { left: 77.5, width: 20.0 }
}

test "what's long past is cut off" {
  scale = fitting([span(-30, -20), span(-8, 32)], march_first)
  expect scale.place(span(-30, -20)) == Place { left: 0.0, width: 0.0 }
  expect scale.place(span(-8, -5)) == Place { left: 0.0, width: 5.0 }
}

test "months are marked where they begin, and January by its year" {
  months = fitting([span(30, 37)], march_first).months()
  expect months[0].label == "Mar" and months[0].left == 2.5 and months.size == 9
  expect fitting([span(60, 70)], march_first).months().map(it => it.label)
    == ["Apr", "Jul", "Oct", "2028", "Apr", "Jul"]
}
