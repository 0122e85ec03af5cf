// A pair of fields for a run of weeks.
import editing { Draft }
import ../../share/weeks { Span, Week, most_weeks_ahead, most_weeks_back }

// Moving either end past the other takes that one along.
pub view WeekFields(subject: Str, this_week: Week, edit span: Draft<Span>) {
  live first = @span.first.value() else this_week
  live last = @span.last.value() else this_week

  <div class="week-fields">
    <label>
      "From"
      <select
        aria-label="{subject} from"
        value={edit @span.first}
        on.change={if @first > @last { @span.last.set(@first) }}
      >
        for week in choices(this_week, @first) {
          <option value={week}>"Mon {weeks.full_date(weeks.monday(week))}"</option>
        }
      </select>
    </label>
    <label>
      "Until"
      <select
        aria-label="{subject} until"
        value={edit @span.last}
        on.change={if @last < @first { @span.first.set(@last) }}
      >
        for week in choices(this_week, @last) {
          <option value={week}>"Sun {weeks.full_date(weeks.sunday(week))}"</option>
        }
      </select>
    </label>
  </div>
}

// The chosen week is always offered, even if it's outside the usual range.
fn choices(this_week: Week, chosen: Week) -> List<Week> {
  earliest = this_week - most_weeks_back
  var offered = List<Week>()
  for week in earliest..=this_week + most_weeks_ahead { offered.push(Week(week)) }
  if not offered.has(chosen) { offered.push(chosen) }
  offered.sorted()
}
