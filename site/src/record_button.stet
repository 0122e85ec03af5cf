// Recording a drawing.
import widgets/dialog
import ../../share/weeks { Span, Week, most_weeks_back }
import ../../src/account { Me }
import ../../src/claims { Holding }
import ../../src/drawings
import ../../src/garden { Held }

// There's no button until there's a week that can be recorded.
pub view RecordButton(held: Held, expected: Span, me: Me) {
  live choices = weeks_here(me).filter(week => week >= held.earliest_drawing)
  var is_asking = false

  if not @choices.is_empty() {
    <button aria-label="Mark {held.holding.stage.name} as drawn" on.click={@is_asking = true}>
      "Mark as drawn"
    </button>
    if @is_asking {
      <dialog.Dialog aria-label="Your drawing" on.close={@is_asking = false}>
        <RecordForm
          holding={held.holding}
          expected={expected}
          choices={@choices}
          on.close={@is_asking = false}
        />
      </dialog.Dialog>
    }
  }
}

// The weeks of the past year in which the artist has been at the garden, latest first.
fn weeks_here(me: Me) -> List<Week> {
  past_year = List.filled_by(most_weeks_back + 1, ago => Week(me.this_week - ago))
  past_year.filter(week => me.visits.any(visit => visit.has(week)))
}

view RecordForm(holding: Holding, expected: Span, choices: List<Week>, on.close) {
  var week: Week = choices.first_where(it => expected.has(it)) else choices[0]

  <form on.submit={await Server.drawings.record(holding.plant_id, holding.stage, @week)}>
    <h2>"You've drawn the {holding.stage.name}"</h2>
    <label>
      "In the week of"
      <select value={edit @week}>
        for choice in choices {
          <option value={choice}>{weeks.dates_of(choice)}</option>
        }
      </select>
    </label>
    if not expected.has(@week) {
      <p class="alert warning">
        "That's outside the expected weeks, {expected.dates()}. Is this the right stage?"
      </p>
    }
    <footer>
      <button type="button" on.click={on.close()}>"Cancel"</button>
      <button class="primary">"Record drawing"</button>
    </footer>
  </form>
}
