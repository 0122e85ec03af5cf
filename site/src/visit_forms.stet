// Adding a visit, changing one, and setting the pace for them all.
import editing { Draft }
import widgets/toasts
import ../../share/plan { Pace, Workload }
import ../../share/weeks { Span, Week }
import ../../src/plans
import ../../src/visits { Visit }
import ./visit_change
import ./week_fields { WeekFields }
import ./wording

pub view NewVisitForm(this_week: Week, start: Week) {
  var draft = Draft<Span>.blank().preset((edit new) => new.set(weeks.single(start)))

  <form
    class="card"
    edits={edit @draft}
    key={1}
    on.submit={
      await Server.visits.add(form)
      form.reset()
    }
  >
    <h2>"Add a visit"</h2>
    <WeekFields subject="New visit" this_week={this_week} span={edit @draft}/>
    <footer><button class="primary">"Add visit"</button></footer>
  </form>
}

pub view VisitEditor(visit: Visit, workload: Workload, on.close) {
  var draft = Draft.of(visit.weeks)

  <form
    edits={edit @draft}
    key={visit.id}
    on.submit={
      await Server.visits.change(visit.id, form)
      on.close()
    }
  >
    <WeekFields subject="Visit" this_week={workload.this_week} span={edit @draft}/>
    harm = visit_change.harm(visit.weeks, @draft.value(), workload)
    if wording.visit_warning(harm) is some(warning) {
      <p class="alert warning" role="status">{warning}</p>
    }
    <footer>
      <button type="button" on.click={on.close()}>"Cancel"</button>
      <button class="primary">"Save"</button>
    </footer>
  </form>
}

pub view PaceForm(pace: Pace) {
  var draft = Draft.of(pace)

  <form
    class="card"
    edits={edit @draft}
    key={1}
    on.submit={
      await Server.plans.set_pace(form)
      toasts.show("Your pace has been saved.", kind: :success)
    }
  >
    <h2>"My pace"</h2>
    <label>
      "Stages I draw in a week"
      <select value={edit @draft}>
        for stages in 1..=7 {
          <option value={stages}>{stages}</option>
        }
      </select>
    </label>
    <p class="muted">"Your weeks are planned at this pace. Only you and the staff see it."</p>
    <footer><button>"Save pace"</button></footer>
  </form>
}
