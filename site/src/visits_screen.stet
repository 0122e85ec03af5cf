// An illustrator's own visits.
import calls
import widgets/dialog
import ../../share/plan { Workload }
import ../../share/weeks { Span, Week }
import ../../src/account { Me }
import ../../src/garden
import ../../src/plans
import ../../src/visits { Visit }
import ./openings { Openings }
import ./shell { Shell }
import ./visit_change
import ./visit_forms { NewVisitForm, PaceForm, VisitEditor }
import ./wording

view VisitsScreen() at "/visits" in Shell {
  live me = await Server.account.me()
  live my_visits = await Server.visits.mine()
  live workload = await Server.plans.mine()
  live plants = await Server.garden.plants()
  live start = first_week_away(@me)

  <title>"My visits"</title>
  <hgroup>
    <h1>"My visits"</h1>
    <p>
      "Only you and the garden's staff see these dates. Other artists see which stages you could draw."
    </p>
  </hgroup>
  <div class="columns">
    <div>
      if @my_visits.is_empty() { <p class="empty">"You haven't entered a visit yet."</p> }
      <ul class="list visits">
        for visit in @my_visits { <VisitRow visit={visit} workload={@workload}/> }
      </ul>
    </div>
    <div><NewVisitForm key={@start} this_week={@me.this_week} start={@start}/></div>
    if @me.role is :illustrator { <div><PaceForm pace={@workload.pace}/></div> }
  </div>
  if not @plants.is_empty() { <Openings plants={@plants} me={@me}/> }
}

// From this one on.
fn first_week_away(me: Me) -> Week {
  var week = me.this_week
  while me.visits.any(visit => visit.has(week)) { week += 1 }
  week
}

view VisitRow(visit: Visit, workload: Workload) {
  live dates = visit.weeks.dates()
  live decision = calls.deciding_on(visit)
  var is_editing = false

  action remove() {
    skip if running

    question = "Remove your visit of {@dates}?"
    warning = wording.visit_warning(visit_change.harm(visit.weeks, none, workload)) else ""
    if await dialog.confirm(question, warning, accept: "Remove visit", is_destructive: true) {
      await Server.visits.remove(@decision.seen)
    }
  }

  <li tabindex="-1">
    if @is_editing {
      <VisitEditor visit={visit} workload={workload} on.close={@is_editing = false}/>
    } else {
      <div><strong>{@dates}</strong><small>{describe(visit.weeks, workload.this_week)}</small></div>
      <button aria-label="Change {@dates}" on.click={@is_editing = true}>"Change"</button>
      <button class="ghost" aria-label="Remove {@dates}" on.click={remove()}>"Remove"</button>
    }
  </li>
}

fn describe(visit: Span, this_week: Week) -> Text {
  length = visit.length().with_noun("week", "weeks")
  if visit.last < this_week { return "{length}, now over" }
  if visit.has(this_week) { return "{length}, and you're here now" }
  "{length}, starting in {(visit.first - this_week).with_noun("week", "weeks")}"
}
