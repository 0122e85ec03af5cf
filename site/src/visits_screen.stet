// An illustrator's own visits.
import calls
import widgets/dialog
import ../../share/weeks { Span, Week }
import ../../src/account
import ../../src/visits { Visit }
import ./shell { Shell }
import ./timeline { Bar, Timeline, Track }
import ./scale
import ./visit_forms { NewVisitForm, VisitEditor }

view VisitsScreen() at "/visits" in Shell {
  live me = await Server.account.me()
  live my_visits = await Server.visits.mine()
  live year = scale.fitting(@me.visits, @me.this_week)

  <title>"My visits"</title>
  <hgroup>
    <h1>"My visits"</h1>
    <p>
      "Only you and the garden's staff see these dates. Other artists see which stages you could draw."
    </p>
  </hgroup>
  <Timeline scale={@year}>
    <Track scale={@year}>
      for visit in @my_visits {
        <Bar class="stay" scale={@year} span={visit.weeks}>"Visit"</Bar>
      }
    </Track>
  </Timeline>
  <div class="columns">
    <div class="wide">
      if @my_visits.is_empty() { <p class="empty">"You haven't entered a visit yet."</p> }
      <ul class="list visits">
        for visit in @my_visits { <VisitRow visit={visit} this_week={@me.this_week}/> }
      </ul>
    </div>
    <div><NewVisitForm this_week={@me.this_week}/></div>
  </div>
}

view VisitRow(visit: Visit, this_week: Week) {
  live dates = visit.weeks.dates()
  live decision = calls.deciding_on(visit)
  var is_editing = false

  action remove() {
    skip if running

    question = "Remove your visit of {@dates}?"
    if await dialog.confirm(question, accept: "Remove visit", is_destructive: true) {
      await Server.visits.remove(@decision.seen)
    }
  }

  <li tabindex="-1">
    if @is_editing {
      <VisitEditor visit={visit} this_week={this_week} on.close={@is_editing = false}/>
    } else {
      <div><strong>{@dates}</strong><small>{describe(visit.weeks, this_week)}</small></div>
      <button aria-label="Change {@dates}" on.click={@is_editing = true}>"Change"</button>
      <button class="ghost" aria-label="Remove {@dates}" on.click={remove()}>"Remove"</button>
    }
  </li>
}

fn describe(visit: Span, this_week: Week) -> Text {
  length = visit.length().with_noun("week", "weeks")
  if visit.last < this_week { return "{length}, now over" }
  if visit.has(this_week) { return "{length}, and you're here now" }
  "{length}, starting in {(visit.first - this_week).with_noun("week", "weeks")}"
}
