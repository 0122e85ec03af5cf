// One artist's pace and plan, for the staff.
import ../../src/plans
import ./plan_weeks { PlanWeeks }
import ./shell { Shell }

view PlanScreen(id: Text) at "/illustrators/{id}" in Shell {
  live artist = await Server.plans.of_artist(id)

  <title>"{@artist.name}'s plan"</title>
  <hgroup>
    <h1>"{@artist.name}'s plan"</h1>
    <p>"They draw {@artist.workload.pace.with_noun("stage", "stages")} a week."</p>
  </hgroup>
  <PlanWeeks workload={@artist.workload}/>
}
