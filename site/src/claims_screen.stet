// An illustrator's plan, and then their claims in the order that they come due.
import ../../src/account { Me }
import ../../src/garden
import ../../src/plans
import ./cards { PlantStage }
import ./plan_weeks { PlanWeeks }
import ./shell { Shell }
import ./stage_group { StageGroup }

view ClaimsScreen() at "/claims" in Shell {
  live me = await Server.account.me()
  live plants = await Server.garden.plants()
  live workload = await Server.plans.mine()
  live mine = cards.my_stages(@plants)

  <title>"My claims"</title>
  <h1>"My claims"</h1>
  <section>
    <hgroup>
      <h2>"My plan"</h2>
      <p>
        "You draw {@workload.pace.with_noun("stage", "stages")} a week. "
        <a href="/visits">"Change your pace or your visits"</a>
      </p>
    </hgroup>
    <PlanWeeks workload={@workload}/>
  </section>
  if @mine.is_empty() {
    <div class="empty">
      <p>"You haven't claimed anything yet."</p>
      <a class="button" href="/">"See your matches"</a>
    </div>
  }
  <StageGroup status={:at_risk} stages={@mine} me={@me}>
    <hgroup>
      <h2>"At risk"</h2>
      <p>
        "These are still yours. "
        <a href="/visits">"Change a visit"</a>
        " to catch one, or release it to another artist."
      </p>
    </hgroup>
  </StageGroup>
  <StageGroup status={:overbooked} stages={@mine} me={@me}>
    <hgroup>
      <h2>"Overbooked"</h2>
      <p>
        "These are still yours. "
        <a href="/visits">"Stay longer or change your pace"</a>
        " to make room, or release a claim."
      </p>
    </hgroup>
  </StageGroup>
  <StageGroup status={:claimed} stages={@mine} me={@me}>
    <hgroup><h2>"To draw"</h2></hgroup>
  </StageGroup>
  <StageGroup status={:drawn} stages={@mine} me={@me}><hgroup><h2>"Drawn"</h2></hgroup></StageGroup>
}
