// Revising a plant's dates, beside what that would do to each claim.
import editing { Draft }
import icons { Icon }
import router
import ../../share/matching { Status }
import ../../share/preview { Holder }
import ../../share/season { Season, Stage }
import ../../share/weeks { Week }
import ../../src/account
import ../../src/garden
import ../../src/revisions
import ./plant_forms { SeasonFields }
import ./scale
import ./shell { Shell }
import ./timeline { Bar, Timeline, Track }

view RevisionScreen(id: Text) at "/plants/{id}/dates" in Shell {
  live me = await Server.account.me()
  live plant = await Server.garden.one(id)
  live holders = await Server.revisions.holders(id)
  var draft = Draft.of(@plant.season)
  live revised = @draft.value() else @plant.season

  fn shift(by: Int) {
    undrawn = @plant.stages.filter(card => card.status is not :drawn).map(card => card.stage)
    @draft.set(@revised.shifted(undrawn, by))
  }

  <title>"Revise dates"</title>
  <hgroup>
    <h1>"Revise dates for " <span class="latin">{@plant.details.name}</span></h1>
    <p>
      "Every claim and drawing is kept. An artist gets a notice if a stage they've yet to draw moves, or loses its week in their plan."
    </p>
  </hgroup>
  <div class="revision">
    <form
      class="card"
      edits={edit @draft}
      key={id}
      on.submit={
        await Server.revisions.revise(id, form)
        router.push("/plants/{id}")
      }
    >
      <fieldset>
        <legend>"Move all undrawn stages"</legend>
        <div class="row">
          <button type="button" on.click={shift(-1)}>
            <Icon name={icons.arrow_left}/>"A week earlier"
          </button>
          <button type="button" on.click={shift(1)}>
            "A week later"<Icon name={icons.arrow_right}/>
          </button>
        </div>
      </fieldset>
      <SeasonFields this_week={@me.this_week} expected={edit @draft}/>
      <footer>
        <button type="button" on.click={router.push("/plants/{id}")}>"Cancel"</button>
        <button class="primary">"Save dates"</button>
      </footer>
    </form>
    <Preview
      id={id}
      saved={@plant.season}
      revised={@revised}
      holders={@holders}
      this_week={@me.this_week}
    />
  </div>
}

view Preview(id: Text, saved: Season, revised: Season, holders: List<Holder>, this_week: Week) {
  live year = scale.fitting(saved.spans() + revised.spans(), this_week)

  <div class="stack" aria-live="polite">
    <hgroup>
      <h2>"What this would do"</h2>
      <p>"Each artist's visits are shaded behind their stage."</p>
    </hgroup>
    <Timeline scale={@year}>
      for stage in Stage.all {
        holder = preview.holder(holders, stage)
        before = preview.status(holders, id, saved, stage, this_week)
        after = preview.status(holders, id, revised, stage, this_week)
        <div class="timeline-row">
          <p
            class="row-label outcome"
            class.danger={after is :at_risk}
            class.warning={after is :overbooked}
          >
            {outcome(holder, stage, before, after)}
          </p>
          <Track scale={@year} visits={holder?.workload.visits else []}>
            if saved.weeks(stage) != revised.weeks(stage) {
              <Bar class="is-passed" scale={@year} span={saved.weeks(stage)}>"Was"</Bar>
            }
            <Bar
              class="stage-{stage.name} is-{after.name}"
              scale={@year}
              span={revised.weeks(stage)}
            >
              {stage.label}
            </Bar>
          </Track>
        </div>
      }
    </Timeline>
    for it in preview.lost_weeks(holders, id, revised)
        key "{it.task.plant_id} {it.task.stage.name}" {
      <p class="alert warning crowded">
        "{it.artist}'s claim on the {it.task.stage.name} of {it.task.name} would be overbooked."
      </p>
    }
  </div>
}

fn outcome(holder: Holder?, stage: Stage, before: Status, after: Status) -> Text {
  held = holder else return "Nobody has claimed the {stage.name}."
  if held.is_drawn {
    return "{held.artist} has drawn the {stage.name}, and that stays."
  }

  match matching.effect(before, after) {
    :endangered => "{held.artist}'s claim on the {stage.name} would be at risk."
    :still_at_risk => "{held.artist}'s claim on the {stage.name} would still be at risk."
    :rescued => "{held.artist} could see the {stage.name} again."
    :lost_week => "{held.artist}'s claim on the {stage.name} would be overbooked."
    :still_overbooked => "{held.artist}'s claim on the {stage.name} would still be overbooked."
    :rescued_but_overbooked =>
      "{held.artist} could see the {stage.name} again, but it would be overbooked."
    :fitted_in => "{held.artist}'s plan would have a week for the {stage.name} again."
    :safe => "{held.artist} can still see the {stage.name}."
  }
}
