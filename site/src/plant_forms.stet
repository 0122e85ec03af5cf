// Offering a plant, and changing how it's described.
import editing { Draft }
import router
import widgets/dialog
import ../../share/description { Color, Details }
import ../../share/season { Season }
import ../../share/weeks { Week }
import ../../src/account
import ../../src/garden { PlantCard }
import ../../src/plants { Offer }
import ./layout { Field }
import ./shell { Shell }
import ./week_fields { WeekFields }

view OfferScreen() at "/offer" in Shell {
  live me = await Server.account.me()
  var draft = Draft<Offer>.blank().preset((edit new) => new.season.set(all_in(@me.this_week)))

  <title>"Offer a plant"</title>
  <hgroup>
    <h1>"Offer a plant"</h1>
    <p>"Your best guess at the weeks will do. You can revise them as the season unfolds."</p>
  </hgroup>
  <form
    class="offer"
    edits={edit @draft}
    key={1}
    on.submit={
      id = await Server.plants.offer(form)
      router.push("/plants/{id}")
    }
  >
    <div class="columns">
      <div class="card stack">
        <h2>"The plant"</h2>
        <DetailsFields details={edit @draft.details}/>
      </div>
      <div class="card stack">
        <h2>"When to expect it"</h2>
        <SeasonFields this_week={@me.this_week} expected={edit @draft.season}/>
      </div>
    </div>
    <footer>
      <button type="button" on.click={router.push("/plants")}>"Cancel"</button>
      <button class="primary">"Offer this plant"</button>
    </footer>
  </form>
}

fn all_in(week: Week) -> Season {
  span = weeks.single(week)
  Season { bud: span, flower: span, fruit: span }
}

pub view DetailsDialog(card: PlantCard, on.close) {
  var draft = Draft.of(card.details)

  // Escape and a click outside both come here, and either can be a slip.
  action dismiss() {
    skip if running

    may_close = @draft.value() == card.details
      or await dialog.confirm(
        "Discard your changes?",
        accept: "Discard",
        decline: "Keep editing",
        is_destructive: true,
      )
    if may_close { await on.close() }
  }

  <dialog.Dialog aria-label="Details" on.close={dismiss()}>
    <form
      edits={edit @draft}
      key={card.id}
      on.submit={
        await Server.plants.describe(card.id, form)
        on.close()
      }
    >
      <h2>"Edit details"</h2>
      <DetailsFields details={edit @draft}/>
      <footer>
        <button type="button" on.click={on.close()}>"Cancel"</button>
        <button class="primary">"Save"</button>
      </footer>
    </form>
  </dialog.Dialog>
}

view DetailsFields(edit details: Draft<Details>) {
  <Field label="Botanical name" value={edit @details.name} required/>
  <Field label="Common name" value={edit @details.common_name}/>
  <Field label="Where it grows" value={edit @details.location} required/>
  <label>
    "Flower color"
    <select value={edit @details.color}>
      for color in Color.all { <option value={color}>{color.label}</option> }
    </select>
  </label>
  <div>
    <label>
      "Advice for the artist" <textarea rows="3" value={edit @details.advice}></textarea>
    </label>
  </div>
}

pub view SeasonFields(this_week: Week, edit expected: Draft<Season>) {
  <fieldset>
    <legend>"In bud"</legend>
    <WeekFields subject="Bud" this_week={this_week} span={edit @expected.bud}/>
  </fieldset>
  <fieldset>
    <legend>"In flower"</legend>
    <WeekFields subject="Flower" this_week={this_week} span={edit @expected.flower}/>
  </fieldset>
  <fieldset>
    <legend>"In fruit"</legend>
    <WeekFields subject="Fruit" this_week={this_week} span={edit @expected.fruit}/>
  </fieldset>
}
