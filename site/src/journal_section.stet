// A plant's journal, and the form that adds a note to it.
import avatar { Avatar }
import widgets/relative_time { RelativeTime }
import ../../share/events { Planned }
import ../../share/season { Stage }
import ../../share/weeks
import ../../src/journal { Entry, JournalPage }
import ./wording

const first_entries = 6

pub view Journal(plant_id: Text, page: JournalPage, edit cursor: Text) {
  var shows_all = not @cursor.is_empty()

  <section class="wide">
    <h2>"Journal"</h2>
    <form
      class="row"
      on.submit={
        await Server.journal.write(plant_id, form)
        form.reset()
        @cursor = ""
      }
    >
      <div>
        <input
          name="note"
          aria-label="Note"
          placeholder="Write to this plant's artists and gardener"
          required
        />
      </div>
      <button>"Add note"</button>
    </form>
    <ul class="list journal">
      for i, entry in page.entries key i {
        if @shows_all or i < first_entries { <EntryRow entry={entry}/> }
      }
    </ul>
    if not @shows_all and page.entries.size > first_entries {
      <button class="link" on.click={@shows_all = true}>"Show earlier entries"</button>
    } else {
      <div class="row">
        if not @cursor.is_empty() { <button on.click={@cursor = ""}>"Latest page"</button> }
        if page.earlier is some(earlier) {
          <button on.click={@cursor = earlier}>"Earlier page"</button>
        }
      </div>
    }
  </section>
}

view EntryRow(entry: Entry) {
  <li>
    <Avatar name={entry.author}/>
    <div>
      <p class="prose"><strong>{entry.author}</strong> " {describe(entry)}"</p>
      <small><RelativeTime at={entry.at} is_past={true}/></small>
    </div>
  </li>
}

fn describe(entry: Entry) -> Text {
  match entry.event {
    :offered => "offered this plant."
    :revised(was, now) => {
      moved = Stage.all.filter(stage => was.weeks(stage) != now.weeks(stage))
      lines = moved.map(
        stage => "\n{stage.label}: {was.weeks(stage).dates()} → {now.weeks(stage).dates()}"
      )
      "revised the dates.{lines.join("")}"
    }
    :claimed(stages) if entry.planned.is_empty() => "claimed the {wording.stage_names(stages)}."
    :claimed(_) => "claimed {wording.listed(entry.planned.map(with_week))}."
    :released(stage, none) => "gave up the {stage.name}."
    :released(stage, some(artist)) => "released {artist}'s claim on the {stage.name}."
    :drew(stage) => "drew the {stage.name}."
    :took_back(stage, none) => "marked the {stage.name} as not drawn."
    :took_back(stage, some(artist)) => "marked {artist}'s {stage.name} as not drawn."
    :wrote(note) => "wrote: {note}"
    :handed_over(none) => "took over this plant."
    :handed_over(some(gardener)) => "handed this plant to {gardener}."
    :removed_picture(stage, artist) => "removed {artist}'s picture of the {stage.name}."
  }
}

fn with_week(planned: Planned) -> Text {
  "the {planned.stage.name} (planned for {weeks.dates_of(planned.week)})"
}
