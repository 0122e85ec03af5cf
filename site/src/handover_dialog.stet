// A coordinator's form for handing a plant to another gardener.
import calls
import widgets/dialog
import ../../src/garden { Care, PlantCard }
import ../../src/people { Person }
import ../../src/plants

pub view HandoverDialog(plant: PlantCard, care: Care, on.close) {
  live everyone = Server.people.list()
  live choices = @everyone.map(people => others_on_staff(people, care.gardener_id))
  live decision = calls.deciding_on(care.gardener_id)
  var chosen = ""

  <dialog.Dialog aria-label="Hand on" on.close={on.close()}>
    <form
      on.submit={
        await Server.plants.hand_over(plant.id, @chosen, @decision.seen)
        on.close()
      }
    >
      <h2>"Hand on {plant.details.name}"</h2>
      <label>
        "New gardener"
        <select value={edit @chosen} required>
          <option value="">"Choose someone"</option>
          for person in @choices else [] {
            <option value={person.id}>"{person.name} ({person.email})"</option>
          }
        </select>
      </label>
      <p class="muted">
        if @choices?.is_empty() == true {
          "There's nobody else on the staff. You can invite a gardener from People."
        } else {
          "Its dates, claims, drawings and pictures stay as they are."
        }
      </p>
      <footer>
        <button type="button" on.click={on.close()}>"Cancel"</button>
        <button class="primary">"Hand it on"</button>
      </footer>
    </form>
  </dialog.Dialog>
}

fn others_on_staff(everyone: [Person], gardener_id: Str) -> List<Person> {
  everyone.filter(it => it.role is not :illustrator and not it.is_disabled and it.id != gardener_id)
}
