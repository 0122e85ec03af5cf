// The three decisions on a claim: releasing it, taking back its drawing and removing its picture.
// Each asks first, and is stopped once if someone else has changed the claim since it was shown.
import calls { Seen }
import widgets/dialog
import ../../src/claims { Holding }
import ../../src/drawings
import ../../src/garden { Held }
import ../../src/pictures
import ./lasting_question
import ./picture_upload
import ./wording

pub view ReleaseButton(held: Held) {
  live decision = deciding_on_claim(held.holding)
  live stage = held.holding.stage.name

  action release() {
    skip if running

    // A claim that becomes overbooked moves to another list, which mustn't close the question.
    question = "Release {wording.whose(held)} claim on the {@stage}?"
    detail = "Any artist who can see it will then be free to claim it."
    if await lasting_question.confirm(question, detail, "Release claim") {
      await Server.claims.release(await @decision.seen())
    }
  }

  <button aria-label="Release {@stage}" on.click={release()}>"Release"</button>
}

pub view TakeBackButton(held: Held) {
  live decision = deciding_on_claim(held.holding)
  live stage = held.holding.stage.name

  action take_back() {
    skip if running

    question = "Mark {wording.whose(held)} {@stage} as not drawn?"
    detail = "This is for a drawing that was recorded by mistake. The claim stays, and any picture is deleted."
    if await dialog.confirm(question, detail, accept: "Mark as not drawn", is_destructive: true) {
      picture_upload.cancel(held.holding)
      await Server.drawings.take_back(await @decision.seen())
    }
  }

  <button class="ghost" aria-label="Take back {@stage}" on.click={take_back()}>"Take back"</button>
}

// This is drawn even while there's no picture, so that it notices one that takes another's place.
pub view RemovePictureButton(held: Held) {
  live has_picture = held.holding.picture_id is not none
  live decision = deciding_on_claim(held.holding, has_button: @has_picture)
  live is_taking_back = not Server.drawings.take_back.pending.is_empty()

  action remove() {
    skip if running

    (question, detail) = ("Remove this picture?", "The stage stays drawn.")
    if await dialog.confirm(question, detail, accept: "Remove", is_destructive: true) {
      await Server.pictures.remove(await @decision.seen())
    }
  }

  if @has_picture and held.allowed.has(:remove_picture) {
    <button disabled={@is_taking_back} on.click={remove()}>"Remove picture"</button>
  }
}

// ## Which changes stop a decision

// A claim as its button was drawn with it, and whether one of this page's saves was under way.
data Shown { holding: Holding, has_had_button: Bool, is_saving: Bool }

// Whether this change may have gone unnoticed, and matters.
fn stops_next_press(was: Shown, now: Shown) -> Bool {
  // The change that first brings a button doesn't stop it.
  if not was.has_had_button { return false }

  // Nobody is stopped by what they did on this page. A save's change comes while it's under way, or
  // just as it ends.
  if was.is_saving or now.is_saving { return false }

  // Becoming overbooked never stops a release, as in `claims.as_seen`. Every other change does.
  now.holding != was.holding and apart_from_plan(now.holding) != was.holding
}

// Whether this page is sending anything that could change how the claim stands. A save about
// another claim counts too, since it can take or free a week in the same plan.
fn is_saving(holding: Holding) -> Bool {
  picture_upload.is_sending(holding)
    or not Server.claims.release.pending.is_empty()
    or not Server.drawings.record.pending.is_empty()
    or not Server.drawings.take_back.pending.is_empty()
    or not Server.pictures.remove.pending.is_empty()
}

// A decision mustn't overtake this page's earlier saves, or be sent without their changes. It looks
// again after waiting, since another decision that was waiting may have gone first.
fn earlier_saves(holding: Holding) {
  while is_saving(holding) {
    await until not is_saving(holding)
    await sleep(1ms)  // so that the page has first drawn what the save changed
  }
}

// The server takes this for the same claim, whether or not the plan has a week for it.
fn apart_from_plan(holding: Holding) -> Holding {
  if holding.status is :overbooked { Holding { ..holding, status: :claimed } } else { holding }
}

// This takes the place of `calls.deciding_on`, which is stopped by any change at all.
helper deciding_on_claim(holding: Holding, has_button: Bool = true) {
  var last = Shown { holding, has_had_button: has_button, is_saving: false }
  var is_stopped = false

  task watch {
    restart on holding, is_saving(holding)

    has_had_button = @last.has_had_button or has_button
    now = Shown { holding, has_had_button, is_saving: is_saving(holding) }
    if stops_next_press(@last, now) { @is_stopped = true }
    @last = now
  }

  // What to send the server, which checks it against any change that the page hasn't had yet.
  pub fn seen() -> Seen<Holding> {
    await earlier_saves(holding)
    if @is_stopped {
      @is_stopped = false
      fail calls.invalid(
        "That wasn't saved, because this has changed since you opened it. Please check it and try again."
      )
    }

    // `watch` stops with its row. If that went during a save, the save may have given the claim a
    // week, and so moved it to another list.
    went_while_saving = @last.is_saving

    // allow(unchecked-edit): `watch` has checked each change that a refresh brought.
    Seen.of(if went_while_saving { apart_from_plan(@last.holding) } else { @last.holding })
  }
}
