// The three decisions on a claim: releasing it, taking back its drawing and removing its picture.
// Each asks first, and is stopped once if someone else has changed the claim since it was shown.
import calls { Seen }
import widgets/dialog
import ../../src/claims { Holding }
import ../../src/drawings
import ../../src/garden { Held }
import ../../src/pictures
import ./lasting_question
import ./picture_upload
import ./wording

pub view ReleaseButton(held: Held) {
  live decision = deciding_on_claim(held.holding)
  live stage = held.holding.stage.name

  action release() {
    skip if running

    // A claim that becomes overbooked moves to another list, which mustn't close the question.
    question = "Release {wording.whose(held)} claim on the {@stage}?"
    detail = "Any artist who can see it will then be free to claim it."
    if await lasting_question.confirm(question, detail, "Release claim") {
      await Server.claims.release(await @decision.seen())
    }
  }

  <button aria-label="Release {@stage}" on.click={release()}>"Release"</button>
}

pub view TakeBackButton(held: Held) {
  live decision = deciding_on_claim(held.holding)
  live stage = held.holding.stage.name

  action take_back() {
    skip if running

    question = "Mark {wording.whose(held)} {@stage} as not drawn?"
    detail = "This is for a drawing that was recorded by mistake. The claim stays, and any picture is deleted."
    if await dialog.confirm(question, detail, accept: "Mark as not drawn", is_destructive: true) {
      picture_upload.cancel(held.holding)
      await Server.drawings.take_back(await @decision.seen())
    }
  }

  <button class="ghost" aria-label="Take back {@stage}" on.click={take_back()}>"Take back"</button>
}

// This is drawn even while there's no picture, so that it notices one that takes another's place.
pub view RemovePictureButton(held: Held) {
  live has_picture = held.holding.picture_id is not none
  live decision = deciding_on_claim(held.holding, has_button: @has_picture)
  live is_taking_back = not Server.drawings.take_back.pending.is_empty()

  action remove() {
    skip if running

    (question, detail) = ("Remove this picture?", "The stage stays drawn.")
    if await dialog.confirm(question, detail, accept: "Remove", is_destructive: true) {
      await Server.pictures.remove(await @decision.seen())
    }
  }

  if @has_picture and held.allowed.has(:remove_picture) {
    <button disabled={@is_taking_back} on.click={remove()}>"Remove picture"</button>
  }
}

// Every change matters, apart from becoming overbooked. `claims.as_seen` says the same of one that
// the page hasn't had yet.
fn matters(was: Holding, now: Holding) -> Bool {
  now != was and now != Holding { ..was, status: was.status.given_plan(has_no_week: true) }
}

// If someone else changes the claim while it's shown, that may have gone unnoticed, so it stops the
// next press. `calls.deciding_on` does the same, but takes this page's own upload for such a
// change, and also what a release or a take-back does to the plan's other claims.
//
// Changes count from when there's first a button, so the one that brings it doesn't stop it.
helper deciding_on_claim(shown: Holding, has_button: Bool = true) {
  var last_shown = shown
  var has_had_button = has_button
  var is_overtaken = false
  var was_saving = false

  live is_saving = picture_upload.is_sending(shown)
    or not Server.claims.release.pending.is_empty()
    or not Server.drawings.record.pending.is_empty()
    or not Server.drawings.take_back.pending.is_empty()
    or not Server.pictures.remove.pending.is_empty()

  task watch {
    restart on shown, @is_saving

    // A save's change comes while it's under way, or just as it ends.
    is_own = @is_saving or @was_saving
    if @has_had_button and not is_own and matters(@last_shown, shown) { @is_overtaken = true }
    @has_had_button = @has_had_button or has_button
    @was_saving = @is_saving
    @last_shown = shown
  }

  pub fn seen() -> Seen<Holding> {
    // The server may have a change that this page has sent, and doesn't show yet. `await until`
    // could go on before `watch` has seen it.
    while @is_saving { await sleep(50ms) }
    if @is_overtaken {
      @is_overtaken = false
      fail calls.invalid(
        "That wasn't saved, because this has changed since you opened it. Please check it and try again."
      )
    }

    // If the row went during a save, that gave its claim a week and moved it to another list.
    if @was_saving and @last_shown.status is :overbooked { @last_shown.status = :claimed }

    // allow(unchecked-edit): `watch` has checked each change that a refresh brought.
    Seen.of(@last_shown)
  }
}
