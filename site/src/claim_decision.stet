// What someone saw of a claim, when they release it, take back its drawing or remove its picture.
import calls { Seen }
import ../../src/claims { Holding }
import ../../src/drawings
import ../../src/pictures
import ./picture_upload

// Every change matters, apart from becoming overbooked. `claims.as_seen` says the same of one that
// the page hasn't had yet.
fn matters(was: Holding, now: Holding) -> Bool {
  now != was and now != Holding { ..was, status: was.status.given_plan(has_no_week: true) }
}

// If someone else changes the claim while it's shown, that may have gone unnoticed, so it stops the
// next press. `calls.deciding_on` does the same, but takes this page's own upload for such a
// change, and also what a release or a take-back does to the plan's other claims.
//
// Changes count from when there's first a button, so the one that brings it doesn't stop it.
pub helper deciding_on_claim(shown: Holding, has_button: Bool = true) {
  var last_shown = shown
  var has_had_button = has_button
  var is_overtaken = false
  var was_saving = false

  live is_saving = picture_upload.is_sending(shown)
    or not Server.claims.release.pending.is_empty()
    or not Server.drawings.record.pending.is_empty()
    or not Server.drawings.take_back.pending.is_empty()
    or not Server.pictures.remove.pending.is_empty()

  task watch {
    restart on shown, @is_saving

    // A save's change comes while it's under way, or just as it ends.
    is_own = @is_saving or @was_saving
    if @has_had_button and not is_own and matters(@last_shown, shown) { @is_overtaken = true }
    @has_had_button = @has_had_button or has_button
    @was_saving = @is_saving
    @last_shown = shown
  }

  pub fn seen() -> Seen<Holding> {
    // The server may have a change that this page has sent, and doesn't show yet. `await until`
    // could go on before `watch` has seen it.
    while @is_saving { await sleep(50ms) }
    if @is_overtaken {
      @is_overtaken = false
      fail calls.invalid(
        "That wasn't saved, because this has changed since you opened it. Please check it and try again."
      )
    }

    // If the row went during a save, that gave its claim a week and moved it to another list.
    if @was_saving and @last_shown.status is :overbooked { @last_shown.status = :claimed }

    // allow(unchecked-edit): `watch` has checked each change that a refresh brought.
    Seen.of(@last_shown)
  }
}
