// The rules about drawings' pictures.
part of rules

pub fn check_pictures(before: State, after: State, edit tx: Tx) {
  kept_pictures = tx.keeps_rule(
    "only its artist adds a picture, and only they or a coordinator remove it",
    pictures_are_own(before, after, tx),
  )
  proved require kept_pictures

  // The store would refuse one more by itself, but in words that blame the site.
  kept_picture_limit = tx.keeps_rule(
    "no picture is added past its artist's limit",
    pictures_are_rationed(before, after),
  )
  proved require kept_picture_limit
}

// A claim that has a picture is drawn, so `drawings_last` keeps it from being removed.
pub fn pictures_are_own(before: State, after: State, tx: Tx) -> Bool {
  after.claims.all_changes(before.claims, (_, was, now) => {
    held = now else return true
    held.picture == was?.picture
      or held.artist_id == tx.user_id
      or (held.picture is none and caller_is_coordinator(tx))
  })
}

pub fn pictures_are_rationed(before: State, after: State) -> Bool {
  after.claims.all_changes(before.claims, (_, was, now) => {
    held = now else return true
    held.picture is none
      or was?.picture is not none
      or after.count_pictures(held.artist_id) <= most_pictures
  })
}
