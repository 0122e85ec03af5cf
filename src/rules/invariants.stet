// The rules that are true of the rows themselves, whichever release saved them.
part of rules

pub fn check_invariants(before: State, after: State, edit checks: Checks) {
  kept_plants = checks.keeps_rule("every claim's plant exists", claims_have_plants(before, after))
  proved require kept_plants

  kept_pictures = checks.keeps_rule(
    "a picture is an image file, on a stage that has been drawn",
    pictures_are_of_drawings(before, after),
  )
  proved require kept_pictures
}

pub fn claims_have_plants(before: State, after: State) -> Bool {
  after.claims.all_changes(before.claims, (key, _, now) => now is none or after.plants.has(key.0))
    and after.plants.all_changes(
      before.plants,
      (id, _, now) => now is not none or after.claims.count_under(id) == 0,
    )
}

// `all_new_values` skips a claim whose picture and drawing are as they were. So a proof about a
// change that leaves those alone, such as `date_old_claims`, needn't know that the saved row was
// right.
pub fn pictures_are_of_drawings(before: State, after: State) -> Bool {
  are_drawn = after.claims.all_new_values(
    before.claims,
    held => (held.picture is not none, held.is_drawn()),
    ((has_picture, is_drawn)) => is_drawn or not has_picture,
  )

  are_images = after.claims.all_new_values(
    before.claims,
    held => held.picture,
    picture => { picture?.file.is_picture() != false },
  )

  are_drawn and are_images
}
