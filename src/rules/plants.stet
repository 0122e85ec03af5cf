// The rules about offering a plant, changing it and handing it on.
part of rules

pub fn check_plants(before: State, after: State, edit tx: Tx) {
  kept_plants =
    tx.keeps_rule("only staff offer or change plants", plants_are_staffs(before, after, tx))
  proved require kept_plants

  kept_gardeners = tx.keeps_rule(
    "only a plant's gardener or a coordinator describes or withdraws it, and a coordinator hands it on",
    plants_keep_gardeners(before, after, tx),
  )
  proved require kept_gardeners

  kept_handovers = tx.keeps_rule(
    "a plant is handed only to enabled staff, who are told, and that's on the record",
    handovers_are_announced(before, after, tx),
  )
  proved require kept_handovers
}

pub fn plants_are_staffs(before: State, after: State, tx: Tx) -> Bool {
  after.plants.all_changes(before.plants, (_, _, _) => caller_is_staff(tx))
}

// Any gardener may revise a plant's dates, so this leaves out its season.
pub fn plants_keep_gardeners(before: State, after: State, tx: Tx) -> Bool {
  after.plants.all_changes(before.plants, (_, old_plant, new_plant) => {
    was = old_plant else return new_plant?.gardener_id == tx.user_id
    is_in_charge = was.gardener_id == tx.user_id or caller_is_coordinator(tx)
    now = new_plant else return is_in_charge
    (now.gardener_id == was.gardener_id or caller_is_coordinator(tx))
      and (now.details == was.details or is_in_charge)
  })
}

pub fn handovers_are_announced(before: State, after: State, tx: Tx) -> Bool {
  after.plants.all_changes(before.plants, (id, old_plant, new_plant) => {
    was = old_plant else return true
    now = new_plant else return true
    now.gardener_id == was.gardener_id
      or (is_enabled_staff(tx, now.gardener_id)
        and has_new_entry(before, after, id)
        and is_caller_or_gets_notice(before, after, tx, now.gardener_id)
        and all_notices_are_about(before, after, id))
  })
}
