// The rules about accounts and their names.
part of rules

pub fn check_people(before: State, after: State, edit tx: Tx) {
  tx.guard_rule("only staff can set someone else's name", names_are_own(before, after, tx))

  kept_accounts =
    tx.keeps_rule("only staff add an account", accounts_are_invited(before, after, tx))
  proved require kept_accounts

  kept_names =
    tx.keeps_rule("nobody is given another's name", new_names_are_free(before, after, tx))
  proved require kept_names
}

pub fn names_are_own(before: State, after: State, tx: Tx) -> Bool {
  caller_is_staff(tx) or after.names.all_changes(before.names, (id, _, _) => id == tx.user_id)
}

// Each account gets its name as it's made. The one from ADMIN_EMAIL is made as a coordinator.
pub fn accounts_are_invited(before: State, after: State, tx: Tx) -> Bool {
  caller_is_staff(tx) or after.names.all_changes(before.names, (_, was, _) => was is not none)
}

// Older data can have namesakes. So can the coordinator from ADMIN_EMAIL, which is the only account
// that `accounts_are_invited` lets add itself.
pub fn new_names_are_free(before: State, after: State, tx: Tx) -> Bool {
  after.names.all_changes(before.names, (id, was, now) => {
    name = now else return true
    if was is none and id == tx.user_id { return true }
    after.names.all()
      .to_list()
      .all(((other_id, other)) => { other_id == id or not names.are_same(other, name) })
  })
}
