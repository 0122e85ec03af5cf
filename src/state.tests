// These tests break each rule in `State.rules` on purpose. The mutations never do, so nothing else
// would notice if a rule were weakened or removed.

// Gus and Hal are gardeners, Cora is a coordinator, and the rest are illustrators.
table role_of(user_id: Str) -> Role {
  "gus" or "hal" => :gardener
  "cora"         => :coordinator
  else           => :illustrator
}

fn rose() -> Plant {
  Plant { gardener_id: "gus", details: Details { name: "Rosa canina", location: "Hedge" } }
}

fn sample_state() -> State {
  var sample = State {}
  sample.plants.insert("rose", rose())
  sample
}

// Returns the rule that `user_id` would break by making this edit, or "" if it's allowed.
fn broken_by(user_id: Str, make_edit: fn(edit State)) -> Text {
  before = sample_state()
  var after = copy before
  var tx = saved_state.fake_tx(user_id, Moment.epoch(), role_of(user_id).rank())
  make_edit(edit after)
  saved_state.run_rules(before, after, edit tx)
  if tx.broken_rule is some(rule) { "{rule.text()}" } else { "" }
}

test "only staff can set someone else's name" {
  expect broken_by(each("ann", "gus"), db => db.names.put("ann", "Ann")) == ""
  expect broken_by("bo", db => db.names.put("ann", "Ann")).contains("someone else's name")
}

test "only staff offer or change plants" {
  expect broken_by("gus", db => db.plants.put("briar", rose())) == ""
  expect broken_by("ann", db => db.plants.put("briar", rose())).contains("only staff")
  expect broken_by("ann", db => db.plants.remove("rose")).contains("only staff")
}
