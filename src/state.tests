// These tests break each rule in `State.rules` on purpose. The mutations never do, so nothing else
// would notice if a rule were weakened or removed.
import ./helpers { span, usual_season }

// Gus and Hal are gardeners, Cora is a coordinator, and the rest are illustrators.
table role_of(user_id: Str) -> Role {
  "gus" or "hal" => :gardener
  "cora"         => :coordinator
  else           => :illustrator
}

fn rose() -> Plant {
  Plant {
    gardener_id: "gus",
    details: Details { name: "Rosa canina", location: "Hedge" },
    season: usual_season(),
  }
}

fn itinerary_of(owner: Str) -> Private<Itinerary> {
  Private(owner, Itinerary { visits: [Visit { id: "1", weeks: span(-2, 4) }] })
}

fn sample_state() -> State {
  var sample = State {}
  sample.plants.insert("rose", rose())
  sample.itineraries.insert("ann", itinerary_of("ann"))
  sample
}

// Returns the rule that `user_id` would break by making this edit, or "" if it's allowed.
fn broken_by(user_id: Str, make_edit: fn(edit State)) -> Text {
  before = sample_state()
  var after = copy before
  var tx = saved_state.fake_tx(user_id, Moment.epoch(), role_of(user_id).rank())
  make_edit(edit after)
  saved_state.run_rules(before, after, edit tx)
  if tx.broken_rule is some(rule) { "{rule.text()}" } else { "" }
}

test "only staff can set someone else's name" {
  expect broken_by(each("ann", "gus"), db => db.names.put("ann", "Ann")) == ""
  expect broken_by("bo", db => db.names.put("ann", "Ann")).contains("someone else's name")
}

test "only staff offer or change plants" {
  expect broken_by("gus", db => db.plants.put("briar", rose())) == ""
  expect broken_by("ann", db => db.plants.put("briar", rose())).contains("only staff")
  expect broken_by("ann", db => db.plants.remove("rose")).contains("only staff")
}

test "only a plant's gardener or a coordinator describes or withdraws it" {
  var renamed = rose()
  renamed.details.name = "Rosa arvensis"
  expect broken_by(each("gus", "cora"), db => db.plants.put("rose", renamed)) == ""
  expect broken_by("hal", db => db.plants.put("rose", renamed)).contains("plant's gardener")
  expect broken_by("hal", db => db.plants.remove("rose")).contains("plant's gardener")
  expect broken_by("hal", db => db.plants.put("briar", rose())).contains("plant's gardener")

  taken_over = Plant { ..rose(), gardener_id: "hal" }
  expect broken_by("hal", db => db.plants.put("rose", taken_over)).contains("plant's gardener")
}

test "only an artist enters their visits, though staff can clear them" {
  expect broken_by("bo", db => db.itineraries.put("bo", itinerary_of("bo"))) == ""
  expect broken_by("gus", db => db.itineraries.remove("ann")) == ""
  expect broken_by("bo", db => db.itineraries.remove("ann")).contains("their visits")
  expect broken_by("bo", db => db.itineraries.put("bo", itinerary_of("ann")))
    .contains("their visits")
  expect broken_by(each("ann", "cora"), db => db.itineraries.put("bo", itinerary_of("bo")))
    .contains("their visits")
}
