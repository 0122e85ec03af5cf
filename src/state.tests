// These tests break each rule in `State.rules` on purpose. The mutations never do, so nothing else
// would notice if a rule were weakened or removed.
import ./access
import ./claims
import ./helpers { span, usual_season, week }

// Gus and Hal are gardeners, Cora is a coordinator, and the rest are illustrators.
table role_of(user_id: Str) -> Role {
  "gus" or "hal" => :gardener
  "cora"         => :coordinator
  else           => :illustrator
}

fn rose() -> Plant {
  Plant {
    gardener_id: "gus",
    details: Details { name: "Rosa canina", location: "Hedge" },
    season: usual_season(),
  }
}

fn itinerary_of(owner: Str) -> Private<Itinerary> {
  Private(owner, Itinerary { visits: [Visit { id: "1", weeks: span(-2, 20) }] })
}

// It's week 0. Ann is here from week -2 to week 20, has drawn the rose's bud, and has its flower.
fn sample_state() -> State {
  var sample = State {}
  sample.names.insert("ann", "ann")
  sample.plants.insert("rose", rose())
  sample.itineraries.insert("ann", itinerary_of("ann"))
  put_claim(edit sample, :bud, "ann", week(0))
  put_claim(edit sample, :flower, "ann")
  tell(edit sample, "ann", news_of(:flower), id: "old")
  write_entry(edit sample, "old", "gus")
  sample
}

fn put_claim(edit db: State, stage: Stage, artist_id: Str, drawn_in: Week? = none) {
  first_when_claimed = usual_season().weeks(stage).first
  db.claims.put(claim_key("rose", stage), Claim { artist_id, drawn_in, first_when_claimed })
}

fn remove_claim(edit db: State, stage: Stage) { db.claims.remove(claim_key("rose", stage)) }

fn delay(edit db: State, stage: Stage, by: Int = 1) {
  _ = db.plants.update("rose", plant => { plant.season = plant.season.shifted([stage], by) })
}

fn write_entry(edit db: State, id: Str, author_id: Str) {
  db.journal.put(("rose", id), Entry { at: Moment.epoch(), author_id, event: :offered })
}

// An unread notice about one of the rose's stages.
fn news_of(stage: Stage, is_urgent: Bool = true) -> Notice {
  Notice {
    at: Moment.epoch(),
    plant_id: "rose",
    plant_name: "Rosa",
    text: "News",
    is_urgent,
    stage,
  }
}

// Notices that would leave an artist unaware of what happened to this stage.
fn useless_news(stage: Stage) -> List<Notice> {
  [
    Notice { ..news_of(stage), plant_id: "briar" },
    Notice { ..news_of(stage), stage: Stage.all.first_where(other => other != stage) },
    Notice { ..news_of(stage), stage: none },
    Notice { ..news_of(stage), is_read: true },
  ]
}

fn tell(edit db: State, reader: Str, notice: Notice, id: Str = "new") {
  db.notices.put((reader, id), Private(reader, notice))
}

// Returns the rule that `user_id` would break by making this edit, or "" if it's allowed.
fn broken_by(user_id: Str, make_edit: fn(edit State)) -> Text {
  broken_in(sample_state(), user_id, make_edit)
}

fn broken_in(before: State, user_id: Str, make_edit: fn(edit State)) -> Text {
  var after = copy before
  var tx =
    saved_state.fake_tx(user_id, weeks.monday(week(0)).start_of_day(), role_of(user_id).rank())
  write_entry(edit after, "this change", user_id)  // as a mutation would
  make_edit(edit after)
  saved_state.run_rules(before, after, edit tx)
  if tx.broken_rule is some(rule) { "{rule.text()}" } else { "" }
}

test "only staff can set someone else's name" {
  expect broken_by(each("ann", "gus"), db => db.names.put("ann", "Ann")) == ""
  expect broken_by("bo", db => db.names.put("ann", "Ann")).contains("someone else's name")
}

test "only staff add an account" {
  expect broken_by(each("gus", "cora"), db => db.names.put("eve", "Eve")) == ""
  expect broken_by("eve", db => db.names.put("eve", "Eve")).contains("add an account")
}

test "nobody is given another's name, though namesakes can keep theirs" {
  var before = sample_state()
  before.names.insert("namesake", "ann")
  before.names.insert("bo", "Bo")
  for id in ["bo", "namesake", "new"] {
    for name in [" ANN ", "a\u{2060}nn\u{a0}"] {
      expect broken_in(before, "gus", db => db.names.put(id, name)).contains("another's name")
    }
  }

  expect broken_in(before, "bo", db => db.names.put("bo", "BO")) == ""
  expect broken_in(before, "ann", db => db.names.put("ann", "ann")) == ""
}

test "only staff offer or change plants" {
  expect broken_by("gus", db => db.plants.put("briar", rose())) == ""
  expect broken_by("ann", db => db.plants.put("briar", rose())).contains("only staff")
  expect broken_by("ann", db => db.plants.remove("rose")).contains("only staff")
}

test "only a plant's gardener or a coordinator describes or withdraws it" {
  var renamed = rose()
  renamed.details.name = "Rosa arvensis"
  expect broken_by(each("gus", "cora"), db => db.plants.put("rose", renamed)) == ""
  expect broken_by("hal", db => db.plants.put("rose", renamed)).contains("plant's gardener")
  expect broken_by("hal", db => db.plants.remove("rose")).contains("plant's gardener")
  expect broken_by("hal", db => db.plants.put("briar", rose())).contains("plant's gardener")

  taken_over = Plant { ..rose(), gardener_id: "hal" }
  expect broken_by(each("gus", "hal"), db => db.plants.put("rose", taken_over))
    .contains("plant's gardener")
}

test "a plant is handed only to enabled staff, who are told, and that's on the record" {
  (role, is_disabled) = (each(Role.illustrator, Role.gardener, Role.coordinator), each(false, true))
  (tx, gardener_id) = tx_with_account(role, is_disabled)
  (is_recorded, is_sent) = (each(true, false), each(true, false))
  before = sample_state()
  var after = copy before
  after.plants.put("rose", Plant { ..rose(), gardener_id })
  if is_recorded { write_entry(edit after, "new", "cora") }
  if is_sent { tell(edit after, gardener_id, news_of(:bud)) }
  expect rules.handovers_are_announced(before, after, tx)
    == (role is not :illustrator and not is_disabled and is_recorded and is_sent)
}

test "a stage that has an artist is never given to another" {
  expect broken_by(each("ann", "bo", "cora"), db => put_claim(edit db, :flower, "bo"))
    .contains("given to another")
}

test "revised dates leave every claim and drawing as it was" {
  expect broken_by("hal", db => delay(edit db, :fruit)) == ""
  removing = broken_by("cora", db => {
    delay(edit db, :fruit)
    remove_claim(edit db, :flower)
  })

  undoing = broken_by("cora", db => {
    delay(edit db, :fruit)
    put_claim(edit db, :bud, "ann")
  })

  expect removing.contains("revised dates leave") and undoing.contains("revised dates leave")
}

test "artists claim only for themselves, and only what they can see" {
  expect broken_by("ann", db => put_claim(edit db, :fruit, "ann")) == ""
  expect broken_by(each("ann", "bo"), db => put_claim(edit db, :fruit, "bo"))
    .contains("artists claim only")
}

test "a drawing is recorded by its artist, for a week that they were here" {
  expect broken_by("ann", db => put_claim(edit db, :flower, "ann", week(0))) == ""
  expect broken_by("ann", db => put_claim(edit db, :bud, "ann", week(-2))) == ""
  expect broken_by("ann", db => put_claim(edit db, :flower, "ann", week(each(-3, 1))))
    .contains("recorded by")
  expect broken_by("cora", db => put_claim(edit db, :flower, "ann", week(0)))
    .contains("recorded by")
}

test "no drawing is recorded more than four weeks early" {
  // The flower was first expected in week 4 when Ann claimed it.
  (moved_by, earliest) = each((0, 0), (9, 0), (-1, -1))
  var before = sample_state()
  delay(edit before, :flower, moved_by)
  expect broken_in(before, "ann", db => put_claim(edit db, :flower, "ann", week(earliest))) == ""
  expect broken_in(before, "ann", db => put_claim(edit db, :flower, "ann", week(earliest - 1)))
    .contains("four weeks early")
}

test "a claim keeps the first week that its stage had when it was made" {
  (stage, first_when_claimed) = (each(Stage.flower, Stage.fruit), each(none, some(week(3))))
  held = Claim { artist_id: "ann", first_when_claimed }
  expect broken_by("ann", db => db.claims.put(claim_key("rose", stage), held))
    .contains("keeps the first week")
}

test "a claim that has no first week is given its stage's, and keeps all else" {
  var before = state_with_picture()
  put_claim(edit before, :fruit, "ann")
  delay(edit before, :fruit)
  wanted = before.claims.all().values()
  for stage in [Stage.bud, Stage.flower] {
    _ = before.claims.update(claim_key("rose", stage), held => { held.first_when_claimed = none })
  }

  expect broken_in(before, "", db => claims.date_old_claims(edit db)) == ""
  claims.date_old_claims(edit before)
  expect before.claims.all().values() == wanted
}

test "only its artist or a coordinator takes back a drawing" {
  expect broken_by("ann", db => put_claim(edit db, :bud, "ann")) == ""
  expect broken_by(each("bo", "gus"), db => put_claim(edit db, :bud, "ann"))
    .contains("coordinator takes back")
  expect broken_by(each("ann", "cora"), db => remove_claim(edit db, :bud))
    .contains("coordinator takes back")
}

test "only its artist, its gardener or a coordinator releases a claim" {
  expect broken_by("ann", db => remove_claim(edit db, :flower)) == ""
  expect broken_by(each("bo", "hal"), db => remove_claim(edit db, :flower))
    .contains("coordinator releases")
}

test "a plant's gardener can't release its claims once they've left the staff" {
  var before = sample_state()
  before.plants.put("rose", Plant { ..rose(), gardener_id: "bo" })
  expect broken_in(before, "bo", db => remove_claim(edit db, :flower))
    .contains("coordinator releases")
}

fn picture(id: Str, media_type: Str = "image/png") -> Picture {
  Picture { id, file: SavedFile { file: attachments.fake_file(id), name: id, media_type } }
}

fn put_picture(edit db: State, stage: Stage, shown: Picture?) {
  _ = db.claims.update(claim_key("rose", stage), held => { held.picture = shown })
}

fn state_with_picture() -> State {
  var sample = sample_state()
  put_picture(edit sample, :bud, picture("old"))
  sample
}

test "only its artist adds or replaces a picture" {
  for before in [sample_state(), state_with_picture()] {
    expect broken_in(before, "ann", db => put_picture(edit db, :bud, picture("new"))) == ""
    for other in ["bo", "gus", "cora"] {
      expect broken_in(before, other, db => put_picture(edit db, :bud, picture("new")))
        .contains("adds a picture")
    }
  }
}

test "only its artist or a coordinator removes a picture" {
  before = state_with_picture()
  expect broken_in(before, "ann", db => put_picture(edit db, :bud, none)) == ""
  expect broken_by_removal("ann", news_of(:bud), :removed_picture(:bud, "ann")) == ""
  expect broken_in(before, each("bo", "gus"), db => put_picture(edit db, :bud, none))
    .contains("adds a picture")
}

test "an artist can add a thousandth picture but no more, whatever others have" {
  var before = sample_state()
  (owner, count) = (each("ann", "bo"), each(999, 1_000))
  for i in 0..count {
    before.plants.put("{i}", rose())
    held = Claim { artist_id: owner, drawn_in: week(0), picture: picture("{i}") }
    before.claims.put(claim_key("{i}", :bud), held)
  }

  broken = broken_in(before, "ann", db => put_picture(edit db, :bud, picture("new")))
  expect if (owner, count) == ("ann", 1_000) {
    broken.contains("artist's limit")
  } else {
    broken == ""
  }
}

test "a picture is an image file, on a stage that has been drawn" {
  expect broken_by("ann", db => put_picture(edit db, :flower, picture("new")))
    .contains("been drawn")
  left_behind = broken_in(state_with_picture(), "ann", db => {
    _ = db.claims.update(claim_key("rose", :bud), held => { held.drawn_in = none })
  })

  expect left_behind.contains("been drawn")
  expect broken_by("ann", db => put_picture(edit db, :bud, picture("new", "application/pdf")))
    .contains("an image file")
}

test "a plant that has a claim isn't withdrawn, even along with that claim" {
  var before = sample_state()
  remove_claim(edit before, :bud)
  sweeping = broken_in(before, each("gus", "cora"), db => {
    tell(edit db, "ann", news_of(:flower))
    remove_claim(edit db, :flower)
    db.plants.remove("rose")
  })

  expect sweeping.contains("isn't withdrawn")
  expect broken_by("gus", db => db.plants.remove("rose")).contains("isn't withdrawn")
}

test "every claim's plant exists" {
  var orphaned = sample_state()
  with_plant = copy orphaned
  orphaned.plants.remove("rose")
  expect not rules.claims_have_plants(with_plant, orphaned)
  expect broken_in(orphaned, "ann", db => put_claim(edit db, :bud, "ann")).contains("plant exists")
}

test "a journal is never rewritten" {
  expect broken_by("ann", db => write_entry(edit db, "new", "ann")) == ""
  expect broken_by("ann", db => write_entry(edit db, "new", "bo")).contains("journal")
  expect broken_by("cora", db => write_entry(edit db, "old", "cora")).contains("journal")
  expect broken_by("cora", db => db.journal.remove(("rose", "old"))).contains("journal")
}

test "each claim, release, drawing and take-back is on the record" {
  (stage, held) = each<(Stage, Claim?)>(
    (Stage.fruit, some(Claim { artist_id: "ann" })),
    (Stage.flower, none),
    (Stage.flower, some(Claim { artist_id: "ann", drawn_in: week(0) })),
    (Stage.bud, some(Claim { artist_id: "ann" })),
  )

  unrecorded = broken_by("ann", db => {
    db.journal.remove(("rose", "this change"))
    remove_claim(edit db, stage)
    if held is some(now) { put_claim(edit db, stage, now.artist_id, now.drawn_in) }
  })

  expect unrecorded.contains("on the record")
}

test "only an artist enters their visits, though staff can clear them" {
  expect broken_by("bo", db => db.itineraries.put("bo", itinerary_of("bo"))) == ""
  expect broken_by("gus", db => db.itineraries.remove("ann")) == ""
  expect broken_by("bo", db => db.itineraries.remove("ann")).contains("their visits")
  expect broken_by("bo", db => db.itineraries.put("bo", itinerary_of("ann")))
    .contains("their visits")
  expect broken_by(each("ann", "cora"), db => db.itineraries.put("bo", itinerary_of("bo")))
    .contains("their visits")
}

test "only an artist sets their pace" {
  var before = sample_state()
  before.paces.put("ann", Private("ann", ChosenPace { stages: 2 }))
  faster = Private("ann", ChosenPace { stages: 7 })
  expect broken_in(before, "ann", db => db.paces.put("ann", faster)) == ""
  expect broken_in(before, "bo", db => db.paces.put("bo", faster)).contains("their pace")
  for other in ["bo", "gus", "cora"] {
    expect broken_in(before, other, db => db.paces.put("ann", faster)).contains("their pace")
    expect broken_in(before, other, db => db.paces.remove("ann")).contains("their pace")
  }
}

// Ann's pace is 1. She has the rose's flower, which is expected in week 4 alone.
fn tight_state(fruit: Span) -> State {
  var sample = sample_state()
  sample.paces.put("ann", Private("ann", ChosenPace { stages: 1 }))
  sample.plants.put("rose", Plant {
    ..rose(),
    season: Season { ..usual_season(), flower: span(4, 4), fruit },
  })

  sample
}

fn claim_in_season(edit db: State, plant_id: Str, stage: Stage) {
  key = claim_key(plant_id, stage)
  db.claims.put(key, Claim { artist_id: "ann", first_when_claimed: db.first_week(key) })
  db.journal.put((plant_id, "claimed"), Entry {
    at: Moment.epoch(),
    author_id: "ann",
    event: :claimed([stage]),
  })

  given = access.saved_workload(db, "ann", week(0)).plan().week_for(plant_id, stage)
  put_weeks(edit db, (plant_id, "claimed"), [Planned { stage, week: given else week(0) }])
}

fn put_weeks(edit db: State, key: (Text, Text), stages: [Planned], owner: Str = "ann") {
  db.first_plans.put(key, Private(owner, FirstPlan { stages }))
}

test "a claim's entry has the weeks that its artist's plan gave" {
  // The flower has week 4, so the fruit gets week 5.
  before = tight_state(span(4, 6))
  key: (Text, Text) = ("rose", "claimed")
  (right, other) =
    (Planned { stage: :fruit, week: week(5) }, Planned { stage: :flower, week: week(4) })
  (stages, owner) = each<(List<Planned>?, Text)>(
    (some([right]), "ann"),
    (some([right]), "bo"),
    (some([Planned { ..right, week: week(4) }]), "ann"),
    (some([Planned { ..right, week: week(6) }]), "ann"),
    (some([other]), "ann"),
    (some([other, right]), "ann"),
    (some([]), "ann"),
    (none, "ann"),
  )

  broken = broken_in(before, "ann", db => {
    claim_in_season(edit db, "rose", :fruit)
    db.first_plans.remove(key)
    if stages is some(saved) { put_weeks(edit db, key, saved, owner: owner) }
  })

  is_right = stages == some([right]) and owner == "ann"
  expect if is_right { broken == "" } else { broken.contains("plan gave") }
}

test "an entry's weeks come and go with it, and never change" {
  var before = tight_state(span(4, 6))
  claim_in_season(edit before, "rose", :fruit)
  key: (Text, Text) = ("rose", "claimed")
  (user_id, later) = (each("ann", "cora"), [Planned { stage: :fruit, week: week(6) }])
  expect broken_in(before, user_id, db => put_weeks(edit db, key, later)).contains("never change")
  expect broken_in(before, user_id, db => db.first_plans.remove(key)).contains("never change")
  expect broken_in(before, user_id, db => put_weeks(edit db, ("rose", "this change"), later))
    .contains("come and go")

  // Nor can an older claim's entry be given any.
  before.first_plans.remove(key)
  expect broken_in(before, user_id, db => put_weeks(edit db, key, later)).contains("come and go")
}

test "a plant that's withdrawn leaves none of its journal's weeks behind" {
  var before = sample_state()
  before.plants.put("briar", rose())
  claim_in_season(edit before, "briar", :fruit)
  before.claims.remove(claim_key("briar", :fruit))
  is_tidy = each(true, false)
  broken = broken_in(before, "gus", db => {
    db.plants.remove("briar")
    db.journal.remove(("briar", "claimed"))
    if is_tidy { db.first_plans.remove(("briar", "claimed")) }
  })

  expect if is_tidy { broken == "" } else { broken.contains("come and go") }
}

test "no new claim overbooks its artist" {
  // The briar was offered before the rose, so its fruit would take the flower's week.
  (plant_id, (fruit, has_room)) =
    (each("rose", "briar"), each((span(4, 5), true), (span(4, 4), false)))
  var before = tight_state(fruit)
  before.plants.put("briar", before.plants.get("rose") else panic("it's there"))
  expect broken_in(before, "ann", db => claim_in_season(edit db, plant_id, :fruit))
    == if has_room { "" } else { "no new claim overbooks its artist" }
}

// Returns a change in which there's one saved account, and that account's id.
fn tx_with_account(role: Role, is_disabled: Bool) -> (saved_state.Tx, Text) {
  var tx = saved_state.fake_tx("cora", Moment.epoch(), Role.coordinator.rank())
  id = add_account(edit tx, "di", role, is_disabled)
  (tx, id)
}

fn add_account(edit tx: saved_state.Tx, name: Str, role: Role, is_disabled: Bool = false) -> Text {
  id = copy members.add_account(edit tx, "{name}@example.com", members.no_password(), database).id
  members.set_role(edit tx, id, role.rank(), members.allowed_by_app(), database)
  if is_disabled {
    members.disable(edit tx, id, members.allowed_by_app(), database)
  }

  id
}

test "the staff are given no visits, and an illustrator's last until they leave" {
  (role, is_disabled) = (each(Role.illustrator, Role.gardener, Role.coordinator), each(false, true))
  (tx, id) = tx_with_account(role, is_disabled)
  without = State {}
  var entered = copy without
  entered.itineraries.put(id, itinerary_of(id))
  var cleared = copy entered
  cleared.itineraries.remove(id)

  expect rules.visitors_are_illustrators(without, entered, tx) == (role is :illustrator)
  expect rules.illustrators_keep_visits(entered, cleared, tx)
    == (is_disabled or role is not :illustrator)
}

fn broken_by_release(user_id: Str, reader: Str, notice: Notice) -> Text {
  broken_by(user_id, db => {
    remove_claim(edit db, :flower)
    tell(edit db, reader, notice)
  })
}

test "an artist is told when someone else releases their claim" {
  expect broken_by_release(each("gus", "cora"), "ann", news_of(:flower)) == ""
  expect broken_by_release("gus", "bo", news_of(:flower)).contains("is told")
  for notice in useless_news(:flower) + [news_of(:flower, is_urgent: false)] {
    expect broken_by_release("gus", "ann", notice).contains("is told")
  }
}

fn broken_by_take_back(reader: Str, notice: Notice) -> Text {
  broken_by("cora", db => {
    put_claim(edit db, :bud, "ann")
    tell(edit db, reader, notice)
  })
}

test "an artist is told when someone else takes back their drawing" {
  expect broken_by_take_back("ann", news_of(:bud)) == ""
  expect broken_by_take_back("bo", news_of(:bud)).contains("is told")
  for notice in useless_news(:bud) + [news_of(:bud, is_urgent: false)] {
    expect broken_by_take_back("ann", notice).contains("is told")
  }
}

// Cora removes the picture of Ann's bud.
fn broken_by_removal(reader: Str, notice: Notice, event: Event) -> Text {
  broken_in(state_with_picture(), "cora", db => {
    put_picture(edit db, :bud, none)
    tell(edit db, reader, notice)
    db.journal.put(("rose", "new"), Entry { at: Moment.epoch(), author_id: "cora", event })
  })
}

test "an artist is told when someone else removes their picture, and that's on the record" {
  removal = Event.removed_picture(:bud, "ann")
  expect broken_by_removal("bo", news_of(:bud), removal).contains("their picture")
  for notice in useless_news(:bud) + [news_of(:bud, is_urgent: false)] {
    expect broken_by_removal("ann", notice, removal).contains("their picture")
  }

  for event in [Event.removed_picture(:flower, "ann"), Event.drew(:bud)] {
    expect broken_by_removal("ann", news_of(:bud), event).contains("their picture")
  }
}

// Here Ann has all three stages, and has drawn none.
fn broken_by_move(stages: [Stage], by: Int, notices: [Notice]) -> Text {
  var before = sample_state()
  for stage in Stage.all { put_claim(edit before, stage, "ann") }
  broken_in(before, "gus", db => {
    for stage in stages { delay(edit db, stage, by) }
    for i, notice in notices { tell(edit db, "ann", notice, id: "new {i}") }
  })
}

test "an artist is told when their undrawn stage moves" {
  expect broken_by("gus", db => delay(edit db, :bud)) == ""
  for stage in Stage.all {
    expect broken_by_move([stage], -1, [news_of(stage, is_urgent: false)]) == ""
    expect broken_by_move([stage], -1, []).contains("is told")
    expect broken_by_move([stage], -1, useless_news(stage)).contains("is told")
  }
}

test "each stage that moves needs a notice of its own" {
  expect broken_by_move([:bud, :flower], 1, [news_of(:bud), news_of(:flower)]) == ""
  expect broken_by_move([:bud, :flower], 1, [news_of(:flower)]).contains("is told")
  expect broken_by_move([:bud, :flower], 1, [news_of(:bud), news_of(:bud)]).contains("is told")
}

test "the notice is urgent if the claim is newly at risk" {
  for stage in Stage.all {
    expect broken_by_move([stage], 30, [news_of(stage)]) == ""
    expect broken_by_move([stage], 30, [news_of(stage, is_urgent: false)]).contains("is told")
  }
}

test "an artist is told when revised dates take away the week of a claim on another plant" {
  // The briar's fruit moves from week 5 to week 4, which the rose's flower had.
  var before = tight_state(span(5, 5))
  before.plants.put("briar", before.plants.get("rose") else panic("it's there"))
  claim_in_season(edit before, "briar", :fruit)
  for notice in useless_news(:flower) + [news_of(:flower, is_urgent: false), news_of(:flower)] {
    broken = broken_in(before, "gus", db => {
      _ = db.plants.update("briar", plant => { plant.season.fruit = span(4, 4) })
      tell(edit db, "ann", Notice { ..news_of(:fruit), plant_id: "briar" }, id: "moved")
      tell(edit db, "ann", notice)
    })

    expect if notice == news_of(:flower) { broken == "" } else { broken.contains("a claim's week") }
  }
}

test "a note or a stage that's given up reaches the gardener, or else every coordinator" {
  (role, is_disabled) = (each(Role.illustrator, Role.gardener), each(false, true))
  var tx = saved_state.fake_tx("ann", Moment.epoch(), Role.illustrator.rank())
  gardener_id = add_account(edit tx, "gus", role, is_disabled)
  coordinators = [
    add_account(edit tx, "cora", :coordinator),
    add_account(edit tx, "di", :coordinator),
  ]
  _ = add_account(edit tx, "left", :coordinator, is_disabled: true)

  var before = sample_state()
  before.plants.put("rose", Plant { ..rose(), gardener_id })
  var after = copy before
  if each(true, false) {
    remove_claim(edit after, :flower)
  } else {
    after.journal.put(("rose", "new"), Entry {
      at: Moment.epoch(),
      author_id: "ann",
      event: :wrote("Hi"),
    })
  }

  needed = if role is :gardener and not is_disabled { [gardener_id][..] } else { coordinators[..] }
  for reader in needed {
    expect not rules.gardeners_are_told(before, after, tx)
    tell(edit after, reader, news_of(:flower))
  }

  expect rules.gardeners_are_told(before, after, tx)
  useless = each(
    Notice { ..news_of(:flower), plant_id: "briar" },
    Notice { ..news_of(:flower), is_read: true },
  )
  tell(edit after, needed[0], useless)
  expect not rules.gardeners_are_told(before, after, tx)
}

test "only its reader can change a notice" {
  seen = Notice { ..news_of(:flower), is_read: true }
  expect broken_by("ann", db => tell(edit db, "ann", seen, id: "old")) == ""
  expect broken_by("cora", db => tell(edit db, "ann", seen, id: "old")).contains("its reader")
  expect broken_by("cora", db => db.notices.remove(("ann", "old"))).contains("its reader")
}
