// Plays random seasons against the real server, and compares each with a model that knows only
// lists of weeks. The model shares no code with share/matching.stet or src/brief.stet, and has to
// stay that way.
import calls { Edit, Seen }
import server/scenarios { TestClient, checkpoint, wait }
import ../share/matching { Outlook, Status }
import ../share/preview
import ../share/room { Room }
import ../share/season { Season, Stage }
import ../share/weeks { Span, Week }
import ./cast { gardener, illustrator, signed_in }
import ./claims
import ./drawings
import ./garden { PlantCard }
import ./helpers { claiming, holding, offer_of, revising, set_pace, span, statuses, week }
import ./journal
import ./main { play }
import ./notices
import ./plans
import ./plants
import ./revisions
import ./visits

type Artist = ann | bo | cy
type Plant = iris | rose
type Start = Int where 0 <= it <= 6
type Extra = Int where 0 <= it <= 2
type Shift = Int where -2 <= it <= 3
type Ago = Int where 0 <= it <= 2  // in weeks
type Pace = Int where 1 <= it <= 3
type Nth = Int where 0 <= it <= 2  // which of an artist's visits

type Step =
  | add_visit(Artist, Start, Extra)
  | move_visit(Artist, Nth, Start, Extra)
  | remove_visit(Artist, Nth)
  | move_stage(Plant, Stage, Start, Extra)
  | shift(Plant, Shift)
  | ask_for(Artist, Plant, Stage)
  | give_up(Plant, Stage)
  | release(Plant, Stage)
  | draw(Plant, Stage, Ago)
  | take_back(Plant, Stage)
  | set_pace(Artist, Pace)
  | next_week

// ## The model

data ModelStage {
  weeks: List<Int>,
  weeks_when_claimed: List<Int> = [],
  artist: Artist? = none,
  is_drawn: Bool = false,
  drawn_in: Int = 0,
}

data News { plant: Text, text: Text, is_urgent: Bool }

data ClaimMade { artist: Artist, plant: Plant, stage: Stage, planned_in: Week? }

data Model {
  now: Int = 0,
  plants: List<List<ModelStage>>,
  visits: List<List<List<Int>>>,  // For each artist, the weeks of each visit, earliest first.
  paces: List<Int> = [3, 3, 3],
  news: List<List<News>> = [[], [], []],  // For each artist, oldest first.
  claims_made: List<ClaimMade> = [],      // Oldest first.
}

fn Model.stage(self, plant: Plant, stage: Stage) -> edit ModelStage {
  @plants[Int(plant)][Int(stage)]
}

fn Model.is_here(self, artist: Artist, number: Int) -> Bool {
  @visits[Int(artist)].any(visit => visit.has(number))
}

fn Model.sees(self, artist: Artist, stage: ModelStage) -> Bool {
  stage.weeks.any(it => it >= @now and @is_here(artist, it))
}

fn Model.status(self, stage: ModelStage) -> Status {
  if stage.is_drawn { return :drawn }
  if stage.artist is some(artist) {
    return if @sees(artist, stage) { :claimed } else { :at_risk }
  }

  if stage.weeks.any(it => it >= @now) { :open } else { :passed }
}

fn all_stages() -> List<(Plant, Stage)> {
  Plant.all.flat_map(plant => Stage.all.map(stage => (plant, stage)))
}

// The week that each of an artist's claims gets, for those that get one.
fn Model.plan(self, artist: Artist) -> Map<(Plant, Stage), Int> {
  theirs = all_stages().filter(((plant, stage)) => @stage(plant, stage).artist == artist)
  var given = Map<(Plant, Stage), Int>()
  for number in @visits[Int(artist)].flat_map(visit => visit).filter(it => it >= @now) {
    drawn = theirs.map(it => @stage(it.0, it.1)).count(it => it.is_drawn and it.drawn_in == number)
    for _ in drawn..@paces[Int(artist)] {
      waiting = theirs.filter(it => {
        not given.has(it)
          and not @stage(it.0, it.1).is_drawn
          and @stage(it.0, it.1).weeks.has(number)
      })

      if waiting.min_by(it => @stage(it.0, it.1).weeks.max() else 0) is some(next) {
        given[next] = number
      }
    }
  }

  given
}

// How a stage stands to its own artist, and to the staff.
fn Model.full_status(self, plant: Plant, stage: Stage) -> Status {
  status = @status(@stage(plant, stage))
  artist = @stage(plant, stage).artist else return status
  if status is :claimed and not @plan(artist).has((plant, stage)) { :overbooked } else { status }
}

fn Model.shown_to(self, artist: Artist, plant: Plant, stage: Stage) -> Status {
  held = @stage(plant, stage)
  if held.artist == artist { @full_status(plant, stage) } else { @status(held) }
}

// The week that a stage has in its artist's plan.
fn Model.planned_in(self, plant: Plant, stage: Stage) -> Week? {
  artist = try @stage(plant, stage).artist
  week(try @plan(artist).get((plant, stage)))
}

fn Model.has_room(self, artist: Artist, plant: Plant, stages: [Stage]) -> Bool {
  var grown = copy self
  for stage in stages { grown.stage(plant, stage).artist = artist }
  later = grown.plan(artist)
  stages.all(stage => later.has((plant, stage))) and @plan(artist).all((key, _) => later.has(key))
}

fn Model.can_draw(self, artist: Artist, stage: ModelStage) -> Bool {
  (stage.artist else artist) == artist and @sees(artist, stage)
}

fn Model.outlook(self, artist: Artist, stages: [ModelStage]) -> Outlook {
  undrawn = stages.filter(stage => not stage.is_drawn)
  left = undrawn.filter(stage => not @can_draw(artist, stage))
  if undrawn.is_empty() { return :complete }
  if left.is_empty() { return :alone }
  drew = stages.filter(stage => stage.is_drawn and stage.artist == artist)
  if left.size == undrawn.size and drew.is_empty() { return :out_of_reach }
  if left.all(stage => @status(stage) is :claimed) { :with_others } else { :needs_second }
}

fn Model.suggested_to(self, artist: Artist, stage: ModelStage) -> List<Text> {
  if @status(stage) is :drawn | :claimed { return [] }
  Artist.all.filter(other => other != artist and @sees(other, stage)).map(it => Text(it.name))
}

fn Model.is_recent(self, numbers: [Int]) -> Bool { numbers.any(it => it >= @now - 52) }

fn Model.dates(self, plant: Plant) -> Season {
  spans = @plants[Int(plant)].map(stage => span_of(stage.weeks))
  Season { bud: spans[0], flower: spans[1], fruit: spans[2] }
}

fn span_of(numbers: [Int]) -> Span { span(numbers[0], numbers[numbers.size - 1]) }

fn run_of(start: Int, extra: Int) -> List<Int> { List.filled_by(extra + 1, i => start + i) }

// ## Its steps

data Scene {
  plant_ids: List<Text>,
  gus: TestClient,
  coordinator: TestClient,
  artists: List<TestClient>,
}

fn Scene.id(self, plant: Plant) -> Text { @plant_ids[Int(plant)] }

// Takes the step in the model and on the server, and checks that they agree on whether it's
// allowed.
fn Model.take_step(edit self, edit scene: Scene, step: Step) {
  match step {
    :add_visit(artist, start, extra) => @add_visit(scene, artist, run_of(start, extra))
    :move_visit(artist, nth, start, extra) => @move_visit(scene, artist, nth, run_of(start, extra))
    :remove_visit(artist, nth) => @remove_visit(scene, artist, nth)
    :move_stage(plant, stage, start, extra) =>
      @move_stage(scene, plant, stage, run_of(start, extra))
    :shift(plant, by) => @revise(scene, plant, @shifted(plant, by))
    :ask_for(artist, plant, stage) => @ask_for(scene, artist, plant, stage)
    :give_up(plant, stage) => @release(scene, plant, stage, by_gardener: false)
    :release(plant, stage) => @release(scene, plant, stage, by_gardener: true)
    :draw(plant, stage, ago) => @draw(scene, plant, stage, @now - ago)
    :take_back(plant, stage) => @take_back(scene, plant, stage)
    :set_pace(artist, pace) => {
      @paces[Int(artist)] = pace
      set_pace(scene.artists[Int(artist)], pace)
    }
    :next_week => {
      @now += 1
      wait(24h * 7)

      // Their sessions would otherwise run out.
      scene.gus = signed_in("gus")
      scene.coordinator = signed_in("admin")
      scene.artists = Artist.all.map(artist => signed_in(artist.name))
    }
  }
}

// Returns whether the visit is allowed, and only adds it if so.
fn Model.try_visit(edit self, artist: Artist, numbers: [Int]) -> Bool {
  if not @is_recent(numbers) or numbers.any(it => @is_here(artist, it)) { return false }
  @visits[Int(artist)].push(numbers)
  @visits[Int(artist)].sort()
  true
}

fn Model.add_visit(edit self, scene: Scene, artist: Artist, numbers: [Int]) {
  is_allowed = @try_visit(artist, numbers)
  adding = Server.visits.add(span_of(numbers))
  expect scene.artists[Int(artist)].post_call(adding).status() == status_if(is_allowed)
}

fn Model.move_visit(edit self, scene: Scene, artist: Artist, nth: Nth, numbers: [Int]) {
  visit = copy scene.artists[Int(artist)].send(Server.visits.mine()).get(nth) else return
  var moved = copy self
  moved.visits[Int(artist)].remove(nth)
  is_allowed = moved.try_visit(artist, numbers)
  changing = Server.visits.change(visit.id, Edit.of(visit.weeks, span_of(numbers)))
  expect scene.artists[Int(artist)].post_call(changing).status() == status_if(is_allowed)
  if is_allowed { self = moved }
}

fn Model.remove_visit(edit self, scene: Scene, artist: Artist, nth: Nth) {
  visit = copy scene.artists[Int(artist)].send(Server.visits.mine()).get(nth) else return
  scene.artists[Int(artist)].send(Server.visits.remove(Seen.of(visit)))
  @visits[Int(artist)].remove(nth)
}

fn Model.move_stage(edit self, scene: Scene, plant: Plant, stage: Stage, numbers: [Int]) {
  var moved = copy self
  moved.stage(plant, stage).weeks = numbers
  @revise(scene, plant, moved)
}

fn Model.shifted(self, plant: Plant, by: Int) -> Model {
  var moved = copy self
  for edit stage in moved.plants[Int(plant)] { stage.weeks = stage.weeks.map(it => it + by) }
  moved
}

fn Model.revise(edit self, scene: Scene, plant: Plant, take moved: Model) {
  id = scene.id(plant)
  holders = scene.gus.send(Server.revisions.holders(id))
  dates = moved.dates(plant)
  previewed = Stage.all.map(stage => preview.status(holders, id, dates, stage, week(@now)))

  changed = Stage.all.filter(stage => moved.stage(plant, stage) != @stage(plant, stage))
  is_allowed = changed.all(stage => @is_recent(moved.stage(plant, stage).weeks))
  reply = scene.gus.post_call(revising(id, @dates(plant), dates))
  expect reply.status() == status_if(is_allowed)
  if not is_allowed { return }
  expect statuses(scene.gus, id) == previewed

  for stage in changed {
    artist = @stage(plant, stage).artist else continue
    (was, now) = (@full_status(plant, stage), moved.full_status(plant, stage))
    if now is :drawn { continue }
    text = "gus moved the {stage.name} to {dates.weeks(stage).dates()}. {verdict(was, now)}"
    moved.tell(artist, plant, text, is_urgent: was != now and (was is :claimed or now is :at_risk))
  }

  var elsewhere = List<Text>()
  for (other, stage) in all_stages().sorted_by(it => @stage(it.0, it.1).weeks.max() else 0) {
    artist = @stage(other, stage).artist else continue
    if other == plant and changed.has(stage) { continue }
    if @full_status(other, stage) is :claimed and moved.full_status(other, stage) is :overbooked {
      cause = "gus moved the dates of {plant.name}"
      text = "Your claim on the {stage.name} is now overbooked, because {cause}."
      moved.tell(artist, other, text)
      if other != plant { elsewhere.push("{artist.name} {other.name} {stage.name}") }
    }
  }

  named = preview.lost_weeks(holders, id, dates)
  expect named.map(it => "{it.artist} {it.task.name} {it.task.stage.name}").sorted()
    == elsewhere.sorted()
  self = moved
}

table verdict(was: Status, now: Status) -> Str {
  :at_risk    | :at_risk    => "Your claim is still at risk."
  _           | :at_risk    => "Your claim is now at risk."
  :claimed    | :overbooked => "Your claim is now overbooked."
  :overbooked | :overbooked => "Your claim is still overbooked."
  :at_risk    | :overbooked => "Your claim is no longer at risk, but it's overbooked."
  :at_risk    | _           => "Your claim is no longer at risk."
  :overbooked | _           => "Your claim is no longer overbooked."
  _           | _           => "You can still see it."
}

fn Model.tell(edit self, artist: Artist, plant: Plant, text: Str, is_urgent: Bool = true) {
  @news[Int(artist)].push(News { plant: plant.name, text, is_urgent })
}

fn Model.ask_for(edit self, scene: Scene, artist: Artist, plant: Plant, stage: Stage) {
  is_allowed = @stage(plant, stage).artist is none
    and @sees(artist, @stage(plant, stage))
    and @has_room(artist, plant, [stage])
  reply = scene.artists[Int(artist)].post_call(claiming(scene.id(plant), [stage], @dates(plant)))
  expect reply.status() == status_if(is_allowed)
  if not is_allowed { return }
  edit claimed = @stage(plant, stage)
  claimed.artist = artist
  claimed.weeks_when_claimed = claimed.weeks
  @claims_made.push(ClaimMade { artist, plant, stage, planned_in: @planned_in(plant, stage) })
}

fn Model.release(edit self, scene: Scene, plant: Plant, stage: Stage, by_gardener: Bool) {
  artist = @stage(plant, stage).artist else return
  is_allowed = not @stage(plant, stage).is_drawn
  caller = if by_gardener { scene.gus } else { scene.artists[Int(artist)] }
  releasing = Server.claims.release(holding(scene.gus, scene.id(plant), stage))
  expect caller.post_call(releasing).status() == status_if(is_allowed)
  if not is_allowed { return }
  @stage(plant, stage).artist = none
  if by_gardener {
    @tell(artist, plant, "gus released your claim on the {stage.name}.")
  }
}

fn Model.draw(edit self, scene: Scene, plant: Plant, stage: Stage, number: Int) {
  held = copy @stage(plant, stage)
  artist = held.artist else return
  is_too_early = (held.weeks + held.weeks_when_claimed).all(it => it - number > 4)
  is_allowed = not held.is_drawn and @is_here(artist, number) and not is_too_early
  recording = Server.drawings.record(scene.id(plant), stage, week(number))
  expect scene.artists[Int(artist)].post_call(recording).status() == status_if(is_allowed)
  if not is_allowed { return }
  @stage(plant, stage).is_drawn = true
  @stage(plant, stage).drawn_in = number
}

fn Model.take_back(edit self, scene: Scene, plant: Plant, stage: Stage) {
  artist = @stage(plant, stage).artist else return
  is_allowed = @stage(plant, stage).is_drawn
  taking_back = Server.drawings.take_back(holding(scene.gus, scene.id(plant), stage))
  expect scene.coordinator.post_call(taking_back).status() == status_if(is_allowed)
  if not is_allowed { return }
  @stage(plant, stage).is_drawn = false
  @tell(artist, plant, "Coordinator marked your {stage.name} as not drawn after all.")
}

fn status_if(is_allowed: Bool) -> Int {
  if is_allowed { 200 } else { 400 }
}

// ## Playing a season

// These come first, so that even a short season has claims to put at risk, and weeks to lose.
const opening: List<Step> = [
  :ask_for(:ann, :rose, :bud),
  :ask_for(:bo, :rose, :flower),
  :ask_for(:ann, :rose, :fruit),
  :ask_for(:ann, :iris, :bud),
  :ask_for(:ann, :iris, :flower),
  :set_pace(:ann, 1),
]

fn start_season() -> (Model, Scene) {
  iris = [run_of(0, 1), run_of(1, 1), run_of(3, 1)]
  rose = [run_of(0, 2), run_of(2, 1), run_of(5, 1)]
  model = Model {
    plants: [iris, rose].map(stages => stages.map(numbers => ModelStage { weeks: numbers })),
    visits: [[run_of(0, 3), run_of(6, 0)], [run_of(1, 3)], [run_of(0, 0), run_of(4, 1)]],
  }

  gus = gardener("gus")
  plant_ids = Plant.all.map(it => gus.send(Server.plants.offer(offer_of(it.name, model.dates(it)))))
  artists =
    Artist.all.map(it => illustrator(it.name, model.visits[Int(it)].map(visit => span_of(visit))))
  (model, Scene { plant_ids, gus, coordinator: signed_in("admin"), artists })
}

fn Model.compare_cards(self, scene: Scene) {
  for i, card in scene.gus.send(Server.garden.plants()) {
    expect card.stages.map(it => it.status) == Stage.all.map(it => @full_status(Plant.all[i], it))
    expect card.stages.map(it => it.held?.planned_in)
      == Stage.all.map(it => @planned_in(Plant.all[i], it))
  }

  for artist in Artist.all {
    cards = scene.artists[Int(artist)].send(Server.garden.plants())
    expect cards.map(card => card.id) == scene.plant_ids
    for i, stages in @plants {
      expect cards[i].outlook == @outlook(artist, stages)
      expect cards[i].stages.map(it => it.status)
        == Stage.all.map(it => @shown_to(artist, Plant.all[i], it))
      expect cards[i].stages.map(it => it.could_draw) == stages.map(it => @suggested_to(artist, it))
      expect cards[i].stages.map(it => it.held?.planned_in)
        == Stage.all.map(it => @plan(artist).get((Plant.all[i], it)).map(number => week(number)))
    }
  }
}

fn Model.compare_plans(self, scene: Scene) {
  for artist in Artist.all {
    workload = scene.artists[Int(artist)].send(Server.plans.mine())
    (slots, room, wanted) = (workload.plan().slots, Room(workload), @plan(artist))
    expect slots.count(slot => slot.week is not none) == wanted.size
    for (plant, stage), number in wanted {
      expect slots.any(it => {
        it.task.plant_id == scene.id(plant) and it.task.stage == stage and it.week == week(number)
      })
    }

    for plant in Plant.all {
      free = Stage.all.filter(stage => @stage(plant, stage).artist is none)
      for count in 1..=free.size {
        expect room.fits(free[..count].map(stage => @dates(plant).weeks(stage)))
          == @has_room(artist, plant, free[..count])
      }
    }
  }
}

// The reader is Gus if it's none.
fn Model.compare_journal(self, scene: Scene, plant: Plant, reader: Artist?) {
  client = if reader is some(artist) { scene.artists[Int(artist)] } else { scene.gus }
  entries = client.send(Server.journal.entries(scene.id(plant))).entries
  shown = entries.filter(it => it.event is :claimed(_))
  made = @claims_made.filter(it => it.plant == plant).reversed()
  expect shown.size == made.size or entries.size == 50
  for i, entry in shown {
    may_read = reader is none or reader == made[i].artist
    expect entry.planned.map(it => (it.stage, some(it.week)))
      == if may_read { [(made[i].stage, made[i].planned_in)] } else { [] }
  }
}

// Gus saw these cards before the last step. He can't release a claim that now stands differently.
fn Model.try_stale_releases(self, scene: Scene, earlier: Model, seen: [PlantCard]) {
  for plant in Plant.all {
    for card in seen[Int(plant)].stages {
      held = card.held else continue
      (was, now) = (earlier.stage(plant, card.stage), @stage(plant, card.stage))
      has_been_given_a_week =
        card.status is :overbooked and @full_status(plant, card.stage) is :claimed
      if was.artist == now.artist
          and earlier.status(was) == @status(now)
          and not has_been_given_a_week {
        continue
      }

      expect scene.gus.send(Server.claims.release(Seen.of(held.holding))) fails e
        and if now.artist is none { e.kind is :not_found } else { e.code == "changed_elsewhere" }
    }
  }
}

fn Model.compare_notices(self, scene: Scene) {
  for i, artist in scene.artists {
    sent = artist.send(Server.notices.mine()).reversed()
    expect sent.map(it => News { plant: it.plant_name, text: it.text, is_urgent: it.is_urgent })
      == latest_news(@news[i])
  }
}

// A notice waits while 50 newer ones that are as urgent are unread.
fn latest_news(all: [News]) -> List<News> {
  var latest = List<News>()
  for i, item in all {
    if all[i + 1..].count(newer => newer.is_urgent == item.is_urgent) < 50 { latest.push(item) }
  }

  latest
}

test "the server agrees with the model after every step" (steps: List<Step>) with scenarios {
  set_time_limit(5m)
  play(() => {
    var (model, scene) = start_season()
    since = checkpoint()
    for step in opening + steps {
      (earlier, seen) = (copy model, scene.gus.send(Server.garden.plants()))
      model.take_step(edit scene, step)
      model.try_stale_releases(scene, earlier, seen)
      model.compare_cards(scene)
      model.compare_plans(scene)
      model.compare_notices(scene)
    }

    for plant in Plant.all {
      model.compare_journal(scene, plant, none)
      for artist in Artist.all { model.compare_journal(scene, plant, artist) }
    }

    wait(1m)
    for i, artist in Artist.all {
      letters = since.outgoing_calls("MAIL {artist.name}@example.com")
      expect letters.size == model.news[i].count(it => it.is_urgent)
    }
  })
}
