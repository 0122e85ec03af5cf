// Plays random seasons against the real server, and compares each with a model that knows only
// lists of weeks. The model shares no code with share/matching.stet, and has to stay that way.
import calls { Edit }
import server/scenarios { TestClient, wait }
import ../share/matching { Status }
import ../share/season { Season, Stage }
import ../share/weeks { Span }
import ./account { signed_in }
import ./claims
import ./drawings
import ./garden
import ./helpers { claiming, gardener, holding, illustrator, offer_of, revising, span, week }
import ./main { play }
import ./plants
import ./visits

type Artist = ann | bo
type Start = Int where 0 <= it <= 4
type Extra = Int where 0 <= it <= 2

type Step =
  | move_visit(Artist, Start, Extra)
  | move_stage(Stage, Start, Extra)
  | ask_for(Artist, Stage)
  | give_up(Stage)
  | draw(Stage)
  | next_week

data ModelStage { weeks: List<Int>, artist: Artist? = none, is_drawn: Bool = false }
data Model { now: Int = 0, stages: List<ModelStage>, visits: List<List<Int>> }

fn Model.sees(self, artist: Artist, stage: ModelStage) -> Bool {
  stage.weeks.any(it => it >= @now and @visits[Int(artist)].has(it))
}

fn Model.status(self, stage: ModelStage) -> Status {
  if stage.is_drawn { return :drawn }
  if stage.artist is some(artist) {
    return if @sees(artist, stage) { :claimed } else { :at_risk }
  }

  if stage.weeks.any(it => it >= @now) { :open } else { :passed }
}

fn Model.can_finish(self, artist: Artist) -> Bool {
  undrawn = @stages.filter(stage => not stage.is_drawn)
  not undrawn.is_empty()
    and undrawn.all(stage => (stage.artist else artist) == artist and @sees(artist, stage))
}

fn Model.dates(self) -> Season {
  spans = @stages.map(stage => span_of(stage.weeks))
  Season { bud: spans[0], flower: spans[1], fruit: spans[2] }
}

fn span_of(numbers: [Int]) -> Span { span(numbers[0], numbers[numbers.size - 1]) }

fn run_of(start: Int, extra: Int) -> List<Int> { List.filled_by(extra + 1, i => start + i) }

data Scene { plant_id: Text, gus: TestClient, artists: List<TestClient> }

// Takes the step in the model and on the server, and checks that they agree on whether it's
// allowed.
fn Model.take_step(edit self, edit scene: Scene, step: Step) {
  match step {
    :move_visit(artist, start, extra) => @move_visit(scene, artist, run_of(start, extra))
    :move_stage(stage, start, extra) => @move_stage(scene, stage, run_of(start, extra))
    :ask_for(artist, stage) => @ask_for(scene, artist, stage)
    :give_up(stage) => @give_up(scene, stage)
    :draw(stage) => @draw(scene, stage)
    :next_week => {
      @now += 1
      wait(24h * 7)

      // Their sessions would otherwise run out.
      scene.gus = signed_in("gus")
      scene.artists = Artist.all.map(artist => signed_in(artist.name))
    }
  }
}

fn Model.is_recent(self, numbers: [Int]) -> Bool { numbers.any(it => it >= @now - 52) }

fn Model.move_visit(edit self, scene: Scene, artist: Artist, numbers: [Int]) {
  is_allowed = @is_recent(numbers)
  visit = copy scene.artists[Int(artist)].send(Server.visits.mine())[0]
  changing = Server.visits.change(visit.id, Edit.of(visit.weeks, span_of(numbers)))
  expect scene.artists[Int(artist)].post_call(changing).status() == status_if(is_allowed)
  if is_allowed { @visits[Int(artist)] = numbers }
}

fn Model.move_stage(edit self, scene: Scene, stage: Stage, numbers: [Int]) {
  var moved = copy self
  moved.stages[Int(stage)].weeks = numbers
  is_allowed = @is_recent(numbers) or moved == self
  reply = scene.gus.post_call(revising(scene.plant_id, @dates(), moved.dates()))
  expect reply.status() == status_if(is_allowed)
  if is_allowed { self = moved }
}

fn Model.ask_for(edit self, scene: Scene, artist: Artist, stage: Stage) {
  is_allowed = @stages[Int(stage)].artist is none and @sees(artist, @stages[Int(stage)])
  reply = scene.artists[Int(artist)].post_call(claiming(scene.plant_id, [stage], @dates()))
  expect reply.status() == status_if(is_allowed)
  if is_allowed { @stages[Int(stage)].artist = artist }
}

fn Model.give_up(edit self, scene: Scene, stage: Stage) {
  artist = @stages[Int(stage)].artist else return
  is_allowed = not @stages[Int(stage)].is_drawn
  releasing = Server.claims.release(holding(scene.gus, scene.plant_id, stage))
  expect scene.artists[Int(artist)].post_call(releasing).status() == status_if(is_allowed)
  if is_allowed { @stages[Int(stage)].artist = none }
}

fn Model.draw(edit self, scene: Scene, stage: Stage) {
  artist = @stages[Int(stage)].artist else return
  is_allowed = not @stages[Int(stage)].is_drawn and @visits[Int(artist)].has(@now)
  recording = Server.drawings.record(scene.plant_id, stage, week(@now))
  expect scene.artists[Int(artist)].post_call(recording).status() == status_if(is_allowed)
  if is_allowed { @stages[Int(stage)].is_drawn = true }
}

fn status_if(is_allowed: Bool) -> Int {
  if is_allowed { 200 } else { 400 }
}

test "the server agrees with the model after every step" (steps: List<Step>) with scenarios {
  set_time_limit(5m)
  play(() => {
    var model = Model {
      stages: [
        ModelStage { weeks: [0, 1] },
        ModelStage { weeks: [1, 2] },
        ModelStage { weeks: [3, 4] },
      ],
      visits: [run_of(0, 3), run_of(1, 3)],
    }

    gus = gardener("gus")
    plant_id = gus.send(Server.plants.offer(offer_of("Rosa canina", model.dates())))
    artists =
      Artist.all.map(artist => illustrator(artist.name, [span_of(model.visits[Int(artist)])]))
    var scene = Scene { plant_id, gus, artists }

    for step in steps {
      model.take_step(edit scene, step)
      for artist in Artist.all {
        card = scene.artists[Int(artist)].send(Server.garden.one(plant_id))
        expect card.stages.map(it => it.status) == model.stages.map(it => model.status(it))
        expect (card.outlook is :alone) == model.can_finish(artist)
      }
    }
  })
}
