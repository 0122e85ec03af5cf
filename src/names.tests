// No two people come to have the same name.
import calls { Edit }
import tasks
import test_tabs
import server/backend
import server/saved_state
import server/scenarios { Reply, TestClient, anonymous, checkpoint, start, wait }
import ./account
import ./cast { gardener, illustrator, invited, mailed_code, signed_in }
import ./main { play }
import ./people
import ./reset
import ./state { State }

with scenarios

const refusal = "Someone else has that name. Try adding an initial."

fn rename(who: TestClient, name: Str) -> Reply {
  who.post_call(Server.account.rename(Edit.of(who.send(Server.account.me()).name, name)))
}

fn invite(staff: TestClient, name: Str, address: Str) -> Reply {
  staff.post_call(Server.people.invite(name, "{address}@example.com", :illustrator))
}

const zero_width: [Char] = ['\u{200b}', '\u{200c}', '\u{200d}', '\u{2060}', '\u{feff}']

// Unicode's White_Space.
fn is_white(code: Int) -> Bool {
  code is 0x9..=0xd | 0x20 | 0x85 | 0xa0 | 0x1680 | 0x2000..=0x200a
    or code is 0x2028 | 0x2029 | 0x202f | 0x205f | 0x3000
}

test "of all characters, only white space is a space, and only five others are left out" {
  set_time_limit(2m)
  for code in 0..=0x10ffff {
    c = Char.of(code) else continue
    expect are_same("a{c}b", "a b") == is_white(code)
    expect are_same("a{c}b", "ab") == zero_width.has(c)
  }
}

type Piece = letter | capital | other_letter | space | tab | no_break_space | zero_width_space

table spelled(piece: Piece) -> Str {
  :letter           => "a"
  :capital          => "A"
  :other_letter     => "É"
  :space            => " "
  :tab              => "\t"
  :no_break_space   => "\u{a0}"
  :zero_width_space => "\u{200b}"
}

test "a name is the same as its words with one space between them" (pieces: List<Piece>) {
  var words: List<Text> = [""]
  for piece in pieces {
    match piece {
      :letter | :capital => words[words.size - 1].add("a")
      :other_letter => words[words.size - 1].add("É")
      :space | :tab | :no_break_space => words.push("")
      :zero_width_space => {}
    }
  }

  typed = pieces.map(piece => Text(spelled(piece))).join("")
  expect as_read(typed) == words.filter(word => not word.is_empty()).join(" ")
}

test "nobody can take another's name, whatever its case and the spaces around it" {
  play(() => {
    (ann, bo) = (illustrator("Ann"), illustrator("Bo"))
    for name in ["ann", " Ann ", "COORDINATOR"] { expect rename(bo, name).contains(refusal) }
    expect bo.send(Server.account.me()).name == "Bo"
    expect rename(bo, "Ann B.").status() == 200 and rename(ann, "ANN").status() == 200
  })
}

const disguises: [Str] = [
  "Ann  Lee",
  "Ann\tLee",
  "Ann\u{a0}Lee",
  "Ann\u{200b} \u{200b}Lee",
  "Ann Lee\u{a0}",
  "Ann Lee\u{200b}",
]

test "nobody can pass for Ann Lee by other spaces or invisible characters" {
  play(() => {
    (gus, ann, bo) = (gardener("Gus"), illustrator("Ann"), illustrator("Bo"))
    expect rename(ann, "Ann Lee").status() == 200
    everyone = gus.send(Server.people.list())
    for name in disguises {
      expect rename(bo, name).contains(refusal) and invite(gus, name, "new").contains(refusal)
    }

    expect gus.send(Server.people.list()) == everyone
    for name in ["AnnLee", "Ann B Lee"] { expect rename(bo, name).status() == 200 }
    expect rename(ann, "Ann  Lee").status() == 200 and rename(bo, "ann lee").contains(refusal)
    expect ann.send(Server.account.me()).name == "Ann  Lee"
  })
}

test "an invitation can't have the name of any account, even a disabled or invited one" {
  play(() => {
    (gus, _) = (gardener("Gus"), gardener("Gil"))
    gus.send(Server.people.set_disabled(invited("Cy").1, true))
    expect invite(gus, "Di", "di").status() == 200

    (since, everyone) = (checkpoint(), gus.send(Server.people.list()))
    for name in ["Gil", "cy", "DI "] {
      expect invite(gus, name, "new").contains(refusal) and rename(gus, name).contains(refusal)
    }

    wait(1m)
    expect since.outgoing_calls("MAIL new@example.com").is_empty()
    expect gus.send(Server.people.list()) == everyone
  })
}

test "someone can be invited again, by the same name or by another that's free" {
  play(() => {
    gus = gardener("Gus")
    expect invite(gus, "Di", "di").status() == 200
    expect invite(gus, "gus", "di").contains(refusal)
    wait(1h)

    (since, name) = (checkpoint(), each("Di", "DI", "Diana"))
    expect invite(gus, name, "di").status() == 200
    anonymous().send(Server.reset.set_password(mailed_code("di", since), "a-password"))
    expect signed_in("di").send(Server.account.me()).name == name
  })
}

test "ADMIN_EMAIL adds its coordinator though the name is taken, and namesakes keep their names" {
  play(() => {
    start(["ADMIN_EMAIL=second@example.com"])
    second = signed_in("second")
    expect second.send(Server.people.list()).map(it => it.name) == ["Coordinator", "Coordinator"]
    expect rename(second, "Coordinator").status() == 200
    expect rename(second, "coordinator").contains(refusal)
  })
}

// No call can save such names now, so this builds the rows and calls the export itself.
test "people whose names clash in older data can each save their own unchanged" {
  var before = State {}
  before.names.insert("ann", "Ann Lee")
  before.names.insert("bo", "Ann  Lee")
  for (id, name) in before.names.all().to_list() {
    var db = copy before, tx = saved_state.fake_tx(id, Moment.epoch())
    expect account.rename(backend.fake_user(id), edit db, Edit.of(name, name)) == name
    saved_state.run_rules(before, db, edit tx)
    expect tx.broken_rule is none and db.names.all().values() == ["Ann Lee", "Ann  Lee"]
  }
}

test "of three people who ask for one name at once, only one gets it" {
  play(() => {
    people = [gardener("Gus"), illustrator("Ann"), illustrator("Bo")]
    simulate(only: [], () => {
      replies = tasks.map_index(3, i => {
        if i == 0 { invite(people[i], "Sam", "sam") } else { rename(people[i], "sam") }
      })

      expect replies.count(reply => reply.status() == 200) == 1
      expect replies.count(reply => reply.contains(refusal)) == 2
    })
  })
}

test "both forms say that a name is taken" with test_tabs {
  play(() => {
    tab = gardener("Gus").open_tab("/account")
    tab.type("Name, as others see it", "Coordinator")
    tab.click("Save name")
    expect tab.is_visible(refusal)

    tab.visit("/people")
    tab.type("Their name", "Gus")
    tab.type("Their email", "new@example.com")
    tab.click("Invite")
    expect tab.is_visible(refusal)
  })
}
