// Who looks after a plant, and so gets its news.
import calls { Edit, ExportCall, Seen }
import tasks
import test_tabs { css }
import server/scenarios { TestClient, becomes_true, checkpoint, wait }
import ../share/description { Details }
import ./cast { gardener, id_of, invited, signed_in }
import ./claims
import ./drawings
import ./garden
import ./helpers {
  Rose, claimed_rose, claiming, holding, news, offer_of, png, revising, usual_season, week,
}
import ./journal
import ./main { play }
import ./notices
import ./people
import ./pictures
import ./plants
import ./roles { Role }

with scenarios

test "while its gardener is away, a plant's news goes to each coordinator" {
  play(() => {
    (rose, gil) = (claimed_rose(), gardener("gil"))
    (admin, cora) = (signed_in("admin"), invited("cora", :coordinator).0)
    gus_id = id_of(admin, "gus")
    (leaving, returning) = each(
      (Server.people.set_disabled(gus_id, true), Server.people.set_disabled(gus_id, false)),
      (Server.people.set_role(gus_id, :illustrator), Server.people.set_role(gus_id, :gardener)),
    )

    admin.send(leaving)
    rose.ann.send(Server.claims.release(holding(rose.ann, rose.id, :flower)))
    expect news(admin) == ["ann gave up the flower."] and news(cora) == news(admin)

    cora.send(Server.journal.write(rose.id, "I'll water it."))
    expect news(rose.ann) == ["cora wrote: I'll water it."]
    expect news(admin) == ["cora wrote: I'll water it.", "ann gave up the flower."]
    expect news(cora).size == 1

    admin.send(returning)
    rose.ann.send(Server.claims.release(holding(rose.ann, rose.id, :fruit)))
    expect news(signed_in("gus")) == ["ann gave up the fruit."]
    expect news(admin).size == 2 and news(cora).size == 1 and news(gil).is_empty()
  })
}

test "a coordinator who is also one of the plant's artists gets a note once" {
  play(() => {
    (rose, admin) = (claimed_rose(), signed_in("admin"))
    admin.send(Server.people.set_role(id_of(admin, "ann"), :coordinator))
    admin.send(Server.people.set_disabled(id_of(admin, "gus"), true))
    gardener("gil").send(Server.journal.write(rose.id, "Frost tonight."))
    expect news(rose.ann) == ["gil wrote: Frost tonight."] and news(admin) == news(rose.ann)

    rose.ann.send(Server.claims.release(holding(rose.ann, rose.id, :bud)))
    expect news(rose.ann).size == 1 and news(admin).size == 2
  })
}

// ## Handing a plant on

fn handing(admin: TestClient, plant_id: Str, from: Str, to: Str) -> ExportCall<()> {
  Server.plants.hand_over(plant_id, id_of(admin, to), Seen.of(id_of(admin, from)))
}

test "only a coordinator hands a plant on, and only to another who is on the staff" {
  play(() => {
    (rose, gil, admin) = (claimed_rose(), gardener("gil"), signed_in("admin"))
    for other in [copy rose.gus, gil, copy rose.ann] {
      expect other.send(handing(admin, rose.id, "gus", "gil")) fails e and e.kind is :forbidden
    }

    admin.send(Server.people.set_disabled(invited("hal", :gardener).1, true))
    to_nobody = Server.plants.hand_over(rose.id, "nobody", Seen.of(id_of(admin, "gus")))
    for call in ["ann", "hal", "gus"].map(to => handing(admin, rose.id, "gus", to)) + [to_nobody] {
      expect admin.send(call) fails e and e.message.starts_with("Choose another gardener")
    }

    expect admin.send(Server.garden.one(rose.id)).gardener == "gus"
  })
}

test "a plant's new gardener is told, and gets the old one's rights" with test_tabs {
  play(() => {
    (rose, gil, admin) = (claimed_rose(), gardener("gil"), signed_in("admin"))
    rose.ann.send(Server.drawings.record(rose.id, :bud, week(0)))
    rose.ann.send(Server.pictures.add(rose.id, :bud, png()))
    (stages, since) = (rose.ann.send(Server.garden.one(rose.id)).stages, checkpoint())
    admin.send(handing(admin, rose.id, "gus", "gil"))

    wait(1m)
    expect since.outgoing_calls("MAIL").is_empty()
    expect gil.send(Server.notices.mine()).map(notice => (notice.text, notice.is_urgent))
      == [("Coordinator handed this plant to you.", false)]
    expect rose.ann.send(Server.garden.one(rose.id)).stages == stages
    expect rose.ann.open_tab("/plants/{rose.id}").texts(css(".journal p"))[0]
      == "Coordinator handed this plant to gil."

    details = offer_of("Rosa canina").details
    moving =
      Server.plants.describe(rose.id, Edit.of(details, Details { ..details, location: "Wall" }))
    releasing = Server.claims.release(holding(gil, rose.id, :flower))
    expect rose.gus.send(moving) fails e and e.kind is :forbidden
    expect rose.gus.send(releasing) fails e and e.kind is :forbidden
    expect gil.send(moving).location == "Wall"
    gil.send(releasing)
    _ = rose.gus.send(revising(rose.id, usual_season(), usual_season().shifted([:fruit], 1)))

    rose.ann.send(Server.journal.write(rose.id, "Welcome!"))
    expect news(gil)[0] == "ann wrote: Welcome!" and news(rose.gus).is_empty()
  })
}

test "a coordinator who takes a plant over gets no notice of it" with test_tabs {
  play(() => {
    (rose, admin) = (claimed_rose(), signed_in("admin"))
    admin.send(handing(admin, rose.id, "gus", "admin"))
    expect news(admin).is_empty()
    expect admin.open_tab("/plants/{rose.id}").texts(css(".journal p"))[0]
      == "Coordinator took over this plant."
  })
}

test "of two coordinators who hand a plant on at once, only one does" {
  play(() => {
    (rose, heirs) = (claimed_rose(), [gardener("gil"), gardener("hal")])
    admin = signed_in("admin")
    coordinators = [copy admin, invited("cora", :coordinator).0]
    handovers = [handing(admin, rose.id, "gus", "gil"), handing(admin, rose.id, "gus", "hal")]
    simulate(only: [], () => {
      replies = tasks.map_index(2, i => coordinators[i].post_call(handovers[i]))
      expect replies.count(reply => reply.status() == 200) == 1
      for i, heir in heirs {
        has_it = replies[i].status() == 200
        expect heir.send(Server.garden.one(rose.id)).may_look_after == has_it
        expect news(heir).size == if has_it { 1 } else { 0 }
      }
    })
  })
}

// ## Random comings and goings
// State's rule says who must be told. This plain model also says that nobody else is.

type Colleague = gus | gil | cora

type Step =
  | set_disabled(Colleague, Bool)
  | set_role(Colleague, Role)
  | hand_to(Colleague)
  | give_up
  | note_by_ann
  | note_by_admin

data Account { name: Text, role: Role, is_disabled: Bool = false, notices: Int = 0 }

// The colleagues come first, and then the admin.
data Staff { accounts: List<Account>, gardener: Colleague = :gus }

fn Staff.is_working(self, who: Colleague) -> Bool {
  not @accounts[Int(who)].is_disabled and @accounts[Int(who)].role is not :illustrator
}

fn Staff.hear_from(edit self, author: Str) {
  (gardener_name, has_gardener) = (@gardener.name, @is_working(@gardener))
  for edit it in @accounts {
    stands_in = it.role is :coordinator and not it.is_disabled
    hears = if has_gardener { it.name == gardener_name } else { stands_in }
    if hears and it.name != author { it.notices += 1 }
  }
}

fn Staff.take_step(edit self, rose: Rose, admin: TestClient, step: Step) {
  match step {
    :set_disabled(who, is_disabled) => {
      admin.send(Server.people.set_disabled(id_of(admin, who.name), is_disabled))
      @accounts[Int(who)].is_disabled = is_disabled
    }
    :set_role(who, role) => {
      admin.send(Server.people.set_role(id_of(admin, who.name), role))
      @accounts[Int(who)].role = role
    }
    :hand_to(who) => {
      is_allowed = who != @gardener and @is_working(who)
      reply = admin.post_call(handing(admin, rose.id, @gardener.name, who.name))
      expect reply.status() == if is_allowed { 200 } else { 400 }
      if not is_allowed { return }
      @gardener = who
      @hear_from("admin")
    }
    :give_up => {
      rose.ann.send(Server.claims.release(holding(rose.ann, rose.id, :bud)))
      rose.ann.send(claiming(rose.id, [:bud]))
      @hear_from("ann")
    }
    :note_by_ann => {
      rose.ann.send(Server.journal.write(rose.id, "Hello"))
      @hear_from("ann")
    }
    :note_by_admin => {
      admin.send(Server.journal.write(rose.id, "Hello"))
      @hear_from("admin")
    }
  }
}

test "the staff get just the notices that a plain model gives them" (steps: List<Step>) {
  set_time_limit(10m)
  play(() => {
    (rose, admin, _, _) =
      (claimed_rose(), signed_in("admin"), gardener("gil"), invited("cora", :coordinator))
    var model = Staff {
      accounts: [
        Account { name: "gus", role: :gardener },
        Account { name: "gil", role: :gardener },
        Account { name: "cora", role: :coordinator },
        Account { name: "admin", role: :coordinator },
      ],
    }

    for step in steps {
      model.take_step(rose, admin, step)
      expect rose.ann.send(Server.garden.care(rose.id)).needs_gardener
        == (not model.is_working(model.gardener))
    }

    for it in model.accounts {
      if it.is_disabled {
        admin.send(Server.people.set_disabled(id_of(admin, it.name), false))
      }

      expect signed_in(it.name).send(Server.notices.unread_count()) == it.notices
    }
  })
}

// ## Through the page

const vacancy = "This plant needs a gardener. For now, the coordinators get its news."

test "a plant's page says that it needs a gardener for as long as they're away" with test_tabs {
  play(() => {
    (rose, admin) = (claimed_rose(), signed_in("admin"))
    (tab, gus_id) = (rose.ann.open_tab("/plants/{rose.id}"), id_of(admin, "gus"))
    expect not tab.is_visible(vacancy)
    admin.send(Server.people.set_disabled(gus_id, true))
    expect becomes_true(20s, () => tab.is_visible(vacancy))
    admin.send(Server.people.set_disabled(gus_id, false))
    expect becomes_true(20s, () => not tab.is_visible(vacancy))
    admin.send(Server.people.set_role(gus_id, :illustrator))
    expect becomes_true(20s, () => tab.is_visible(vacancy))
  })
}

test "a coordinator hands a plant on from its page, and its gardener can't" with test_tabs {
  play(() => {
    (rose, _, admin) = (claimed_rose(), gardener("gil"), signed_in("admin"))
    own = rose.gus.open_tab("/plants/{rose.id}")
    own.click("More")
    expect own.is_visible("Edit details") and not own.is_visible("Hand to another gardener")

    admin.send(Server.people.set_disabled(id_of(admin, "gus"), true))
    admin.send(Server.people.set_disabled(invited("hal", :gardener).1, true))
    tab = admin.open_tab("/plants/{rose.id}")
    tab.click("More")
    tab.click("Hand to another gardener")
    expect tab.texts(css("dialog option"))
      == ["Choose someone", "Coordinator (admin@example.com)", "gil (gil@example.com)"]
    tab.type("New gardener", "gil (gil@example.com)")
    tab.click("Hand it on")
    expect tab.is_visible("Hedge · Offered by gus · Looked after by gil")
    expect tab.count(css("dialog")) == 0 and not tab.is_visible(vacancy)
  })
}

test "a plant needs a gardener again if the one who got it never accepts their invitation" {
  play(() => {
    (rose, admin) = (claimed_rose(), signed_in("admin"))
    admin.send(Server.people.invite("gil", "gil@example.com", :gardener))
    admin.send(handing(admin, rose.id, "gus", "gil"))
    admin.send(Server.people.withdraw(id_of(admin, "gil")))
    expect rose.ann.send(Server.garden.care(rose.id)).needs_gardener
    rose.ann.send(Server.journal.write(rose.id, "Is anyone there?"))
    expect news(admin) == ["ann wrote: Is anyone there?"]
  })
}
