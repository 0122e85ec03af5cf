// Who looks after a plant, and so gets its news.
import server/scenarios
import ./account { signed_in }
import ./claims
import ./helpers { claimed_rose, gardener, holding, news }
import ./journal
import ./main { play }
import ./people { id_of, invited }

with scenarios

test "while its gardener is away, a plant's news goes to each coordinator" {
  play(() => {
    (rose, gil) = (claimed_rose(), gardener("gil"))
    (admin, cora) = (signed_in("admin"), invited("cora", :coordinator).0)
    gus_id = id_of(admin, "gus")
    (leaving, returning) = each(
      (Server.people.set_disabled(gus_id, true), Server.people.set_disabled(gus_id, false)),
      (Server.people.set_role(gus_id, :illustrator), Server.people.set_role(gus_id, :gardener)),
    )

    admin.send(leaving)
    rose.ann.send(Server.claims.release(holding(rose.ann, rose.id, :flower)))
    expect news(admin) == ["ann gave up the flower."] and news(cora) == news(admin)

    cora.send(Server.journal.write(rose.id, "I'll water it."))
    expect news(rose.ann) == ["cora wrote: I'll water it."]
    expect news(admin) == ["cora wrote: I'll water it.", "ann gave up the flower."]
    expect news(cora).size == 1

    admin.send(returning)
    rose.ann.send(Server.claims.release(holding(rose.ann, rose.id, :fruit)))
    expect news(signed_in("gus")) == ["ann gave up the fruit."]
    expect news(admin).size == 2 and news(cora).size == 1 and news(gil).is_empty()
  })
}

test "a coordinator who is also one of the plant's artists gets a note once" {
  play(() => {
    (rose, admin) = (claimed_rose(), signed_in("admin"))
    admin.send(Server.people.set_role(id_of(admin, "ann"), :coordinator))
    admin.send(Server.people.set_disabled(id_of(admin, "gus"), true))
    gardener("gil").send(Server.journal.write(rose.id, "Frost tonight."))
    expect news(rose.ann) == ["gil wrote: Frost tonight."] and news(admin) == news(rose.ann)

    rose.ann.send(Server.claims.release(holding(rose.ann, rose.id, :bud)))
    expect news(rose.ann).size == 1 and news(admin).size == 2
  })
}
