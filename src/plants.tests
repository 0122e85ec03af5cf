import test_tabs { css }
import server/scenarios { anonymous }
import ./account { joined }
import ./main { play }
import ./people { invited }
import ./garden

with scenarios

test "an offered plant is listed for everyone who is signed in" with test_tabs {
  play(() => {
    ((gus, _), ann) = (invited("gus", :gardener), joined("ann"))
    tab = ann.open_tab("/")
    expect tab.is_visible("No plants have been offered yet.")

    _ = gus.send(Server.plants.offer(Details { name: "Rosa canina", location: "Hedge" }))
    tab.reload()
    expect tab.texts(css("tbody td")) == ["Rosa canina", "Hedge", "gus"]
    expect anonymous().send(Server.garden.plants()) fails e and e.kind is :signed_out
  })
}

test "an illustrator can't offer a plant" {
  play(() => {
    offering = Server.plants.offer(Details { name: "Rosa canina", location: "Hedge" })
    expect joined("ann").send(offering) fails e
      and e.message == "Only a gardener can offer a plant."
  })
}
