// Anyone can join, and an illustrator can add to a journal and to other people's notices by
// repeating a call. These check that doing so doesn't keep anyone else from using the app.
import server/scenarios { TestClient }
import ./account { signed_in }
import ./helpers { illustrator, offer_rose }
import ./journal
import ./main { play }
import ./notices

with scenarios

fn write_notes(author: TestClient, plant_id: Str, count: Int) {
  for i in 0..count {
    author.send(Server.journal.write(plant_id, "Note {i.zero_pad(3)}"))
  }
}

test "the replies that a gardener's screens wait for stop growing as notes pile up" {
  play(() => {
    (coordinator, bo) = (signed_in("admin"), illustrator("bo", []))
    rose = offer_rose(coordinator)
    write_notes(bo, rose, 150)
    replies = [
      coordinator.post_call(Server.journal.entries(rose)),
      coordinator.post_call(Server.notices.mine()),
    ]

    for reply in replies {
      expect reply.contains("Note 149") and not reply.contains("Note 000")
    }
  })
}
