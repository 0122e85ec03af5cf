// A scan or a photo of a finished drawing.
import calls { Seen }
import server/backend { After, Request, Tx, User }
import server/backend_uploads { SavedFile }
import server/http
import ../share/season { Stage }
import ./access
import ./account
import ./claims { Holding }
import ./journal
import ./notices
import ./state { Claim, Picture, State, claim_key, database, most_pictures }

// This replaces any picture that the drawing had.
export mutation add(
  _user: User,
  plant_id: Text,
  stage: Stage,
  upload: calls.Upload<8_000_000>,
) -> After<NewPicture, ()> {
  run in background

  After(NewPicture { plant_id, stage, upload })
}

data NewPicture { plant_id: Text, stage: Stage, upload: calls.Upload<8_000_000> }

NewPicture is backend_uploads.Change {
  fn save(self, user: User, edit db: State, edit tx: Tx, file: SavedFile) {
    var held = access.claim_to(:draw, db, user, @plant_id, @stage)
    if not held.is_drawn() { fail calls.invalid("Mark the {@stage.name} as drawn first.") }
    if not file.is_picture() {
      fail calls.invalid("Choose a JPEG, PNG, WebP or GIF picture.")
    }

    held.picture = Picture { id: tx.new_id(), file }
    db.claims.put(claim_key(@plant_id, @stage), held)
    if db.count_pictures(user.id) > most_pictures {
      fail calls.invalid(
        "You've reached your limit of {most_pictures.with_commas()} pictures. Remove one to add another."
      )
    }
  }
}

// The stage stays drawn.
export mutation remove(user: User, edit db: State, edit tx: Tx, seen: Seen<Holding>) {
  Holding { plant_id, stage, .. } = seen.value
  held = claims.as_seen(:remove_picture, db, tx, user, seen)
  db.claims.put(claim_key(plant_id, stage), Claim { ..held, picture: none })
  if held.picture is none or held.artist_id == user.id { return }

  artist = account.name_of(db, held.artist_id)
  journal.record(edit db, edit tx, plant_id, :removed_picture(stage, artist))
  text = "{account.name_of(db, user.id)} removed your picture of the {stage.name}."
  notices.send(edit db, edit tx, held.artist_id, plant_id, stage, text, is_urgent: true)
}

pub fn send(
  caller: http.SignedIn<Text>,
  edit out: http.Stream,
  request: Request,
  id: Str,
  stage_name: Str,
) {
  folder = database.upload_folder()
  backend_uploads.send(request, caller, database.state(), folder, edit out, (db, user) => {
    stage = Stage.from_name(stage_name) else fail calls.not_found()
    access.claim_on(db, user, id, stage)?.picture?.file else fail calls.not_found()
  })
}
