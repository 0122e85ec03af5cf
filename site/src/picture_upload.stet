// Uploading the picture of a drawing.
import uploads
import ../../src/claims { Holding }
import ../../src/pictures

pub view AddPictureButton(holding: Holding) {
  <uploads.FileButton
    accept="image/jpeg,image/png,image/webp,image/gif"
    multiple={false}
    on.files={for file in value { upload(file, holding) }}
  >
    "Add a picture"
  </uploads.FileButton>
  <div class="upload-note">
    <small class="muted">
      "Up to 8 MB. Everyone here gets the file as it is, with any location saved in it."
    </small>
    <uploads.UploadList group={group_for(holding)}/>
  </div>
}

action upload(file: File, holding: Holding) {
  overlap if running

  _ = await uploads.send(
    file,
    () => await Server.pictures.add(holding.plant_id, holding.stage, file),
    group_for(holding),
  )
}

pub fn is_sending(holding: Holding) -> Bool { uploads.is_sending(group_for(holding)) }

pub fn cancel(holding: Holding) {
  on_their_way = uploads.queue.filter(it => it.group == group_for(holding))
  for entry in on_their_way { uploads.cancel(entry.id) }
}

// The page has one queue of uploads, in which this names a stage's own.
fn group_for(holding: Holding) -> Text { "{holding.plant_id} {holding.stage.name}" }
