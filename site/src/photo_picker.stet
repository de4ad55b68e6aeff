// A draft's picture, where a head buyer chooses or drops its photo.
import calls
import icons { Icon }
import messages { translate }
import uploads
import ../../src/photos
import ../../src/samples { ShownSample }
import ./picture { Picture }
import ./shrink

pub view PhotoPicker(draft: ShownSample) {
  live decision = calls.deciding_on(draft)

  <uploads.DropZone class="stack" on.files={attach(value, draft.id)}>
    <Picture sample={draft}/>
    <div class="row">
      <uploads.FileButton accept="image/*" multiple={false} on.files={attach(value, draft.id)}>
        <Icon name={icons.camera}/>
        if draft.photo_id is none {
          {translate("Add a photo")}
        } else {
          {translate("Change the photo")}
        }
      </uploads.FileButton>
      if draft.photo_id is not none {
        <button class="ghost" on.click={await Server.photos.remove(@decision.seen)}>
          {translate("Remove the photo")}
        </button>
      }
    </div>
    <uploads.UploadList group={draft.id}/>
  </uploads.DropZone>
}

action attach(files: List<File>, draft_id: Text) {
  queue if running

  file = files.first() else return
  _ = await uploads.send(
    file,
    () => await Server.photos.set(draft_id, await shrink.photo(file)),
    group: draft_id,
  )
}
