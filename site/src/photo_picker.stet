// A draft's picture, where a head buyer chooses or drops its photo.
import calls
import icons { Icon }
import messages { translate }
import uploads
import ../../src/photos
import ../../src/samples { ShownSample }
import ./picture { Picture }
import ./shrink

table Say                           | text: Literal? {
  waiting(count: Int, drafts: Text) | `{count, plural, one {Waiting for this photo} other {Waiting for these photos}} to be saved or removed: {drafts}`
}

Say is translated

pub view PhotoPicker(draft: ShownSample) {
  live stale_guard = calls.deciding_on(draft)

  <uploads.DropZone class="stack" on.files={attach(value, draft.id)}>
    <Picture sample={draft}/>
    <div class="row">
      <uploads.FileButton accept="image/*" multiple={false} on.files={attach(value, draft.id)}>
        <Icon name={icons.camera}/>
        if draft.photo_id is none {
          {translate("Add a photo")}
        } else {
          {translate("Change the photo")}
        }
      </uploads.FileButton>
      if draft.photo_id is not none {
        <button class="ghost" on.click={await Server.photos.remove(@stale_guard.seen)}>
          {translate("Remove the photo")}
        </button>
      }
    </div>
    <uploads.UploadList group={draft.id}/>
  </uploads.DropZone>
}

// A photo that has failed keeps its call waiting for "Try again", so each draft has its own call.
action attach(files: List<File>, draft_id: Text) {
  restart if running for draft_id

  file = files.first() else return
  discard_unsaved(draft_id)
  _ = await uploads.send(
    file,
    () => await Server.photos.set(draft_id, await shrink.photo(file)),
    group: draft_id,
  )
}

pub fn discard_unsaved(draft_id: Text) {
  for id in uploads.queue.filter(it => it.group == draft_id).map(it => it.id) { uploads.cancel(id) }
}

// Whether this tab has a photo for the draft that's on its way, or has failed.
pub fn has_unsaved_photo(draft: ShownSample) -> Bool {
  uploads.queue.any(it => it.group == draft.id)
}

// Says which photos a vote on these drafts has to wait for.
pub view AwaitedPhotos(drafts: List<ShownSample>) {
  live names = drafts.filter(it => has_unsaved_photo(it)).map(it => Text(it.garment.name))

  if not @names.is_empty() {
    <p class="alert warning" role="status">{say(:waiting(@names.size, @names.join(", ")))}</p>
  }
}

// Another buyer can delete or open a draft whose photo this tab hasn't saved, and its screen goes.
pub view StrandedPhotos(all_drafts: List<ShownSample>) {
  for entry in uploads.queue if not all_drafts.any(it => it.id == entry.group) {
    <div class="card stack">
      <p>
        {translate("This photo isn't saved, and its draft has been deleted or put to the vote.")}
      </p>
      <uploads.UploadList group={entry.group}/>
    </div>
  }
}
