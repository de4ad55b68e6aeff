// A sample's photo. It can only be changed on a draft, so everyone votes on the same picture.
import calls { Seen }
import server/backend { After, Request, Staff, Tx }
import server/backend_uploads { SavedFile }
import server/http
import ./access
import ./samples { ShownSample }
import ./state { database, Photo, State }

export mutation set(_: Staff, id: Text, photo: calls.Upload<5_000_000>) -> After<NewPhoto, ()> {
  After(NewPhoto { draft_id: id, photo })
}

data NewPhoto { draft_id: Text, photo: calls.Upload<5_000_000> }

NewPhoto is backend_uploads.Change {
  fn save(self, buyer: Staff, edit db: State, edit tx: Tx, file: SavedFile) {
    var draft = access.draft(db, buyer, @draft_id)
    if not file.is_picture() { fail calls.invalid("Choose a JPEG, PNG or WebP picture.") }

    draft.photo = Photo { id: tx.new_id(), file: copy file }
    db.drafts.put(@draft_id, draft)
  }
}

export mutation remove(buyer: Staff, edit db: State, seen: Seen<ShownSample>) {
  var draft = access.draft_as_seen(db, buyer, seen)
  draft.photo = none
  db.drafts.put(seen.value.id, draft)
}

pub fn send(caller: http.SignedIn<Text>, edit out: http.Stream, request: Request, id: Str) {
  folder = database.upload_folder()
  backend_uploads.send(request, caller, database.state(), folder, edit out, (db, user) => {
    access.photo(db, user, id)?.file else fail calls.not_found()
  })
}
