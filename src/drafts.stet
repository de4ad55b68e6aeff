// Samples that a head buyer is still preparing. The team can't see them yet.
import calls { Edit, Seen }
import server/backend { Staff, Tx }
import ../share/garment { Garment }
import ./access
import ./state { Design, State }

pub data ShownDraft { key id: Text, garment: Garment }

fn shown(id: Str, draft: Design) -> ShownDraft { ShownDraft { id, garment: draft.garment } }

export query list(buyer: Staff, db: State) -> List<ShownDraft> {
  access.drafts(db, buyer).map(((id, draft)) => shown(id, draft))
}

export query get(buyer: Staff, db: State, id: Text) -> ShownDraft {
  shown(id, access.draft(db, buyer, id))
}

export mutation add(_: Staff, edit db: State, edit tx: Tx, garment: Garment) -> Text {
  id = tx.new_id()
  db.drafts.insert(id, Design { garment })
  id
}

export mutation update(buyer: Staff, edit db: State, id: Text, change: Edit<Garment>) -> Garment {
  var draft = access.draft(db, buyer, id)
  draft.garment = change.over(draft.garment)
  db.drafts.put(id, draft)
  draft.garment
}

export mutation delete(buyer: Staff, edit db: State, seen: Seen<ShownDraft>) {
  _ = remove_as_seen(edit db, buyer, seen)
}

// Refuses if the draft has changed since the buyer's screen showed it.
pub fn remove_as_seen(edit db: State, buyer: Staff, seen: Seen<ShownDraft>) -> Design {
  id = seen.value.id
  draft = access.draft(db, buyer, id)
  seen.check_unchanged(shown(id, draft))
  db.drafts.remove(id)
  draft
}
