// Samples that a head buyer is still preparing. The team can't see them yet.
import calls { Edit, Seen }
import server/backend { Staff, Tx }
import ../share/garment { Garment }
import ./access
import ./state { SampleDraft, State }

pub data ShownDraft { key id: Text, garment: Garment }

fn shown(id: Str, draft: SampleDraft) -> ShownDraft { ShownDraft { id, garment: draft.garment } }

export query list(buyer: Staff, db: State) -> List<ShownDraft> {
  access.drafts(db, buyer).map(((id, draft)) => shown(id, draft))
}

export query get(buyer: Staff, db: State, id: Text) -> ShownDraft {
  shown(id, access.draft(db, buyer, id))
}

export mutation add(_: Staff, edit db: State, edit tx: Tx, garment: Garment) -> Text {
  id = tx.new_id()
  db.drafts.insert(id, SampleDraft { garment })
  id
}

export mutation update(buyer: Staff, edit db: State, id: Text, change: Edit<Garment>) -> Garment {
  var draft = access.draft(db, buyer, id)
  draft.garment = change.over(draft.garment)
  db.drafts.put(id, draft)
  draft.garment
}

export mutation delete(buyer: Staff, edit db: State, seen: Seen<ShownDraft>) {
  id = seen.value.id
  seen.check_unchanged(shown(id, access.draft(db, buyer, id)))
  db.drafts.remove(id)
}
