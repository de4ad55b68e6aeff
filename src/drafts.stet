// Samples that a head buyer is still preparing. The team can't see them yet.
import calls { Edit, Seen }
import server/backend { Staff, Tx }
import ../share/garment { Garment }
import ./access
import ./samples { ShownSample, shown }
import ./state { Design, State }

export query list(buyer: Staff, db: State) -> List<ShownSample> {
  access.drafts(db, buyer).map(((id, draft)) => shown(id, draft))
}

export query get(buyer: Staff, db: State, id: Text) -> ShownSample {
  shown(id, access.draft(db, buyer, id))
}

export mutation add(_: Staff, edit db: State, edit tx: Tx, garment: Garment) -> Text {
  id = tx.new_id()
  db.drafts.insert(id, Design { garment })
  id
}

export mutation update(buyer: Staff, edit db: State, id: Text, change: Edit<Garment>) -> Garment {
  var draft = access.draft(db, buyer, id)
  draft.garment = change.over(draft.garment)
  db.drafts.put(id, draft)
  draft.garment
}

export mutation delete(buyer: Staff, edit db: State, seen: Seen<ShownSample>) {
  _ = access.draft_as_seen(db, buyer, seen)
  db.drafts.remove(seen.value.id)
}
