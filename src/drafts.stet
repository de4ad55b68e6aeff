// Samples that a head buyer is still preparing. The team can't see them yet.
import server/backend { Staff, Tx }
import ../share/garment { Garment }
import ./access
import ./state { SampleDraft, State }

pub data ShownDraft { key id: Text, garment: Garment }

fn shown(id: Str, draft: SampleDraft) -> ShownDraft { ShownDraft { id, garment: draft.garment } }

export query list(buyer: Staff, db: State) -> List<ShownDraft> {
  access.drafts(db, buyer).map(((id, draft)) => shown(id, draft))
}

export mutation add(_: Staff, edit db: State, edit tx: Tx, garment: Garment) -> Text {
  id = tx.new_id()
  db.drafts.insert(id, SampleDraft { garment })
  id
}
