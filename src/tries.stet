// Giving a closed sample another try.
import server/backend { Staff, Tx, User }
import ./access
import ./state { Design, State }

pub data Link { id: Text, name: Text, is_draft: Bool }

pub fn Link.new(id: Str, design: Design, is_draft: Bool) -> Link {
  Link { id, name: design.garment.name, is_draft }
}

// Whether this leads to something that's there, and gives the name that it has now.
spec fn Link.is_current(self, db: State) -> Bool {
  found = if @is_draft { db.drafts.row(@id) } else { db.samples.row(@id)?.design }
  found is some(design) and design.garment.name == @name
}

// The try just before a sample or a draft, and the one just after it.
pub data Links { earlier: Link?, next: Link? }

spec fn is_seen_try_at(db: State, user: User, id: Text, earlier_id: Text) -> Bool {
  match db.samples.row(id) {
    some(sample) => sample.design.earlier_id == some(earlier_id)
    none => access.is_buyer(user) and db.drafts.row(id)?.earlier_id == some(earlier_id)
  }
}

// `id` may be a sample's or a draft's. One that this user can't see has no links.
export query links(user: User, db: State, id: Text) -> Links {
  claim succeeds and match result.earlier {
    some(found) => found.is_current(db) and db.is_try_at(id, found.id)
    none => every other: Text {
      not (db.samples.has(other) and is_seen_try_at(db, user, id, other))
    }
  }

  claim succeeds and match result.next {
    some(found) => found.is_current(db) and db.is_try_at(found.id, id)
    none => every other: Text { not is_seen_try_at(db, user, other, id) }
  }

  Links { earlier: access.earlier_try(db, user, id), next: access.next_try(db, user, id) }
}

// Returns the id of the new draft. It shares the photo's file, which lasts while any row has it.
export mutation add(buyer: Staff, edit db: State, edit tx: Tx, id: Text) -> Text {
  claim succeeds
    == ((old db).is_closed(id) and every other: Text { not (old db).is_try_at(other, id) })
  claim if succeeds and (old db).samples.row(id)?.design is some(was) {
    identical(
      db.drafts.row(result),
      some(Design { garment: was.garment, photo: was.photo, earlier_id: id }),
    ) and db.drafts.differs_only_at((old db).drafts, result)
  }

  // Verdicts, rankings, outcomes and weights all come from the other tables.
  claim if fails { identical(db, old db) } else { db.differs_only_in_drafts(old db) }

  earlier = access.sample_to_try_again(db, buyer, id).design
  draft_id = tx.new_id()
  db.drafts.insert(draft_id, Design { ..earlier, collection_id: none, earlier_id: id })
  draft_id
}
