// Giving a closed sample another try.
import server/backend { Staff, Tx, User }
import ./access
import ./state { Design, State }

pub data Link { id: Text, name: Text, is_draft: Bool }

// The try just before a sample or a draft, and the one just after it.
pub data Links { earlier: Link?, next: Link? }

// `id` may be a sample's or a draft's. One that this user can't see has no links.
export query links(user: User, db: State, id: Text) -> Links {
  Links {
    earlier: access.earlier_try(db, user, id).map(((found, design)) => link(db, found, design)),
    next: access.next_try(db, user, id).map(((found, design)) => link(db, found, design)),
  }
}

fn link(db: State, id: Text, design: Design) -> Link {
  Link { id, name: design.garment.name, is_draft: not db.samples.has(id) }
}

// Returns the id of the new draft. It shares the photo's file, which lasts while any row has it.
export mutation add(buyer: Staff, edit db: State, edit tx: Tx, id: Text) -> Text {
  earlier = access.sample_to_try_again(db, buyer, id).design
  draft_id = tx.new_id()
  db.drafts.insert(draft_id, Design { ..earlier, collection_id: none, earlier_id: id })
  draft_id
}
