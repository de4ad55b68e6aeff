// Giving a closed sample another try.
import server/backend { Staff, Tx }
import ./access
import ./state { Design, State }

// Returns the id of the new draft. It shares the photo's file, which lasts while any row has it.
export mutation add(buyer: Staff, edit db: State, edit tx: Tx, id: Text) -> Text {
  earlier = access.sample_to_try_again(db, buyer, id).design
  draft_id = tx.new_id()
  db.drafts.insert(draft_id, Design { ..earlier, collection_id: none, earlier_id: id })
  draft_id
}
