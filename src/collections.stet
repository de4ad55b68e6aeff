// Putting a whole collection to the vote, and what the team sees of it.
import calls { Seen }
import server/backend { Staff, Tx, User }
import ../share/collection { Places, Weeks }
import ./access
import ./plans { ShownPlan }
import ./samples { OpenSample }
import ./state { Collection, Design, Sample, State }

pub data ShownCollection { key id: Text, name: Text, places: Places, weeks: Weeks }

pub fn shown(id: Str, found: Collection) -> ShownCollection {
  terms = found.terms
  ShownCollection { id, name: terms.name, places: terms.places, weeks: terms.weeks }
}

pub data CollectionPage { collection: ShownCollection, open: List<OpenSample> }

export query get(user: User, db: State, id: Text) -> CollectionPage {
  CollectionPage {
    collection: shown(id, access.collection(db, user, id)),
    open: samples.list_open(user, db).filter(it => it.collection?.id == id),
  }
}

// The collection and its samples get new ids each time that it's opened. So nothing that's sent
// from a screen that still shows a withdrawn one can land on its successor.
export mutation open_votes(
  buyer: Staff,
  edit db: State,
  edit tx: Tx,
  seen: Seen<ShownPlan>,
) -> Text {
  terms = access.plan_as_seen(db, buyer, seen)
  draft_ids = db.drafts_in(seen.value.id)
  if draft_ids.size < 2 {
    fail calls.invalid("A collection needs at least two samples to open.")
  }

  id = tx.new_id()
  db.collections.insert(id, Collection { terms })
  for draft_id in draft_ids {
    design = Design { ..access.draft(db, buyer, draft_id), collection_id: id }
    db.drafts.remove(draft_id)
    db.samples.insert(tx.new_id(), Sample { design, opened_at: tx.now })
  }

  db.plans.remove(seen.value.id)
  id
}

// Returns the id of the plan that the collection becomes.
export mutation withdraw(buyer: Staff, edit db: State, edit tx: Tx, id: Text) -> Text {
  user = User.of_staff(buyer)
  found = access.open_collection(db, user, id)
  plan_id = tx.new_id()
  db.plans.insert(plan_id, found.terms)
  for sample_id in db.samples_in(id) {
    design = Design { ..access.open_sample(db, user, sample_id).design, collection_id: plan_id }
    db.samples.remove(sample_id)
    db.clear_ballots(sample_id)
    db.drafts.insert(tx.new_id(), design)
  }

  db.collections.remove(id)
  plan_id
}
