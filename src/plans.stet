// A plan is a collection that a head buyer is still preparing. The team can't see it yet.
import calls { Edit, Seen }
import format { Flat }
import json
import server/backend { Staff, Tx }
import ../share/collection { Terms }
import ./access
import ./samples { ShownSample }
import ./state { Design, State }

pub type DraftIds = List<Text> where it.size <= 60, "Choose up to 60 drafts."

// Flat puts the terms' fields beside `draft_ids` in a request or a reply.
pub data Plan { terms: Flat<Terms>, draft_ids: DraftIds = [] }

pub data ShownPlan { key id: Text, plan: Plan, drafts: List<ShownSample> }

pub fn shown(db: State, buyer: Staff, id: Str, terms: Terms) -> ShownPlan {
  draft_ids = DraftIds.of(db.drafts_in(id)) else panic("no plan is given more than 60")
  drafts = draft_ids.map(it => samples.shown(it, access.draft(db, buyer, it)))
  ShownPlan { id, plan: Plan { terms: Flat(terms), draft_ids }, drafts }
}

export query list(buyer: Staff, db: State) -> List<ShownPlan> {
  access.all_plans(db, buyer).map(((id, terms)) => shown(db, buyer, id, terms))
}

export query get(buyer: Staff, db: State, id: Text) -> ShownPlan {
  shown(db, buyer, id, access.plan(db, buyer, id))
}

// allow(mass-assignment): a head buyer sets all of the terms.
export mutation add(buyer: Staff, edit db: State, edit tx: Tx, plan: Plan) -> Text {
  id = tx.new_id()
  db.plans.insert(id, plan.terms.value)
  gather(edit db, buyer, id, plan.draft_ids)
  id
}

// This takes just the drafts that the buyer ticked and unticked, and not the whole list, which
// another buyer may have changed meanwhile.
// allow(mass-assignment): a head buyer sets all of the terms.
export mutation update(
  buyer: Staff,
  edit db: State,
  id: Text,
  ticked: List<Text>,
  unticked: List<Text>,
  change: Edit<Terms>,
) -> Terms {
  spec was = (old db).drafts
  claim every key: Text {
    if not ticked.has(key) and not unticked.has(key) { identical(db.drafts.row(key), was.row(key)) }
  }

  // No draft is ever taken from another collection.
  claim every key: Text {
    if was.row(key)?.collection_id is some(other) and other != id {
      db.drafts.row(key)?.collection_id == some(other)
    }
  }

  claim if succeeds {
    every key in ticked { db.drafts.row(key)?.collection_id == some(id) }
  }

  claim if succeeds {
    every key in unticked {
      ticked.has(key) or db.drafts.row(key)?.collection_id != some(id)
    }
  }

  terms = change.over(access.plan(db, buyer, id))
  db.plans.put(id, terms)
  release(edit db, db.drafts_in(id).filter(it => unticked.has(it)))
  gather(edit db, buyer, id, ticked)
  check_draft_count(db.drafts_in(id))
  terms
}

// Refuses too many drafts with the message of `DraftIds`, which code can only get by reading one.
fn check_draft_count(ids: List<Text>) {
  _ = json.decode<DraftIds>(json.encode(ids)) catch refusal {
    fail calls.invalid("{refusal.reason}")
  }
}

// allow(mass-assignment): the terms that were seen are only compared.
export mutation delete(buyer: Staff, edit db: State, seen: Seen<ShownPlan>) {
  _ = access.plan_as_seen(db, buyer, seen)
  release(edit db, db.drafts_in(seen.value.id))
  db.plans.remove(seen.value.id)
}

fn gather(edit db: State, buyer: Staff, plan_id: Text, draft_ids: [Text]) {
  for id in draft_ids {
    draft = access.draft(db, buyer, id)
    if draft.collection_id is some(other) and other != plan_id {
      fail calls.invalid(`{name} is already in another collection.`)
        .with_value("name", draft.garment.name)
    }

    db.drafts.put(id, Design { ..draft, collection_id: plan_id })
  }
}

fn release(edit db: State, ids: [Text]) {
  for done, id in ids {
    invariant every key: Text {
      db.drafts.row(key)?.collection_id
        == if ids[..done].has(key) { none } else { (old db).drafts.row(key)?.collection_id }
    }

    _ = db.drafts.update(id, draft => { draft.collection_id = none })
  }
}
