// A plan is a collection that a head buyer is still preparing. The team can't see it yet.
import calls { Edit, Seen }
import server/backend { Staff, Tx }
import ../share/collection { Places, Weeks }
import ../share/garment { Name }
import ./access
import ./samples { ShownSample }
import ./state { Design, State, Terms }

pub type DraftIds = List<Text> where it.size <= 60, "Choose up to 60 drafts."

// What the buyer's form edits.
pub data Plan { name: Name, places: Places, weeks: Weeks, draft_ids: DraftIds = [] }

fn Plan.terms(self) -> Terms { Terms { name: @name, places: @places, weeks: @weeks } }

pub data ShownPlan { key id: Text, plan: Plan, drafts: List<ShownSample> }

pub fn shown(db: State, buyer: Staff, id: Str, terms: Terms) -> ShownPlan {
  plan = as_saved(db, id, terms)
  drafts = plan.draft_ids.map(it => samples.shown(it, access.draft(db, buyer, it)))
  ShownPlan { id, plan, drafts }
}

fn as_saved(db: State, id: Str, terms: Terms) -> Plan {
  draft_ids = DraftIds.of(db.drafts_in(id)) else panic("no plan is given more than 60")
  Plan { name: terms.name, places: terms.places, weeks: terms.weeks, draft_ids }
}

export query list(buyer: Staff, db: State) -> List<ShownPlan> {
  access.all_plans(db, buyer).map(((id, terms)) => shown(db, buyer, id, terms))
}

export query get(buyer: Staff, db: State, id: Text) -> ShownPlan {
  shown(db, buyer, id, access.plan(db, buyer, id))
}

export mutation add(buyer: Staff, edit db: State, edit tx: Tx, plan: Plan) -> Text {
  id = tx.new_id()
  db.plans.insert(id, plan.terms())
  gather(edit db, buyer, id, plan.draft_ids)
  id
}

export mutation update(buyer: Staff, edit db: State, id: Text, change: Edit<Plan>) -> Plan {
  plan = change.over(as_saved(db, id, access.plan(db, buyer, id)))
  db.plans.put(id, plan.terms())
  release_drafts(edit db, id)
  gather(edit db, buyer, id, plan.draft_ids)
  as_saved(db, id, plan.terms())
}

export mutation delete(buyer: Staff, edit db: State, seen: Seen<ShownPlan>) {
  _ = access.plan_as_seen(db, buyer, seen)
  release_drafts(edit db, seen.value.id)
  db.plans.remove(seen.value.id)
}

fn gather(edit db: State, buyer: Staff, plan_id: Text, draft_ids: [Text]) {
  for id in draft_ids {
    draft = access.draft(db, buyer, id)
    if draft.collection_id is some(other) and other != plan_id {
      fail calls.invalid(`{name} is already in another collection.`)
        .with_value("name", draft.garment.name)
    }

    db.drafts.put(id, Design { ..draft, collection_id: plan_id })
  }
}

fn release_drafts(edit db: State, plan_id: Str) {
  ids = db.drafts_in(plan_id)
  for done, id in ids {
    invariant every key: Text {
      db.drafts.row(key)?.collection_id
        == if ids[..done].has(key) { none } else { (old db).drafts.row(key)?.collection_id }
    }

    _ = db.drafts.update(id, draft => { draft.collection_id = none })
  }
}
