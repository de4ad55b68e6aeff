// Putting a whole collection to the vote, and what the team sees of it.
import calls { Seen }
import server/backend { Staff, Tx, User }
import ../share/collection { Places, Weeks }
import ../share/ranking { Placing, Tallies }
import ../share/votes { plain_tally, weighted_tally }
import ./access
import ./outcomes { Standing }
import ./plans { ShownPlan }
import ./samples { OpenSample, ShownSample }
import ./state { Collection, Design, Sample, State, Terms }

pub data ShownCollection {
  key id: Text,
  name: Text,
  places: Places,
  weeks: Weeks,
  closed_at: Moment?,
}

pub fn shown(id: Str, found: Collection) -> ShownCollection {
  Terms { name, places, weeks } = found.terms
  ShownCollection { id, name, places, weeks, closed_at: found.closed_at }
}

pub data RankedSample {
  sample: ShownSample,
  tallies: Tallies,
  placing: Placing,
  standing: Standing,
}

pub type Stage = open(List<OpenSample>) | closed(List<RankedSample>)
pub data CollectionPage { collection: ShownCollection, stage: Stage }

export query get(user: User, db: State, id: Text) -> CollectionPage {
  found = access.collection(db, user, id)
  stage: Stage = if found.closed_at is none {
    :open(samples.list_open(user, db).filter(it => it.collection?.id == id))
  } else {
    :closed(rank(db, user, id, found.terms.places))
  }

  CollectionPage { collection: shown(id, found), stage }
}

// Gives the best first. No ranking is saved, since nothing that it's worked out from can change.
fn rank(db: State, user: User, id: Text, places: Places) -> List<RankedSample> {
  ids = db.samples_in(id)
  field = ids.map(it => tallies_of(db, user, it))
  rows = List.filled_by(ids.size, i => RankedSample {
    sample: samples.shown(ids[i], access.sample(db, user, ids[i]).design),
    tallies: field[i],
    placing: ranking.place(field[i], field, places),
    standing: outcomes.standing(db, user, ids[i]),
  })

  rows.sorted_by(row => row.placing.rank)
}

fn tallies_of(db: State, user: User, sample_id: Str) -> Tallies {
  verdict = access.verdict(db, user, sample_id) else panic("a collection's votes close together")
  Tallies { weighted: weighted_tally(verdict.votes), plain: plain_tally(verdict.votes) }
}

// Gives the latest close first.
export query list_closed(user: User, db: State) -> List<ShownCollection> {
  closed = access.closed_collections(db, user).map(((id, found)) => shown(id, found))
  closed.sorted_by(it => it.closed_at else panic("it has closed")).reversed()
}

// The collection and its samples get new ids each time that it's opened. So nothing that's sent
// from a screen that still shows a withdrawn one can land on its successor.
export mutation open_votes(
  buyer: Staff,
  edit db: State,
  edit tx: Tx,
  seen: Seen<ShownPlan>,
) -> Text {
  terms = access.plan_as_seen(db, buyer, seen)
  draft_ids = db.drafts_in(seen.value.id)
  if draft_ids.size < 2 {
    fail calls.invalid("A collection needs at least two samples to open.")
  }

  id = tx.new_id()
  db.collections.insert(id, Collection { terms })
  for draft_id in draft_ids {
    design = Design { ..access.draft(db, buyer, draft_id), collection_id: id }
    db.drafts.remove(draft_id)
    db.samples.insert(tx.new_id(), Sample { design, opened_at: tx.now })
  }

  db.plans.remove(seen.value.id)
  id
}

// Returns the id of the plan that the collection becomes.
export mutation withdraw(buyer: Staff, edit db: State, edit tx: Tx, id: Text) -> Text {
  user = User.of_staff(buyer)
  found = access.open_collection(db, user, id)
  plan_id = tx.new_id()
  db.plans.insert(plan_id, found.terms)
  for sample_id in db.samples_in(id) {
    design = Design { ..access.open_sample(db, user, sample_id).design, collection_id: plan_id }
    db.samples.remove(sample_id)
    db.clear_ballots(sample_id)
    db.drafts.insert(tx.new_id(), design)
  }

  db.collections.remove(id)
  plan_id
}
