// Putting a whole collection to the vote, and what the team sees of it.
import calls { Seen }
import format { Flat }
import server/backend { Staff, Tx, User }
import ../share/collection { Places, Terms }
import ../share/ranking { Placing, Tallies }
import ../share/votes { plain_tally, weighted_tally }
import ./access
import ./outcomes { Standing }
import ./plans { ShownPlan }
import ./samples { OpenSample, ShownSample }
import ./state { Collection, Design, Sample, State }

pub data ShownCollection { key id: Text, terms: Flat<Terms>, closed_at: Moment? }

pub fn shown(id: Str, found: Collection) -> ShownCollection {
  ShownCollection { id, terms: Flat(found.terms), closed_at: found.closed_at }
}

pub data RankedSample {
  sample: ShownSample,
  tallies: Tallies,
  placing: Placing,
  standing: Standing,
}

pub type Stage = open(List<OpenSample>) | closed(List<RankedSample>)
pub data CollectionPage { collection: ShownCollection, stage: Stage }

pub spec fn saved_tallies(db: State, sample_id: Text) -> Tallies {
  saved = db.verdicts.row(sample_id)?.votes else []
  Tallies { weighted: weighted_tally(saved), plain: plain_tally(saved) }
}

pub spec fn saved_field(db: State, id: Text) -> [Tallies] {
  db.samples_in(id).map(it => saved_tallies(db, it))
}

// Whether this has each of the collection's samples once, best first, and placed by the saved
// verdicts and the places alone.
pub spec fn is_ranking_of(rows: [RankedSample], db: State, id: Text, places: Places) -> Bool {
  is_permutation(rows.map(row => row.sample.id), db.samples_in(id))
    and rows.all(row => {
      row.tallies == saved_tallies(db, row.sample.id)
        and row.placing == ranking.place(row.tallies, saved_field(db, id), places)
    })
    and every i in 1..rows.size { rows[i - 1].placing.rank <= rows[i].placing.rank }
}

// Whether no more are picked than there are places, and none is picked over one that ranks above
// it.
spec fn picks_are_fair(rows: [RankedSample], places: Places) -> Bool {
  rows.count(row => row.placing.pick is :picked) <= places and every high in rows {
    every low in rows {
      if high.placing.rank <= low.placing.rank and low.placing.pick is :picked {
        high.placing.pick is :picked
      }
    }
  }
}

export query get(user: User, db: State, id: Text) -> CollectionPage {
  claim succeeds == db.collections.has(id)
  claim if succeeds and db.collections.row(id) is some(saved) {
    match result.stage {
      :open(_) => saved.closed_at is none
      :closed(rows) => saved.closed_at is not none
        and is_ranking_of(rows, db, id, saved.terms.places)
        and picks_are_fair(rows, saved.terms.places)
    }
  }

  found = access.collection(db, user, id)
  stage: Stage = if found.closed_at is none {
    :open(samples.list_open(user, db).filter(it => it.collection?.id == id))
  } else {
    :closed(rank(db, user, id, found.terms.places))
  }

  CollectionPage { collection: shown(id, found), stage }
}

// Gives the best first. No ranking is saved, since nothing that it's worked out from can change.
fn rank(db: State, user: User, id: Text, places: Places) -> List<RankedSample> {
  claim succeeds and is_ranking_of(result, db, id, places)
  claim succeeds and picks_are_fair(result, places)

  ids = db.samples_in(id)
  field = ids.map(it => tallies_of(db, user, it))
  rows = ids.map(sample_id => {
    tallies = tallies_of(db, user, sample_id)
    RankedSample {
      sample: samples.shown(sample_id, access.sample(db, user, sample_id).design),
      tallies,
      placing: ranking.place(tallies, field, places),
      standing: outcomes.standing(db, user, sample_id),
    }
  })

  prove field == saved_field(db, id)
  prove rows.map(row => row.sample.id) == ids
  prove rows.map(row => row.tallies) == field
  proof ranking.no_more_are_picked_than_there_are_places(field, places)
  prove rows.count(row => row.placing.pick is :picked) <= places
  prove every high in rows {
    every low in rows {
      if high.placing.rank <= low.placing.rank and low.placing.pick is :picked {
        high.placing.pick is :picked
      }
    }
  } by {
    ranking.none_is_picked_over_a_better_one(high.tallies, low.tallies, field, places)
  }

  rows.sorted_by(row => row.placing.rank)
}

fn tallies_of(db: State, user: User, sample_id: Text) -> Tallies {
  claim result == saved_tallies(db, sample_id)

  verdict = access.verdict(db, user, sample_id) else panic("a collection's votes close together")
  Tallies { weighted: weighted_tally(verdict.votes), plain: plain_tally(verdict.votes) }
}

// Gives the latest close first.
export query list_closed(user: User, db: State) -> List<ShownCollection> {
  closed = access.closed_collections(db, user).map(((id, found)) => shown(id, found))
  closed.sorted_by(it => it.closed_at else panic("it has closed")).reversed()
}

// The collection and its samples get new ids each time that it's opened. So nothing that's sent
// from a screen that still shows a withdrawn one can land on its successor.
// allow(mass-assignment): the terms that were seen are only compared.
export mutation open_votes(
  buyer: Staff,
  edit db: State,
  edit tx: Tx,
  seen: Seen<ShownPlan>,
) -> Text {
  // The team votes on just the collection, the details and the targets that the buyer was looking
  // at.
  spec seen_drafts = seen.value.drafts
  claim if succeeds {
    db.is_collection_open(result)
      and db.collections.row(result)?.terms == seen.value.plan.terms.value
      and seen_drafts.size >= 2
  }

  claim if succeeds {
    every draft in seen_drafts {
      any id: Text {
        db.collection_of(id) == some(result)
          and db.samples.row(id)?.design.garment == draft.garment
          and db.samples.row(id)?.design.earlier_id == (old db).drafts.row(draft.id)?.earlier_id
      }
    }
  }

  claim if succeeds { db.differs_only_in_collection(old db, result) }

  terms = access.plan_as_seen(db, buyer, seen)
  draft_ids = db.drafts_in(seen.value.id)
  if draft_ids.size < 2 {
    fail calls.invalid("A collection needs at least two samples to open.")
  }

  id = tx.new_id()
  db.collections.insert(id, Collection { terms })
  for done, draft_id in draft_ids {
    invariant every key: Text {
      identical(db.samples.row(key), (old db).samples.row(key))
        or ((old db).samples.row(key) is none and db.collection_of(key) == some(id))
    }

    invariant every key: Text {
      identical(
        db.drafts.row(key),
        if draft_ids[..done].has(key) { none } else { (old db).drafts.row(key) },
      )
    }

    invariant if (old db).has_sound_links() { db.has_sound_links() }

    design = Design { ..access.draft(db, buyer, draft_id), collection_id: id }
    db.drafts.remove(draft_id)
    db.samples.insert(tx.new_id(), Sample { design, opened_at: tx.now })
  }

  db.plans.remove(seen.value.id)
  id
}

// Returns the id of the plan that the collection becomes.
export mutation withdraw(buyer: Staff, edit db: State, edit tx: Tx, id: Text) -> Text {
  claim if succeeds {
    not db.collections.has(id) and db.plans.row(result) == (old db).collections.row(id)?.terms
  }

  // Each of its samples becomes a draft that's a try at the same thing.
  claim if succeeds {
    every sample_id in (old db).samples_in(id) {
      any draft_id: Text {
        db.drafts.row(draft_id)?.collection_id == some(result)
          and db.drafts.row(draft_id)?.garment == (old db).samples.row(sample_id)?.design.garment
          and db.drafts.row(draft_id)?.earlier_id
            == (old db).samples.row(sample_id)?.design.earlier_id
      }
    }
  }

  claim db.differs_only_in_collection(old db, id)

  user = User.of_staff(buyer)
  found = access.open_collection(db, user, id)
  plan_id = tx.new_id()
  db.plans.insert(plan_id, found.terms)
  sample_ids = db.samples_in(id)
  for done, sample_id in sample_ids {
    invariant every key: Text {
      identical(
        db.samples.row(key),
        if sample_ids[..done].has(key) { none } else { (old db).samples.row(key) },
      )
    }

    invariant db.has_cleared_ballots(old db, sample_ids[..done])
    invariant every key: Text {
      (old db).drafts.row(key) is none or identical(db.drafts.row(key), (old db).drafts.row(key))
    }

    invariant if (old db).has_sound_links() { db.has_sound_links() }

    design = Design { ..access.open_sample(db, user, sample_id).design, collection_id: plan_id }
    db.samples.remove(sample_id)
    db.clear_ballots(sample_id)
    db.drafts.insert(tx.new_id(), design)
  }

  db.collections.remove(id)
  plan_id
}
