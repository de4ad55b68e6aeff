// Putting a sample to the vote, and what the team sees of it.
import calls { Seen }
import server/backend { Staff, Tx, User }
import ../share/garment { Garment }
import ../share/votes { Vote }
import ./access
import ./collections { ShownCollection }
import ./outcomes { ShownEntry, Standing }
import ./state { Ballot, Design, Sample, State }
import ./verdicts { ShownVerdict }

// A sample or a draft, as the page shows it.
pub data ShownSample { key id: Text, garment: Garment, photo_id: Text? }

pub fn shown(id: Str, design: Design) -> ShownSample {
  ShownSample { id, garment: design.garment, photo_id: design.photo?.id }
}

pub spec fn ShownSample.is_as_saved(self, db: State) -> Bool {
  db.samples.row(@id) is some(saved) and @garment == saved.design.garment
}

// All that one person may know of an open vote.
pub data Poll { my_vote: Vote?, turnout: Int }

pub data OpenSample {
  sample: ShownSample,
  opened_at: Moment,
  poll: Poll,
  collection: ShownCollection?,
}

// A verdict, and all that has happened since.
pub data Review { verdict: ShownVerdict, standing: Standing, log: List<ShownEntry> }

pub type Stage = open(Poll) | closed(Review)
pub data SamplePage { sample: ShownSample, stage: Stage, collection: ShownCollection? }

fn poll_for(db: State, user: User, id: Str) -> Poll {
  claim result.my_vote.map(it => Ballot { choice: it.choice, reason: it.reason })
    == db.ballot(id, user.id)

  Poll { my_vote: access.own_vote(db, user, id), turnout: access.turnout(db, user, id) }
}

fn collection_for(db: State, user: User, sample: Sample) -> ShownCollection? {
  (id, found) = try access.collection_with(db, user, sample)
  collections.shown(id, found)
}

// Gives the oldest first, so that a new sample doesn't move the others while someone is voting.
export query list_open(user: User, db: State) -> List<OpenSample> {
  access.open_samples(db, user).map(((id, sample)) => {
    OpenSample {
      sample: shown(id, sample.design),
      opened_at: sample.opened_at,
      poll: poll_for(db, user, id),
      collection: collection_for(db, user, sample),
    }
  })
}

export query get(user: User, db: State, id: Text) -> SamplePage {
  claim succeeds == db.samples.has(id)
  claim if succeeds { result.sample.id == id and result.sample.is_as_saved(db) }
  claim if succeeds {
    match (result.stage, db.verdicts.row(id)) {
      (:open(_), none) => true
      (:closed(review), some(saved)) => review.verdict.is_true_to(saved, db, user.id)
        and review.standing == outcomes.standing(db, user, id)
        and review.log == outcomes.log(db, user, id)
      else => false
    }
  }

  found = access.sample(db, user, id)
  (sample, collection) = (shown(id, found.design), collection_for(db, user, found))
  verdict = access.verdict(db, user, id)
    else return SamplePage { sample, stage: :open(poll_for(db, user, id)), collection }

  review = Review {
    verdict: verdicts.shown(db, user, verdict),
    standing: outcomes.standing(db, user, id),
    log: outcomes.log(db, user, id),
  }

  SamplePage { sample, stage: :closed(review), collection }
}

// The sample gets a new id each time that it's opened. So a vote from a screen that still shows a
// withdrawn sample can't land on a corrected one, whose target may be different.
export mutation open_vote(
  buyer: Staff,
  edit db: State,
  edit tx: Tx,
  seen: Seen<ShownSample>,
) -> Text {
  // The team votes on just the details and the target that the buyer was looking at.
  claim if succeeds { db.samples.row(result)?.design.garment == seen.value.garment }
  claim if succeeds { db.differs_only_at_sample(old db, result) }
  claim if succeeds { (old db).drafts.row(seen.value.id)?.collection_id is none }
  claim if succeeds {
    db.samples.row(result)?.design.earlier_id == (old db).drafts.row(seen.value.id)?.earlier_id
  }

  design = access.draft_as_seen(db, buyer, seen)
  if design.collection_id is not none {
    fail calls.invalid("This draft is in a collection, so its vote opens with the others.")
  }

  db.drafts.remove(seen.value.id)
  id = tx.new_id()
  db.samples.insert(id, Sample { design, opened_at: tx.now })
  id
}

// Returns the id of the draft that the sample becomes.
export mutation withdraw(buyer: Staff, edit db: State, edit tx: Tx, id: Text) -> Text {
  spec is_last = (old db).collection_of(id) is some(own)
    and every other: Text { other == id or (old db).collection_of(other) != some(own) }
  claim succeeds == ((old db).is_open(id) and not is_last)
  claim if succeeds {
    not db.samples.has(id)
      and db.drafts.row(result)?.collection_id is none
      and db.drafts.row(result)?.garment == (old db).samples.row(id)?.design.garment
      and db.drafts.row(result)?.earlier_id == (old db).samples.row(id)?.design.earlier_id
  }

  claim db.differs_only_at_sample(old db, id)

  sample = access.open_sample(db, User.of_staff(buyer), id)
  if sample.design.collection_id is some(collection_id)
      and db.samples_in(collection_id).all(it => it == id) {
    fail calls.invalid("This is the last sample in its collection. Withdraw the whole collection.")
  }

  db.samples.remove(id)
  db.clear_ballots(id)
  draft_id = tx.new_id()
  db.drafts.insert(draft_id, Design { ..sample.design, collection_id: none })
  draft_id
}
