// Closing a vote, and the verdict that comes of it.
import calls
import server/backend { Staff, Tx, User }
import ../share/votes { Choice, CountedVote, Tally, Weight, plain_tally, weighted_tally }
import ./access
import ./account
import ./state { Collection, State, Verdict }
import ./weighing

pub data NamedVote {
  name: Text,
  name_now: Text?,  // This is none unless their name has changed since the close.
  is_mine: Bool,
  choice: Choice,
  reason: Text,
  weight: Int,
}

// `votes` has the heaviest first.
pub data ShownVerdict {
  closed_at: Moment,
  closed_by: Text,
  closed_by_now: Text?,
  weighted: Tally,
  plain: Tally,
  votes: List<NamedVote>,
}

// Whether this has just the saved verdict's votes, at their saved weights and under their saved
// names, and adds up those.
pub spec fn ShownVerdict.is_true_to(self, saved: Verdict, db: State, viewer_id: Str) -> Bool {
  saved_votes = saved.votes.map(it => NamedVote {
    name: account.name_then(db, it.voter_id, it.voter_name),
    name_now: account.name_now(db, it.voter_id, it.voter_name),
    is_mine: it.voter_id == viewer_id,
    choice: it.choice,
    reason: it.reason,
    weight: it.weight,
  })

  is_permutation(@votes, saved_votes)
    and @weighted == weighted_tally(saved.votes)
    and @plain == plain_tally(saved.votes)
    and @closed_at == saved.closed_at
    and @closed_by == account.name_then(db, saved.closed_by, saved.closer_name)
    and @closed_by_now == account.name_now(db, saved.closed_by, saved.closer_name)
}

pub fn shown(db: State, user: User, verdict: Verdict) -> ShownVerdict {
  claim result.is_true_to(verdict, db, user.id)

  // Anyone can check the tallies against the votes that are listed under them.
  claim result.weighted.yes == result.votes.sum(it => if it.choice is :yes { it.weight } else { 0 })
  claim result.weighted.no == result.votes.sum(it => if it.choice is :no { it.weight } else { 0 })

  named = verdict.votes.map(vote => NamedVote {
    name: account.name_then(db, vote.voter_id, vote.voter_name),
    name_now: account.name_now(db, vote.voter_id, vote.voter_name),
    is_mine: vote.voter_id == user.id,
    choice: vote.choice,
    reason: vote.reason,
    weight: vote.weight,
  })

  ShownVerdict {
    closed_at: verdict.closed_at,
    closed_by: account.name_then(db, verdict.closed_by, verdict.closer_name),
    closed_by_now: account.name_now(db, verdict.closed_by, verdict.closer_name),
    weighted: weighted_tally(verdict.votes),
    plain: plain_tally(verdict.votes),
    votes: named.sorted_by(vote => (-vote.weight, vote.name[..])),
  }
}

export mutation close(buyer: Staff, edit db: State, edit tx: Tx, id: Text) {
  // It's never refused while there's a vote to count, so a refusal can't give its votes away.
  claim succeeds
    == ((old db).is_open(id) and (old db).collection_of(id) is none and (old db).turnout(id) > 0)
  claim if succeeds { db.is_closed(id) }
  claim db.differs_only_at_sample(old db, id)

  if access.open_sample(db, User.of_staff(buyer), id).design.collection_id is not none {
    fail calls.invalid("This sample is in a collection, so its vote closes with the others.")
  }

  if db.turnout(id) == 0 {
    fail calls.invalid("Nobody has voted yet, so there's no verdict to reach.")
  }

  db.verdicts.insert(id, reach(db, buyer, tx, id, weighing.weights_of(db, db.voters(id))))
  db.clear_ballots(id)
}

export mutation close_collection(buyer: Staff, edit db: State, edit tx: Tx, id: Text) {
  // Only the turnout decides a refusal, and everyone can see that.
  claim succeeds
    == ((old db).is_collection_open(id) and every sample_id: Text {
      if (old db).collection_of(sample_id) == some(id) { (old db).turnout(sample_id) > 0 }
    })

  claim if succeeds { db.collections.row(id)?.closed_at == some(tx.now) }
  claim db.differs_only_in_collection(old db, id)

  user = User.of_staff(buyer)
  found = access.open_collection(db, user, id)
  sample_ids = db.samples_in(id)
  unvoted = sample_ids.filter(it => db.turnout(it) == 0)
  if not unvoted.is_empty() {
    names = unvoted.map(it => access.sample(db, user, it).design.garment.name).join(", ")
    fail calls.invalid(`The collection can't close yet, since nobody has voted on: {names}`)
      .with_value("names", names)
  }

  weights = weighing.weights_of(db, sample_ids.flat_map(it => db.voters(it)))
  reached = sample_ids.map(it => reach(db, buyer, tx, it, weights))
  for i, sample_id in sample_ids {
    invariant db.has_cleared_ballots(old db, sample_ids[..i])
    invariant every j in 0..i {
      (old db).verdicts.row(sample_ids[j]) is none
        and identical(db.verdicts.row(sample_ids[j]), some(reached[j]))
    }

    invariant every key: Text {
      sample_ids[..i].has(key) or identical(db.verdicts.row(key), (old db).verdicts.row(key))
    }

    db.verdicts.insert(sample_id, reached[i])
    db.clear_ballots(sample_id)
  }

  db.collections.put(id, Collection { ..found, closed_at: tx.now })
}

// Each weight and name is copied into the verdict, which is how later changes leave it alone.
fn reach(db: State, buyer: Staff, tx: Tx, sample_id: Text, weights: Map<Text, Weight>) -> Verdict {
  proved require every id, weight in weights { weight == weighing.weight_of(db, id) }
  claim db.is_counted_in(sample_id, result)
  claim result.votes.all(vote => vote.voter_name == some(account.name_of(db, vote.voter_id)))

  Verdict {
    closed_at: tx.now,
    closed_by: tx.user_id,
    votes: db.voters(sample_id).map(voter_id => count(db, buyer, sample_id, voter_id, weights)),
    closer_name: account.name_of(db, tx.user_id),
  }
}

fn count(
  db: State,
  buyer: Staff,
  sample_id: Str,
  voter_id: Str,
  weights: Map<Text, Weight>,
) -> CountedVote {
  ballot = access.unseal(db, buyer, sample_id, voter_id)
  CountedVote {
    voter_id,
    choice: ballot.choice,
    reason: ballot.reason,
    weight: weights.get(voter_id) else panic("every voter has been weighed"),
    voter_name: account.name_of(db, voter_id),
  }
}
