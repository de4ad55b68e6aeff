// The only ways to the table of ballots, from outside the State's own files. Any code may count
// ballots, or change its caller's own. Claims in main.stet say which may find out whose they are.
part of state

// How many have voted on this sample.
pub fn State.turnout(self, sample_id: Str) -> Int {
  claim result == @ballots.count_in(:under(sample_id))
  claim (result > 0) == any id: Text { @ballots.row((Text(sample_id), id)) is not none }

  @ballots.count_under(sample_id)
}

// The ids of those who have a ballot on this sample.
pub fn State.voters(self, sample_id: Str) -> List<Text> {
  // The close and its rule both call this, so only these claims would notice a slip here.
  claim every id: Text {
    result.has(id) == (@ballots.row((Text(sample_id), id)) is not none)
  }

  claim result.all_distinct(id => id)

  @ballots.keys_in(:under(sample_id)).map(((_, voter_id)) => voter_id)
}

// Even unopened, this tells whether that person has voted.
pub fn State.sealed_ballot(self, sample_id: Str, voter_id: Str) -> Private<Ballot>? {
  @ballots.get((sample_id, voter_id))
}

pub fn State.put_own_ballot(edit self, tx: Tx, sample_id: Str, ballot: Ballot) {
  @ballots.put((sample_id, tx.user_id), Private(tx.user_id, ballot))
}

pub fn State.remove_own_ballot(edit self, tx: Tx, sample_id: Str) {
  @ballots.remove((sample_id, tx.user_id))
}

pub fn State.clear_ballots(edit self, sample_id: Str) {
  _ = @ballots.remove_range(:under(sample_id))
}

// What this person has voted. Only proofs can ask.
pub spec fn State.ballot(self, sample_id: Text, voter_id: Text) -> Ballot? {
  sealed = try @ballots.row((sample_id, voter_id))
  sealed.read(private_rows.read_as(voter_id))
}

// Whether this verdict has each of the sample's ballots once, as it was cast and at today's weight.
pub spec fn State.is_counted_in(self, sample_id: Text, verdict: Verdict) -> Bool {
  verdict.votes.map(vote => vote.voter_id) == @voters(sample_id) and every vote in verdict.votes {
    @ballots.row((sample_id, vote.voter_id)) is some(sealed)
      and sealed.read(private_rows.read_as(sealed.owner)) is some(cast)
      and vote.choice == cast.choice
      and vote.reason == cast.reason
      and vote.weight == weighing.weight_of(self, vote.voter_id)
  }
}

// Whether a change left alone every other sample, and its votes, verdict and sales.
pub spec fn State.differs_only_at_sample(self, earlier: State, sample_id: Text) -> Bool {
  @samples.differs_only_at(earlier.samples, sample_id)
    and @verdicts.differs_only_at(earlier.verdicts, sample_id)
    and @outcomes.differs_only_at(earlier.outcomes, sample_id)
    and every key: (Text, Text) {
      if key.0 != sample_id { identical(@ballots.row(key), earlier.ballots.row(key)) }
    }
}

// Whether these samples' ballots are gone, and all others are as they were.
pub spec fn State.has_cleared_ballots(self, earlier: State, sample_ids: [Text]) -> Bool {
  every key: (Text, Text) {
    if sample_ids.has(key.0) {
      @ballots.row(key) is none
    } else {
      identical(@ballots.row(key), earlier.ballots.row(key))
    }
  }
}

// Whether a change left alone every sample outside this collection, and its votes, verdict and
// sales.
pub spec fn State.differs_only_in_collection(self, earlier: State, collection_id: Text) -> Bool {
  every id: Text {
    if @collection_of(id) != some(collection_id)
        and earlier.collection_of(id) != some(collection_id) {
      identical(@samples.row(id), earlier.samples.row(id))
        and identical(@verdicts.row(id), earlier.verdicts.row(id))
        and identical(@outcomes.row(id), earlier.outcomes.row(id))
        and every voter_id: Text {
          identical(@ballots.row((id, voter_id)), earlier.ballots.row((id, voter_id)))
        }
    }
  }
}

// Whether two States differ only in what's hidden from this person: which other people have voted
// on each sample, which way, and why.
pub spec fn State.looks_the_same_to(self, person_id: Text, other: State) -> Bool {
  identical(self, State { ..other, ballots: @ballots }) and every id: Text {
    identical(@ballots.row((id, person_id)), other.ballots.row((id, person_id)))
      and @ballots.count_in(:under(id)) == other.ballots.count_in(:under(id))
  }
}
