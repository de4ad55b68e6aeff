// The only ways to the table of ballots, from outside the State's own files. Any code may count
// ballots, or change its caller's own. Claims in main.stet say which may find out whose they are.
part of state

// How many have voted on this sample.
pub fn State.turnout(self, sample_id: Str) -> Int {
  claim result == @ballots.count_in(:under(sample_id))
  claim (result > 0) == any id: Text { @ballots.row((Text(sample_id), id)) is not none }

  @ballots.count_under(sample_id)
}

// The ids of those who have a ballot on this sample.
pub fn State.voters(self, sample_id: Str) -> List<Text> {
  // The close and its rule both call this, so only these claims would notice a slip here.
  claim every id: Text {
    result.has(id) == (@ballots.row((Text(sample_id), id)) is not none)
  }

  claim result.all_distinct(id => id)

  @ballots.keys_in(:under(sample_id)).map(((_, voter_id)) => voter_id)
}

// Even unopened, this tells whether that person has voted.
pub fn State.sealed_ballot(self, sample_id: Str, voter_id: Str) -> Private<Ballot>? {
  @ballots.get((sample_id, voter_id))
}

pub fn State.put_own_ballot(edit self, tx: Tx, sample_id: Str, ballot: Ballot) {
  @ballots.put((sample_id, tx.user_id), Private(tx.user_id, ballot))
}

pub fn State.remove_own_ballot(edit self, tx: Tx, sample_id: Str) {
  @ballots.remove((sample_id, tx.user_id))
}

pub fn State.clear_ballots(edit self, sample_id: Str) {
  _ = @ballots.remove_range(:under(sample_id))
}

// What this person has voted. Only proofs can ask.
pub spec fn State.ballot(self, sample_id: Text, voter_id: Text) -> Ballot? {
  sealed = try @ballots.row((sample_id, voter_id))
  sealed.read(private_rows.read_as(voter_id))
}

// Whether a change left alone every other sample, and its votes, verdict and sales.
pub spec fn State.differs_only_at_sample(self, earlier: State, sample_id: Text) -> Bool {
  @samples.differs_only_at(earlier.samples, sample_id)
    and @verdicts.differs_only_at(earlier.verdicts, sample_id)
    and @outcomes.differs_only_at(earlier.outcomes, sample_id)
    and every key: (Text, Text) {
      if key.0 != sample_id { identical(@ballots.row(key), earlier.ballots.row(key)) }
    }
}

// Whether two States differ only in what's hidden from this person: which other people have voted
// on each sample, which way, and why.
pub spec fn State.looks_the_same_to(self, person_id: Text, other: State) -> Bool {
  identical(self, State { ..other, ballots: @ballots }) and every id: Text {
    identical(@ballots.row((id, person_id)), other.ballots.row((id, person_id)))
      and @ballots.count_in(:under(id)) == other.ballots.count_in(:under(id))
  }
}
