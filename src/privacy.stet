// Proves that what one person has voted makes no difference to what another is shown, until the
// close. Nothing calls this code. It covers the two queries that read ballots, so add any other.
import server/backend { User }
import server/private_rows { Private }
import ./samples
import ./state { Ballot, State }

type Reply<T, E> = replied(T) | refused(E)

fn reply<T, E>(query: fn() -> T fails E) -> Reply<T, E> {
  :replied(query() catch refusal { return :refused(refusal) })
}

// Returns false if there's no such ballot, or if it's the user's own.
fn swap_ballot(edit db: State, user: User, sample_id: Text, voter_id: Text, other: Ballot) -> Bool {
  if voter_id == user.id or not db.ballots.has((sample_id, voter_id)) { return false }
  db.ballots.put((sample_id, voter_id), Private(voter_id, other))
  true
}

pub fn a_samples_screen_hides_votes(
  edit db: State,
  user: User,
  asked_id: Text,
  sample_id: Text,
  voter_id: Text,
  other: Ballot,
) -> ProofOnly<Bool> fails nothing {
  claim result

  before = reply(() => samples.get(user, db, asked_id))
  if not swap_ballot(edit db, user, sample_id, voter_id, other) { return proof_only(true) }
  after = reply(() => samples.get(user, db, asked_id))
  proof_only(identical(before, after))
}

pub fn the_open_list_hides_votes(
  edit db: State,
  user: User,
  sample_id: Text,
  voter_id: Text,
  other: Ballot,
) -> ProofOnly<Bool> fails nothing {
  claim result

  before = reply(() => samples.list_open(user, db))
  if not swap_ballot(edit db, user, sample_id, voter_id, other) { return proof_only(true) }
  after = reply(() => samples.list_open(user, db))
  proof_only(identical(before, after))
}
