// Who may see and do what. Queries and mutations get their rows from these functions, and don't
// test the user themselves. One that takes `Staff` is only for head buyers and admins, and one that
// takes a `User` is for anyone who has signed in.
import calls { Seen }
import server/backend { Staff, User }
import server/private_rows
import ../share/collection { Terms }
import ../share/votes { Vote }
import ./plans { ShownPlan }
import ./roles { Role }
import ./samples { ShownSample }
import ./state { Ballot, Collection, Design, OutcomeEntry, Photo, Sample, State, Verdict }
import ./tries { Link }

pub fn is_buyer(user: User) -> Bool { user.role >= Role.buyer.rank() }

// ## Drafts, which only head buyers see

pub fn drafts(db: State, _buyer: Staff) -> List<(Text, Design)> { db.drafts.all().to_list() }

pub fn draft(db: State, _buyer: Staff, id: Str) -> Design {
  db.drafts.get(id) else fail calls.not_found("That draft has been deleted, or put to the vote.")
}

// Refuses if the draft has changed since the buyer's screen showed it.
pub fn draft_as_seen(db: State, buyer: Staff, seen: Seen<ShownSample>) -> Design {
  found = draft(db, buyer, seen.value.id)
  seen.check_unchanged(samples.shown(seen.value.id, found))
  found
}

// `id` may be a sample's or a draft's.
pub fn design(db: State, user: User, id: Str) -> Design? {
  if db.samples.get(id) is some(found) { return found.design }
  if is_buyer(user) { db.drafts.get(id) } else { none }
}

pub fn photo(db: State, user: User, id: Str) -> Photo? { design(db, user, id)?.photo }

// ## Collections that are being prepared, which only head buyers see

pub fn all_plans(db: State, _buyer: Staff) -> List<(Text, Terms)> { db.plans.all().to_list() }

pub fn plan(db: State, _buyer: Staff, id: Str) -> Terms {
  db.plans.get(id)
    else fail calls.not_found("That collection has been deleted, or put to the vote.")
}

// Refuses if the plan or any of its drafts has changed since the buyer's screen showed it.
pub fn plan_as_seen(db: State, buyer: Staff, seen: Seen<ShownPlan>) -> Terms {
  found = plan(db, buyer, seen.value.id)
  seen.check_unchanged(plans.shown(db, buyer, seen.value.id, found))
  found
}

// ## Samples, which the whole team sees

pub fn sample(db: State, _user: User, id: Str) -> Sample {
  db.samples.get(id) else fail calls.not_found("That sample has been withdrawn, or was never here.")
}

pub fn open_sample(db: State, user: User, id: Str) -> Sample {
  found = sample(db, user, id)
  if db.verdicts.has(id) {
    fail calls.invalid("The vote on this sample has already closed.")
  }

  found
}

pub fn closed_sample(db: State, user: User, id: Str) -> Sample {
  found = sample(db, user, id)
  if not db.verdicts.has(id) { fail calls.invalid("Close the vote on this sample first.") }
  found
}

pub fn open_samples(db: State, _user: User) -> List<(Text, Sample)> {
  db.samples.all().to_list().filter(((id, _)) => not db.verdicts.has(id))
}

pub fn closed_samples(db: State, _user: User) -> List<(Text, Sample)> {
  claim every (id, found) in result {
    db.is_closed(id) and identical(db.samples.row(id), some(found))
  }

  claim every id: Text {
    if db.is_closed(id) { result.any(it => it.0 == id) }
  }

  claim result.all_distinct(it => it.0)

  db.samples.all().to_list().filter(((id, _)) => db.verdicts.has(id))
}

// Returns none while the vote is open.
pub fn verdict(db: State, _user: User, sample_id: Str) -> Verdict? { db.verdicts.get(sample_id) }

pub fn outcome_log(db: State, _user: User, sample_id: Str) -> List<OutcomeEntry> {
  db.outcomes.get(sample_id) else []
}

// ## Collections that have opened, which the whole team sees

pub fn collection(db: State, _user: User, id: Str) -> Collection {
  db.collections.get(id)
    else fail calls.not_found("That collection has been withdrawn, or was never here.")
}

pub fn open_collection(db: State, user: User, id: Str) -> Collection {
  found = collection(db, user, id)
  if found.closed_at is not none { fail calls.invalid("This collection has already closed.") }
  found
}

pub fn closed_collections(db: State, _user: User) -> List<(Text, Collection)> {
  db.collections.all().to_list().filter(((_, found)) => found.closed_at is not none)
}

// Returns none if the sample is in no collection.
pub fn collection_with(db: State, _user: User, member: Sample) -> (Text, Collection)? {
  id = try member.design.collection_id
  (id, try db.collections.get(id))
}

// ## Tries

// Refuses unless the sample has closed, and has no next try.
pub fn sample_to_try_again(db: State, buyer: Staff, id: Text) -> Sample {
  found = closed_sample(db, User.of_staff(buyer), id)
  if not db.next_tries(id).is_empty() {
    fail calls.invalid("This sample has already been tried again.")
  }

  found
}

// `id` may be a sample's or a draft's.
pub fn earlier_try(db: State, user: User, id: Str) -> Link? {
  earlier_id = try design(db, user, id)?.earlier_id
  Link(earlier_id, try db.samples.get(earlier_id)?.design, is_draft: false)
}

// The team doesn't see a next try while it's a draft.
pub fn next_try(db: State, user: User, sample_id: Text) -> Link? {
  if db.samples.all_with_key(it => it.earlier, sample_id).to_list().first() is some((id, found)) {
    return Link(id, found.design, is_draft: false)
  }

  if not is_buyer(user) { return none }
  (id, found) = try db.drafts.all_with_key(it => it.earlier, sample_id).to_list().first()
  Link(id, found, is_draft: true)
}

// ## Ballots, which are hidden until the close

pub fn own_vote(db: State, user: User, sample_id: Str) -> Vote? {
  sealed = try db.sealed_ballot(sample_id, user.id)
  ballot = try sealed.read(private_rows.read_as(user.id))
  Vote { choice: ballot.choice, reason: ballot.reason }
}

// How many have voted, which is all that anyone learns of other people's ballots.
pub fn turnout(db: State, _user: User, sample_id: Str) -> Int { db.turnout(sample_id) }

// Opens someone else's ballot. A claim in main.stet keeps this for closing the vote.
pub fn unseal(db: State, _buyer: Staff, sample_id: Str, voter_id: Str) -> Ballot {
  sealed = db.sealed_ballot(sample_id, voter_id) else panic("only a voter's ballot is asked for")
  copy (sealed.read(private_rows.read_as(sealed.owner)) else panic("its owner can read it"))
}
