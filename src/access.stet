// Who may see and do what. Queries and mutations get their rows from these functions, and don't
// test the user themselves. An export that takes `Staff` is only for head buyers and admins.
import calls
import server/backend { Staff, User }
import server/private_rows
import ../share/votes { Vote }
import ./roles { Role }
import ./state { Design, Sample, State }

pub fn is_buyer(user: User) -> Bool { user.role >= Role.buyer.rank() }

// ## Drafts, which only head buyers see

pub fn drafts(db: State, _buyer: Staff) -> List<(Text, Design)> { db.drafts.all().to_list() }

pub fn draft(db: State, _buyer: Staff, id: Str) -> Design {
  db.drafts.get(id) else fail calls.not_found("That draft has been deleted, or put to the vote.")
}

// ## Samples, which the whole team sees

pub fn sample(db: State, _user: User, id: Str) -> Sample {
  db.samples.get(id) else fail calls.not_found("That sample has been withdrawn, or was never here.")
}

pub fn open_sample(db: State, user: User, id: Str) -> Sample { sample(db, user, id) }

pub fn open_samples(db: State, _user: User) -> List<(Text, Sample)> { db.samples.all().to_list() }

// ## Ballots, which are hidden until the close

pub fn own_vote(db: State, user: User, sample_id: Str) -> Vote? {
  sealed = try db.ballots.get((sample_id, user.id))
  ballot = try sealed.read(private_rows.read_as(user.id))
  Vote { choice: ballot.choice, reason: ballot.reason }
}

// How many have voted, which is all that anyone learns of other people's ballots.
pub fn turnout(db: State, _user: User, sample_id: Str) -> Int { db.ballots.count_under(sample_id) }
