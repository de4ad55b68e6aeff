// Who may see and do what. Queries and mutations get their rows from these functions, and don't
// test the user themselves. An export that takes `Staff` is only for head buyers and admins.
import calls
import server/backend { Staff, User }
import ./roles { Role }
import ./state { SampleDraft, State }

pub fn is_buyer(user: User) -> Bool { user.role >= Role.buyer.rank() }

// ## Drafts, which only head buyers see

pub fn drafts(db: State, _buyer: Staff) -> List<(Text, SampleDraft)> { db.drafts.all().to_list() }

pub fn draft(db: State, _buyer: Staff, id: Str) -> SampleDraft {
  db.drafts.get(id) else fail calls.not_found("That draft has been deleted, or put to the vote.")
}
