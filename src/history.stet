// The history behind a person's own weight. Nothing here takes a person's id, so nobody can ask for
// another's.
import server/backend { User }
import ../share/votes { Choice }
import ../share/weights { Judgment, Outcome }
import ./access
import ./samples { ShownSample }
import ./state { State }
import ./weighing

// A vote that has closed. `at` is when its sample's outcome was last entered, or else its close.
pub data Call {
  sample: ShownSample,
  at: Moment,
  choice: Choice,
  counted_as: Int,
  outcome: Outcome,
  judgment: Judgment,
}

export query my_weight(user: User, db: State) -> Int { weighing.weight_of(db, user.id) }

// Gives the oldest first, which is the order in which they moved the weight.
export query my_calls(user: User, db: State) -> List<Call> {
  found = access.closed_samples(db, user)
    .filter_map(((id, sample)) => { find_call(db, user, samples.shown(id, sample.design)) })

  found.sorted_by(call => call.at)
}

fn find_call(db: State, user: User, sample: ShownSample) -> Call? {
  verdict = try access.verdict(db, user, sample.id)
  vote = try verdict.votes.first_where(it => it.voter_id == user.id)
  Call {
    sample,
    at: access.outcome_log(db, user, sample.id).last()?.entered_at else verdict.closed_at,
    choice: vote.choice,
    counted_as: vote.weight,
    outcome: db.outcome(sample.id),
    judgment: weighing.judgment(db, user.id, sample.id),
  }
}
