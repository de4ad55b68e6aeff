// Lists of the samples whose votes have closed.
import server/backend { User }
import ../share/votes { Tally, plain_tally, weighted_tally }
import ../share/weights { Outcome }
import ./access
import ./samples { ShownSample }
import ./state { State }

pub data Summary {
  sample: ShownSample,
  closed_at: Moment,
  weighted: Tally,
  plain: Tally,
  outcome: Outcome,
}

// Gives the latest close first.
fn summaries(db: State, user: User) -> List<Summary> {
  found = access.closed_samples(db, user).filter_map(((id, sample)) => {
    verdict = try access.verdict(db, user, id)
    Summary {
      sample: samples.shown(id, sample.design),
      closed_at: verdict.closed_at,
      weighted: weighted_tally(verdict.votes),
      plain: plain_tally(verdict.votes),
      outcome: db.outcome(id),
    }
  })

  found.sorted_by(summary => summary.closed_at).reversed()
}

export query list(user: User, db: State) -> List<Summary> { summaries(db, user) }

// As many as fill a row of the first screen.
export query latest(user: User, db: State) -> List<Summary> {
  var found = summaries(db, user)
  found.truncate(4)
  found
}

// Those that still need a decision or their sales, with the one that has waited longest first.
export query unfinished(user: User, db: State) -> List<Summary> {
  summaries(db, user).filter(it => it.outcome is :undecided | :in_production).reversed()
}
