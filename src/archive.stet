// Lists of the samples whose votes have closed.
import server/backend { User }
import ../share/votes { Tally, plain_tally, weighted_tally }
import ../share/weights { Outcome }
import ./access
import ./samples { ShownSample }
import ./state { Sample, State }

pub data Summary {
  sample: ShownSample,
  closed_at: Moment,
  weighted: Tally,
  plain: Tally,
  outcome: Outcome,
  collection_id: Text?,
}

// The tallies come from the saved verdict alone, and only `outcome` from the sales.
spec fn Summary.is_as_saved(self, db: State) -> Bool {
  db.verdicts.row(@sample.id) is some(saved)
    and @weighted == weighted_tally(saved.votes)
    and @plain == plain_tally(saved.votes)
    and @closed_at == saved.closed_at
    and @outcome == db.outcome(@sample.id)
    and @collection_id == db.collection_of(@sample.id)
    and @sample.is_as_saved(db)
}

// Whether this lists just the closed samples whose outcomes pass the test, each once and as saved.
spec fn lists_all(found: [Summary], db: State, is_wanted: fn(Outcome) -> Bool) -> Bool {
  found.all(it => it.is_as_saved(db) and is_wanted(it.outcome))
    and found.all_distinct(it => it.sample.id)
    and every id: Text {
      if db.is_closed(id) and is_wanted(db.outcome(id)) { found.any(it => it.sample.id == id) }
    }
}

// Gives the latest close first.
fn summaries(db: State, user: User) -> List<Summary> {
  claim lists_all(result, db, _ => true)
  claim every i in 1..result.size { result[i - 1].closed_at >= result[i].closed_at }

  closed = access.closed_samples(db, user)
  found = closed.map(((id, sample)) => summarize(db, user, id, sample))
  prove every i in 0..found.size {
    found[i].sample.id == closed[i].0 and found[i].is_as_saved(db)
  }

  sorted = found.sorted_by(summary => summary.closed_at)
  prove lists_all(sorted, db, _ => true)
  sorted.reversed()
}

fn summarize(db: State, user: User, id: Text, sample: Sample) -> Summary {
  verdict = access.verdict(db, user, id) else panic("a closed sample has a verdict")
  Summary {
    sample: samples.shown(id, sample.design),
    closed_at: verdict.closed_at,
    weighted: weighted_tally(verdict.votes),
    plain: plain_tally(verdict.votes),
    outcome: db.outcome(id),
    collection_id: sample.design.collection_id,
  }
}

export query list(user: User, db: State) -> List<Summary> {
  claim succeeds and lists_all(result, db, _ => true)

  summaries(db, user)
}

// As many as fill a row of the first screen.
export query latest(user: User, db: State) -> List<Summary> {
  claim succeeds and result.all(it => it.is_as_saved(db))
  spec all = summaries(db, user)
  claim succeeds and identical(result, all[..min(4, all.size)])

  var found = summaries(db, user)
  found.truncate(4)
  found
}

// Those that still need a decision or their sales, with the one that has waited longest first.
export query unfinished(user: User, db: State) -> List<Summary> {
  claim succeeds and lists_all(result, db, outcome => outcome is :undecided | :in_production)

  summaries(db, user).filter(it => it.outcome is :undecided | :in_production).reversed()
}
