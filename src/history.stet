// The history behind a person's own weight. Nothing here takes a person's id, so nobody can ask for
// another's.
import server/backend { User }
import ../share/votes { Choice }
import ../share/weights { Judgment, Outcome, Score }
import ./access
import ./samples { ShownSample }
import ./state { OutcomeEntry, State }
import ./weighing

// A vote that has closed. `at` is when its sample reached the stage that it's at.
pub data Call {
  sample: ShownSample,
  at: Moment,
  choice: Choice,
  counted_as: Int,
  outcome: Outcome,
  judgment: Judgment,
}

// Whether this is the person's vote as its verdict has it, judged by the latest sales.
spec fn Call.is_as_saved(self, db: State, person_id: Str) -> Bool {
  db.verdicts.row(@sample.id) is some(saved)
    and saved.votes.first_where(it => it.voter_id == person_id) is some(theirs)
    and @choice == theirs.choice
    and @counted_as == theirs.weight
    and @sample.is_as_saved(db)
    and is_dated_by(@at, saved.closed_at, db.outcomes.row(@sample.id) else [])
    and @outcome == db.outcome(@sample.id)
    and @judgment == weights.judge(@choice, @sample.garment.target, @outcome)
}

// Sales date from when they were first entered, however often they've been corrected since.
spec fn is_dated_by(at: Moment, closed_at: Moment, log: [OutcomeEntry]) -> Bool {
  if log.is_empty() { return at == closed_at }
  if not has_sales(log[log.size - 1]) { return at == log[log.size - 1].entered_at }

  any first in 0..log.size {
    at == log[first].entered_at
      and (first == 0 or not has_sales(log[first - 1]))
      and every later in first..log.size { has_sales(log[later]) }
  }
}

spec fn has_sales(entry: OutcomeEntry) -> Bool { entry.outcome is :sold(_) }

spec fn has_closed_vote(db: State, person_id: Str, sample_id: Text) -> Bool {
  db.is_closed(sample_id)
    and db.verdicts.row(sample_id) is some(saved)
    and saved.votes.any(it => it.voter_id == person_id)
}

// Whether this has each of the person's closed votes exactly once, and nothing else.
spec fn is_whole_history(calls: [Call], db: State, person_id: Str) -> Bool {
  calls.all(call => call.is_as_saved(db, person_id))
    and calls.all_distinct(call => call.sample.id)
    and every id: Text {
      if has_closed_vote(db, person_id, id) { calls.any(call => call.sample.id == id) }
    }
}

export query my_weight(user: User, db: State) -> Int {
  claim succeeds and result == weighing.weight_of(db, user.id)

  weighing.weight_of(db, user.id)
}

// Gives the oldest first, which is the order in which they moved the weight.
export query my_calls(user: User, db: State) -> List<Call> {
  claim succeeds and is_whole_history(result, db, user.id)
  claim succeeds and every i in 1..result.size { result[i - 1].at <= result[i].at }

  // The weight screen does this sum for itself, and a close gives `weight_of` to each vote.
  claim succeeds
    and Score.of(result.map(call => call.judgment)).weight() == weighing.weight_of(db, user.id)

  found = access.closed_samples(db, user)
    .filter_map(((id, sample)) => { find_call(db, user, samples.shown(id, sample.design)) })

  sorted = found.sorted_by(call => call.at)
  prove sorted.all(call => call.is_as_saved(db, user.id))
  prove sorted.all_distinct(call => call.sample.id)
  prove is_whole_history(sorted, db, user.id)
  proof counts_agree(sorted, db, user.id, :right)
  proof counts_agree(sorted, db, user.id, :wrong)
  sorted
}

fn find_call(db: State, user: User, sample: ShownSample) -> Call? {
  verdict = try access.verdict(db, user, sample.id)
  vote = try verdict.votes.first_where(it => it.voter_id == user.id)
  Call {
    sample,
    at: stage_began(verdict.closed_at, access.outcome_log(db, user, sample.id)),
    choice: vote.choice,
    counted_as: vote.weight,
    outcome: db.outcome(sample.id),
    judgment: weighing.judgment(db, user.id, sample.id),
  }
}

fn stage_began(closed_at: Moment, log: [OutcomeEntry]) -> Moment {
  claim is_dated_by(result, closed_at, log)

  latest = log.last() else return closed_at
  if latest.outcome is not :sold(_) { return latest.entered_at }

  before_sales = log.find_last_where(it => it.outcome is not :sold(_)) else -1
  log[before_sales + 1].entered_at
}

// A history goes by sample and a weight goes by verdict, but they find the same calls.
proof fn counts_agree(calls: [Call], db: State, person_id: Str, kind: Judgment) {
  require is_whole_history(calls, db, person_id) and kind is not :unjudged

  spec closed = db.verdicts.all().keys()
  claim calls.count(call => call.judgment == kind)
    == closed.count(id => weighing.judgment(db, person_id, id) == kind)

  spec listed = calls.filter(call => call.judgment == kind)
  spec weighed = closed.filter(id => weighing.judgment(db, person_id, id) == kind)

  prove every call in calls { closed.has(call.sample.id) }
  prove every id in weighed { listed.any(call => call.sample.id == id) }
  pigeonhole(listed, call => call.sample.id, weighed)
  pigeonhole(weighed, id => id, listed.map(call => call.sample.id))
}
