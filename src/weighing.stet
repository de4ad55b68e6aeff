// What a person's vote weighs today. It's worked out afresh from the verdicts and the sales, so
// there's no saved number that a correction could leave behind.
import ../share/votes { Weight }
import ../share/weights { Judgment, Score, judge }
import ./state { State }

pub fn weight_of(db: State, person_id: Str) -> Weight {
  spec closed = db.verdicts.all().keys()
  spec right = closed.count(id => judgment(db, person_id, id) is :right)
  spec wrong = closed.count(id => judgment(db, person_id, id) is :wrong)
  claim result == max(1, min(10, 5 + right - wrong))

  Score.of(db.verdicts.all().keys().map(id => judgment(db, person_id, id))).weight()
}

// Weighs each of these people once, however many of a collection's samples they've voted on.
pub fn weights_of(db: State, person_ids: [Text]) -> Map<Text, Weight> {
  claim every id in person_ids { result.has(id) }
  claim every id, weight in result { weight == weight_of(db, id) }

  var weights = Map<Text, Weight>()
  for id in person_ids {
    if not weights.has(id) { weights[id] = weight_of(db, id) }
  }

  weights
}

// How a person's vote on one sample has turned out.
pub fn judgment(db: State, person_id: Str, sample_id: Str) -> Judgment {
  claim if db.verdicts.row(sample_id) is some(closed)
      and closed.votes.first_where(it => it.voter_id == person_id) is some(theirs)
      and db.samples.row(sample_id) is some(tested)
      and db.outcome(sample_id) is :sold(sales)
      and (sales.sold >= tested.design.garment.target or sales.sold < sales.made) {
    is_right = (theirs.choice is :yes) == (sales.sold >= tested.design.garment.target)
    if is_right { result is :right } else { result is :wrong }
  } else {
    result is :unjudged
  }

  // A close calls this for every voter and verdict, and `get` would copy all the names and reasons.
  found = db.verdicts.read(sample_id, verdict => {
    verdict.votes.first_where(it => it.voter_id == person_id)?.choice
  })

  some(some(choice)) = found else return :unjudged
  sample = db.samples.get(sample_id) else return :unjudged
  judge(choice, sample.design.garment.target, db.outcome(sample_id))
}

// Everyone weighs just what they would if that run's sales had never been entered.
pub proof fn a_short_run_that_sells_out_moves_no_weight(
  entered: State,
  unentered: State,
  sample_id: Text,
  person_id: Text,
) {
  require identical(entered.samples, unentered.samples)
    and identical(entered.verdicts, unentered.verdicts)
    and entered.outcomes.differs_only_at(unentered.outcomes, sample_id)
  require unentered.outcome(sample_id) is not :sold(_)
  require entered.samples.row(sample_id) is some(tested)
    and entered.outcome(sample_id) is :sold(sales)
    and sales.sold == sales.made < tested.design.garment.target

  claim weight_of(entered, person_id) == weight_of(unentered, person_id)
}
