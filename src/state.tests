// These tests break each rule on purpose. The mutations never do, so nothing else would notice if
// a rule were weakened or removed.
import ../share/garment { Pieces }
import ./drafts { dress }

// Returns whether the rules let `user_id` make this edit. Only Hale is a head buyer.
fn is_allowed(user_id: Str, make_edit: fn(edit State)) -> Bool {
  before = starting_state()
  role = if user_id == "hale" { Role.buyer } else { Role.member }
  var after = copy before, tx = saved_state.fake_tx(user_id, Moment.epoch(), role.rank())
  make_edit(edit after)
  saved_state.run_rules(before, after, edit tx)
  tx.broken_rule is none
}

fn starting_state() -> State {
  var db = State {}
  db.drafts.insert("draft", Design { garment: dress("Draft") })
  db.samples.insert("open", sample(100))
  db.ballots.insert(("open", "ali"), ballot("ali", :yes))
  db.samples.insert("closed", sample(100))
  db.verdicts.insert("closed", verdict([counted("ali", :yes, 5)]))
  db.outcomes.insert("closed", [entry("hale", :in_production)])
  db
}

fn entry(entered_by: Str, outcome: Outcome) -> OutcomeEntry {
  OutcomeEntry { outcome, entered_by, entered_at: Moment.epoch() }
}

fn counted(voter_id: Str, choice: Choice, weight: votes.Weight) -> CountedVote {
  CountedVote { voter_id, choice, weight }
}

fn verdict(counted_votes: List<CountedVote>) -> Verdict {
  Verdict { closed_at: Moment.epoch(), closed_by: "hale", votes: counted_votes }
}

fn ballot(owner: Str, choice: Choice) -> Private<Ballot> { Private(owner, Ballot { choice }) }

fn sample(target: Pieces) -> Sample {
  Sample { design: Design { garment: dress("Coat", target) }, opened_at: Moment.epoch() }
}

test "only a head buyer can set someone else's name" {
  expect is_allowed(each("ali", "hale"), db => db.names.put("ali", "Ali"))
  expect not is_allowed("can", db => db.names.put("ali", "Ali"))
}

test "only a head buyer prepares samples" {
  (id, draft) = (each("draft", "new"), Design { garment: dress("Other") })
  expect is_allowed("hale", db => db.drafts.put(id, draft))
  expect not is_allowed("ali", db => db.drafts.put(id, draft))
  expect not is_allowed("ali", db => db.drafts.remove("draft"))
}

test "only a head buyer opens or withdraws a vote" {
  user = each("hale", "ali")
  expect is_allowed(user, db => db.samples.put("new", sample(100))) == (user == "hale")
  expect is_allowed(user, db => {
    db.samples.remove("open")
    db.clear_ballots("open")
  }) == (user == "hale")
}

test "a withdrawn sample's votes are thrown away" {
  expect not is_allowed("hale", db => db.samples.remove("open"))
}

test "a sample and its target never change once its vote is open" {
  expect not is_allowed("hale", db => db.samples.put("open", sample(99)))
}

test "only its voter casts or changes a vote, and only while it's open" {
  user = each("ali", "can", "hale")
  expect is_allowed(user, db => db.ballots.put(("open", "ali"), ballot("ali", :no)))
    == (user == "ali")
  expect is_allowed(user, db => db.ballots.remove(("open", "ali"))) == (user == "ali")
  expect not is_allowed(user, db => db.ballots.put(("open", user), ballot("ece", :no)))
  expect not is_allowed(
    user,
    db => db.ballots.put((each("draft", "closed"), user), ballot(user, :no)),
  )
}

test "only a head buyer closes a vote, and only an open one" {
  fair = verdict([counted("ali", :yes, 5)])
  expect is_allowed("hale", db => db.verdicts.put("open", fair))
  expect not is_allowed("ali", db => db.verdicts.put("open", fair))
  expect not is_allowed("hale", db => db.verdicts.put("draft", verdict([])))
}

test "a verdict and its sample are never changed or removed" {
  expect not is_allowed("hale", db => db.verdicts.put("closed", verdict([counted("ali", :yes, 6)])))
  expect not is_allowed("hale", db => db.verdicts.remove("closed"))
  expect not is_allowed("hale", db => db.samples.remove("closed"))
}

test "only a head buyer enters sales, and only after the close" {
  user = each("hale", "ali")
  entries: List<OutcomeEntry> = [entry("hale", :in_production), entry(user, :not_made)]
  expect is_allowed(user, db => db.outcomes.put("closed", entries)) == (user == "hale")
  expect not is_allowed(user, db => db.outcomes.put("open", [entry(user, :not_made)]))
}

test "a correction is signed, and leaves the earlier figures on record" {
  (first, second) = (entry("hale", :in_production), entry("hale", :not_made))
  expect not is_allowed("hale", db => db.outcomes.put("closed", [second]))
  expect not is_allowed("hale", db => db.outcomes.put("closed", [second, second]))
  expect not is_allowed("hale", db => db.outcomes.put("closed", [first, entry("ali", :not_made)]))
  expect not is_allowed("hale", db => db.outcomes.remove("closed"))
}

test "a verdict counts every vote once, at its voter's weight at the close" {
  ali = counted("ali", :yes, 5)
  unfair: List<CountedVote> = each(
    [],
    [ali, ali],
    [ali, counted("can", :yes, 5)],
    [counted("ali", :no, 5)],
    [counted("ali", :yes, 6)],
    [CountedVote { ..ali, reason: "Words put in his mouth" }],
  )
  expect not is_allowed("hale", db => db.verdicts.put("open", verdict(unfair)))
}
