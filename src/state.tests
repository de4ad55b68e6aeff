// These tests break each rule on purpose. The mutations never do, so nothing else would notice if
// a rule were weakened or removed. Each names its rule, or another rule could hide that.
import ../share/collection { Places }
import ../share/garment { Pieces }
import ./helpers { dress }

// Returns the first rule that `user_id` breaks by making this edit. Only Hale is a head buyer.
fn broken_by(user_id: Str, make_edit: fn(edit State)) -> Text? {
  before = starting_state()
  role = if user_id == "hale" { Role.buyer } else { Role.member }
  var after = copy before, tx = saved_state.fake_tx(user_id, Moment.epoch(), role.rank())
  make_edit(edit after)
  saved_state.run_rules(before, after, edit tx)
  tx.broken_rule.map(error => "{error.text()}")
}

// Ali and Nur have voted on "open". Ali weighs 6, since his yes to "sold" was right. He has
// also voted on both samples in the collection "summer". The draft "retry" is another try at
// "sold".
fn starting_state() -> State {
  var db = State {}
  for id in ["ali", "hale", "nur"] { db.names.insert(id, name_for(id)) }
  db.senders.insert("selin", "deniz")
  db.drafts.insert("draft", Design { garment: dress("Draft") })
  db.plans.insert("plan", terms(2))
  db.drafts.insert("planned", design_in("plan"))
  db.samples.insert("open", sample(100))
  db.ballots.insert(("open", "ali"), ballot("ali", :yes))
  db.ballots.insert(("open", "nur"), ballot("nur", :no))
  db.collections.insert("summer", Collection { terms: terms(2) })
  for id in ["dress", "skirt"] {
    db.samples.insert(id, sample_in("summer"))
    db.ballots.insert((id, "ali"), ballot("ali", :yes))
  }

  db.collections.insert("spring", Collection { terms: terms(2), closed_at: Moment.epoch() })
  db.samples.insert("unvoted", sample(100))
  db.samples.insert("closed", sample(100))
  db.verdicts.insert("closed", verdict([counted("ali", :yes, 5)]))
  db.outcomes.insert("closed", [entry("hale", :in_production)])
  db.samples.insert("sold", sample(100))
  db.verdicts.insert("sold", verdict([counted("ali", :yes, 5)]))
  db.outcomes.insert("sold", [entry("hale", :sold(weights.Sales { made: 200, sold: 100 }))])
  db.drafts.insert("retry", try_at("sold"))
  db
}

table name_for(id: Str) -> UserName {
  "ali"  => "Ali"
  "hale" => "Hale"
  "nur"  => "Nur"
  else   => "?"
}

fn fair_verdict() -> Verdict { verdict([counted("ali", :yes, 6), counted("nur", :no, 5)]) }

fn entry(entered_by: Str, outcome: Outcome) -> OutcomeEntry {
  OutcomeEntry { outcome, entered_by, entered_at: Moment.epoch(), signed_as: name_for(entered_by) }
}

fn counted(voter_id: Str, choice: Choice, weight: Weight) -> CountedVote {
  CountedVote { voter_id, choice, weight, voter_name: name_for(voter_id) }
}

fn verdict(counted_votes: List<CountedVote>) -> Verdict {
  Verdict {
    closed_at: Moment.epoch(),
    closed_by: "hale",
    votes: counted_votes,
    closer_name: "Hale",
  }
}

fn ballot(owner: Str, choice: Choice) -> Private<Ballot> { Private(owner, Ballot { choice }) }

fn sample(target: Pieces) -> Sample {
  Sample { design: Design { garment: dress("Coat", target) }, opened_at: Moment.epoch() }
}

fn terms(places: Places) -> Terms { Terms { name: "Summer", places, weeks: 8 } }

fn design_in(collection_id: Text) -> Design { Design { garment: dress("Coat"), collection_id } }

fn sample_in(collection_id: Text) -> Sample {
  Sample { design: design_in(collection_id), opened_at: Moment.epoch() }
}

fn try_at(earlier_id: Text?) -> Design { Design { garment: dress("Coat"), earlier_id } }

fn withdraw(edit db: State, id: Str) {
  db.samples.remove(id)
  db.clear_ballots(id)
}

fn close(edit db: State, id: Str, reached: Verdict) {
  db.verdicts.put(id, reached)
  db.clear_ballots(id)
}

test "only a head buyer can set someone else's name" {
  rule = "only a head buyer can set someone else's name"
  expect broken_by(each("ali", "hale"), db => db.names.put("ali", "Ali K.")) is none
  expect broken_by("can", db => db.names.put("ali", "Ali K.")) == rule
}

test "nobody is given a name that reads like someone else's" {
  (rule, user) = ("nobody is given a name that reads like someone else's", each("ali", "hale"))
  expect broken_by("nur", db => db.names.put("nur", "NUR")) is none
  expect broken_by(user, db => db.names.put("ali", "Nur K.")) is none
  expect broken_by(user, db => db.names.put("ali", each("Nur", "NUR "))) == rule
}

test "a new name has only letters, digits, spaces and a few marks" {
  (rule, user) =
    ("a new name has only letters, digits, spaces and a few marks", each("ali", "hale"))
  expect broken_by(user, db => db.names.put("ali", "Ali O'Neil-Kaya 2.")) is none
  expect broken_by(user, db => db.names.put("ali", each("Ali (you)", "2."))) == rule
}

test "only a head buyer sends an invitation, and never in someone else's name" {
  rule = "only a head buyer sends an invitation, and never in someone else's name"
  guest = each("selin", "derya")
  expect broken_by("hale", db => db.senders.put(guest, "hale")) is none
  expect broken_by("hale", db => db.senders.remove("selin")) is none
  expect broken_by("hale", db => db.senders.put(guest, "admin")) == rule
  expect broken_by("ali", db => db.senders.put(guest, "ali")) == rule
  expect broken_by("ali", db => db.senders.remove("selin")) == rule
}

test "only a head buyer prepares samples" {
  rule = "only a head buyer prepares, opens or withdraws a sample"
  (id, draft) = (each("draft", "new"), Design { garment: dress("Other") })
  expect broken_by("hale", db => db.drafts.put(id, draft)) is none
  expect broken_by("ali", db => db.drafts.put(id, draft)) == rule
  expect broken_by("ali", db => db.drafts.remove("draft")) == rule
}

test "only a head buyer opens or withdraws a vote" {
  rule = "only a head buyer prepares, opens or withdraws a sample"
  expect broken_by("hale", db => db.samples.put("new", sample(100))) is none
  expect broken_by("ali", db => db.samples.put("new", sample(100))) == rule
  expect broken_by("hale", db => withdraw(edit db, "open")) is none
  expect broken_by("ali", db => withdraw(edit db, "open")) == rule
}

test "a withdrawn sample's votes are thrown away" {
  rule = "a withdrawn sample's votes are thrown away"
  expect broken_by("hale", db => db.samples.remove("open")) == rule
}

test "a sample and its target never change once its vote is open" {
  rule = "a sample and its target never change once its vote is open"
  expect broken_by("hale", db => db.samples.put(each("open", "closed"), sample(99))) == rule
}

test "only its voter casts or changes a vote, and only while it's open" {
  rule = "only its voter casts or changes a vote, and only while it's open"
  expect broken_by("ali", db => db.ballots.put(("open", "ali"), ballot("ali", :no))) is none
  expect broken_by("ali", db => db.ballots.remove(("open", "ali"))) is none

  other = each("can", "hale")
  expect broken_by(other, db => db.ballots.put(("open", "ali"), ballot("ali", :no))) == rule
  expect broken_by(other, db => db.ballots.remove(("open", "ali"))) == rule

  (user, not_open) = (each("ali", "can", "hale"), each("draft", "closed"))
  expect broken_by(user, db => db.ballots.put(("open", user), ballot("ece", :no))) == rule
  expect broken_by(user, db => db.ballots.put((not_open, user), ballot(user, :no))) == rule
}

test "a vote that changes sides loses its reason" {
  rule = "a vote that changes sides loses its reason"
  choice = each(Choice.yes, :no)
  explained = Private("ali", Ballot { choice, reason: "Good cloth" })
  broken = broken_by("ali", db => db.ballots.put(("open", "ali"), explained))
  expect if choice is :yes { broken is none } else { broken == rule }
}

test "only a head buyer closes a vote, and only an open one" {
  rule = "only a head buyer closes a vote, and only an open one"
  expect broken_by("hale", db => close(edit db, "open", fair_verdict())) is none
  expect broken_by("ali", db => close(edit db, "open", fair_verdict())) == rule
  expect broken_by("hale", db => close(edit db, "draft", verdict([]))) == rule
}

test "a verdict says who closed the vote, and when" {
  rule = "a verdict says who closed the vote, and when"
  fair = fair_verdict()
  forged =
    each(Verdict { ..fair, closed_by: "ali" }, Verdict { ..fair, closed_at: Moment.epoch() + 1s })
  expect broken_by("hale", db => close(edit db, "open", forged)) == rule
}

test "a verdict keeps the names that its voters and its closer had at the close" {
  rule = "a verdict keeps the names that its voters and its closer had at the close"
  (fair, wrong_name) = (fair_verdict(), each(none, some(Text("Ali"))))
  forged = each(Verdict { ..fair, closer_name: wrong_name }, verdict([
    fair.votes[0],
    CountedVote { ..fair.votes[1], voter_name: wrong_name },
  ]))
  expect broken_by("hale", db => close(edit db, "open", forged)) == rule
}

test "a verdict has at least one vote" {
  rule = "a verdict has at least one vote"
  expect broken_by("hale", db => close(edit db, each("unvoted", "open"), verdict([]))) == rule
}

test "a close leaves no ballots behind" {
  rule = "a close leaves no ballots behind"
  expect broken_by("hale", db => db.verdicts.put("open", fair_verdict())) == rule
  expect broken_by("hale", db => {
    db.verdicts.put("open", fair_verdict())
    db.ballots.remove(("open", "ali"))
  }) == rule
}

test "a verdict and its sample are never changed or removed" {
  rule = "a verdict and its sample are never changed or removed"
  heavier = verdict([counted("ali", :yes, 6)])
  expect broken_by("hale", db => db.verdicts.put("closed", heavier)) == rule
  renamed = verdict([CountedVote { ..counted("ali", :yes, 5), voter_name: "Ali Kaya" }])
  expect broken_by("hale", db => db.verdicts.put("closed", renamed)) == rule
  expect broken_by("hale", db => db.verdicts.remove("closed")) == rule
  expect broken_by("hale", db => db.samples.remove("closed")) == rule
}

test "only a head buyer enters sales, and only after the close" {
  rule = "only a head buyer enters sales, and only after the close"
  first = entry("hale", :in_production)
  expect broken_by("hale", db => db.outcomes.put("closed", [first, entry("hale", :not_made)]))
    is none
  expect broken_by("ali", db => db.outcomes.put("closed", [first, entry("ali", :not_made)])) == rule

  user = each("hale", "ali")
  expect broken_by(user, db => db.outcomes.put("open", [entry(user, :not_made)])) == rule
}

test "a correction is signed and dated, and leaves the earlier figures on record" {
  rule = "a correction is signed and dated, and leaves the earlier figures on record"
  (first, second) = (entry("hale", :in_production), entry("hale", :not_made))
  log: List<OutcomeEntry> = each(
    [second],
    [second, second],
    [first, entry("ali", :not_made)],
    [first, OutcomeEntry { ..second, signed_as: "Ali" }],
    [first, OutcomeEntry { ..second, signed_as: none }],
    [OutcomeEntry { ..first, signed_as: "Hale Demir" }, second],
    [first, OutcomeEntry { ..second, entered_at: Moment.epoch() + 1s }],
  )
  expect broken_by("hale", db => db.outcomes.put("closed", log)) == rule
  expect broken_by("hale", db => db.outcomes.remove("closed")) == rule
}

test "a verdict counts every vote once, at its voter's weight at the close" {
  rule = "a verdict counts every vote once, at its voter's weight at the close"
  (ali, nur) = (counted("ali", :yes, 6), counted("nur", :no, 5))
  unfair: List<CountedVote> = each(
    [ali],
    [ali, ali],
    [ali, ali, nur],
    [ali, counted("can", :yes, 5), nur],
    [counted("ali", :no, 6), nur],
    [counted("ali", :yes, 5), nur],
    [ali, counted("nur", :no, 6)],
    [CountedVote { ..ali, reason: "Words put in his mouth" }, nur],
  )
  expect broken_by("hale", db => close(edit db, "open", verdict(unfair))) == rule
}

test "only a head buyer prepares or opens a collection" {
  rule = "only a head buyer prepares, opens, withdraws or closes a collection"
  id = each("plan", "new")
  expect broken_by("hale", db => db.plans.put(id, terms(3))) is none
  expect broken_by("ali", db => db.plans.put(id, terms(3))) == rule
  expect broken_by("ali", db => db.collections.put("new", Collection { terms: terms(2) })) == rule
}

test "a draft is only in a collection that's being prepared" {
  rule = "a draft is only in a collection that's being prepared"
  expect broken_by("hale", db => db.drafts.put("draft", design_in("plan"))) is none
  expect broken_by("hale", db => db.drafts.put("draft", design_in("unknown"))) == rule
  expect broken_by("hale", db => db.plans.remove("plan")) == rule
}

test "a collection's name, places and period never change once it's open" {
  rule = "a collection's name, places and period never change once it's open"
  other = each(terms(3), Terms { ..terms(2), name: "Winter" }, Terms { ..terms(2), weeks: 9 })
  expect broken_by("hale", db => db.collections.put("summer", Collection { terms: other })) == rule
}

test "a collection's votes open together, and no sample joins it later" {
  rule = "a collection's votes open together, and no sample joins it later"
  expect broken_by("hale", db => {
    db.collections.put("winter", Collection { terms: terms(2) })
    for id in ["coat", "tee"] { db.samples.put(id, sample_in("winter")) }
  }) is none

  expect broken_by("hale", db => db.samples.put("coat", sample_in(each("summer", "plan")))) == rule
}

test "a withdrawn collection leaves no sample behind" {
  rule = "a withdrawn collection leaves no sample behind"
  is_whole = each(true, false)
  broken = broken_by("hale", db => {
    db.collections.remove("summer")
    withdraw(edit db, "dress")
    if is_whole { withdraw(edit db, "skirt") }
  })

  expect if is_whole { broken is none } else { broken == rule }
}

test "a closed collection is never changed or removed" {
  rule = "a closed collection is never changed or removed"
  expect broken_by("hale", db => db.collections.put("spring", Collection { terms: terms(2) }))
    == rule
  expect broken_by("hale", db => db.collections.remove("spring")) == rule
}

// Gives each of these samples Ali's yes, at the weight that's beside it.
fn close_summer(edit db: State, closed_at: Moment?, weighed: List<(Text, Weight)>) {
  db.collections.put("summer", Collection { terms: terms(2), closed_at })
  for (id, weight) in weighed { close(edit db, id, verdict([counted("ali", :yes, weight)])) }
}

test "a collection's votes close together" {
  (rule, now) = ("a collection's votes close together", Moment.epoch())
  expect broken_by("hale", db => close_summer(edit db, now, [("dress", 6), ("skirt", 6)])) is none
  expect broken_by("hale", db => close_summer(edit db, each(none, some(now)), [("dress", 6)]))
    == rule
  expect broken_by("hale", db => close_summer(edit db, now, [])) == rule

  undated = each(none, some(now + 1s))
  expect broken_by("hale", db => close_summer(edit db, undated, [("dress", 6), ("skirt", 6)]))
    == rule
}

test "a collection's verdicts give each person one weight" {
  rule = "a verdict counts every vote once, at its voter's weight at the close"
  expect broken_by("hale", db => close_summer(edit db, Moment.epoch(), [
    ("dress", 6), ("skirt", 7),
  ])) == rule
}

test "editing a draft never changes what it's a try at" {
  rule = "editing a draft never changes what it's a try at"
  renamed = Design { ..try_at("sold"), garment: dress("Short coat") }
  expect broken_by("hale", db => db.drafts.put("retry", renamed)) is none
  other = try_at(each(none, some(Text("closed"))))
  expect broken_by("hale", db => db.drafts.put("retry", other)) == rule
  expect broken_by("hale", db => db.drafts.put("draft", try_at("closed"))) == rule
}

// Adds another try at this sample, whose vote may be open already.
fn add_try(edit db: State, id: Str, earlier_id: Text, is_open: Bool) {
  design = try_at(earlier_id)
  if is_open {
    db.samples.insert(id, Sample { design, opened_at: Moment.epoch() })
  } else {
    db.drafts.insert(id, design)
  }
}

test "a try's earlier sample is there, and has closed" {
  (rule, is_open) = ("a try's earlier sample is there, and has closed", each(false, true))
  expect broken_by("hale", db => add_try(edit db, "new", "closed", is_open)) is none
  not_closed = each("open", "draft", "unknown")
  expect broken_by("hale", db => add_try(edit db, "new", not_closed, is_open)) == rule
}

test "no sample has more than one next try" {
  (rule, is_open) = ("no sample has more than one next try", each(false, true))
  expect broken_by("hale", db => {
    db.drafts.remove("retry")
    add_try(edit db, "new", "sold", is_open)
  }) is none

  expect broken_by("hale", db => add_try(edit db, "new", "sold", is_open)) == rule
  expect broken_by("hale", db => {
    add_try(edit db, "first", "closed", is_open: true)
    add_try(edit db, "second", "closed", is_open)
  }) == rule
}
