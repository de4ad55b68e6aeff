// What each of the rules in `State.rules` tests. `before` and `after` are the two ends of a change.
part of state

fn is_buyer(tx: Tx) -> Bool { tx.role >= Role.buyer.rank() }

fn names_are_own(before: State, after: State, tx: Tx) -> Bool {
  is_buyer(tx) or after.names.all_changes(before.names, (id, _, _) => id == tx.user_id)
}

fn names_are_distinct(before: State, after: State) -> Bool {
  after.names.all_changes(before.names, (id, _, now) => {
    name = now else return true
    after.is_name_free(name, id)
  })
}

fn new_names_are_allowed(before: State, after: State) -> Bool {
  after.names.all_changes(before.names, (_, _, now) => names.is_allowed(now else return true))
}

fn invitations_are_signed(before: State, after: State, tx: Tx) -> Bool {
  after.senders.all_changes(before.senders, (_, _, sender_id) => {
    is_buyer(tx) and (sender_id is none or sender_id == tx.user_id)
  })
}

fn buyers_run_samples(before: State, after: State, tx: Tx) -> Bool {
  after.drafts.all_changes(before.drafts, (_, _, _) => is_buyer(tx))
    and after.samples.all_changes(before.samples, (_, _, _) => is_buyer(tx))
}

fn samples_are_fixed(before: State, after: State) -> Bool {
  after.samples.all_changes(before.samples, (_, was, now) => was is none or now is none)
}

fn votes_are_own(before: State, after: State, tx: Tx) -> Bool {
  after.ballots.all_changes(before.ballots, ((sample_id, voter_id), _, ballot) => {
    // Ballots are cleared away when their vote ends.
    if not after.is_open(sample_id) { return ballot is none }
    voter_id == tx.user_id and (ballot is none or ballot?.owner == voter_id)
  })
}

fn reasons_keep_sides(before: State, after: State) -> Bool {
  after.ballots.all_changes(before.ballots, (_, old_ballot, new_ballot) => {
    (some(old_sealed), some(new_sealed)) = (old_ballot, new_ballot) else return true
    was = old_sealed.read(private_rows.read_as(old_sealed.owner)) else return false
    now = new_sealed.read(private_rows.read_as(new_sealed.owner)) else return false
    now.choice == was.choice or now.reason == ""
  })
}

fn withdrawn_votes_are_gone(before: State, after: State) -> Bool {
  after.samples.all_changes(before.samples, (id, _, now) => {
    now is not none or after.ballots.count_under(id) == 0
  })
}

fn buyers_close(before: State, after: State, tx: Tx) -> Bool {
  after.verdicts.all_changes(before.verdicts, (id, _, _) => is_buyer(tx) and before.is_open(id))
}

fn verdicts_are_signed(before: State, after: State, tx: Tx) -> Bool {
  after.verdicts.all_changes(before.verdicts, (_, _, now) => {
    verdict = now else return true
    verdict.closed_by == tx.user_id and verdict.closed_at == tx.now
  })
}

fn verdicts_keep_names(before: State, after: State) -> Bool {
  after.verdicts.all_changes(before.verdicts, (_, _, now) => {
    verdict = now else return true
    is_name_of(before, verdict.closed_by, verdict.closer_name)
      and verdict.votes.all(vote => is_name_of(before, vote.voter_id, vote.voter_name))
  })
}

fn is_name_of(db: State, person_id: Str, kept: Text?) -> Bool {
  kept is some(name) and name == account.name_of(db, person_id)
}

fn verdicts_have_votes(before: State, after: State) -> Bool {
  after.verdicts.all_changes(before.verdicts, (_, _, now) => now?.votes.size != 0)
}

fn closed_ballots_are_gone(before: State, after: State) -> Bool {
  after.verdicts.all_changes(before.verdicts, (id, _, _) => after.ballots.count_under(id) == 0)
}

fn verdicts_are_fair(before: State, after: State) -> Bool {
  // This lets a close's proof go by its verdicts alone, and not by how the voters are weighed here.
  claim result or any id: Text {
    after.verdicts.row(id) is some(verdict)
      and before.verdicts.row(id) != some(verdict)
      and not before.is_counted_in(id, verdict)
  }

  if after.verdicts.all_changes(before.verdicts, (_, _, _) => false) { return true }

  weights = closing_weights(before, after)
  after.verdicts.all_changes(before.verdicts, (id, _, verdict) => {
    counted = verdict?.votes else return true
    counted.map(vote => vote.voter_id) == before.voters(id)
      and counted.all(vote => is_as_cast(before, id, vote, weights))
  })
}

// Weighing someone afresh for each of a collection's verdicts would take seconds.
fn closing_weights(before: State, after: State) -> Map<Text, Weight> {
  claim every id, weight in result { weight == weighing.weight_of(before, id) }
  claim every key: (Text, Text) {
    if before.ballots.row(key) is not none and after.verdicts.has(key.0) { result.has(key.1) }
  }

  closing = before.ballots.all().keys().filter(((sample_id, _)) => after.verdicts.has(sample_id))
  weighing.weights_of(before, closing.map(((_, voter_id)) => voter_id))
}

fn is_as_cast(db: State, sample_id: Str, vote: CountedVote, weights: Map<Text, Weight>) -> Bool {
  sealed = db.ballots.get((sample_id, vote.voter_id)) else return false
  ballot = sealed.read(private_rows.read_as(sealed.owner)) else return false
  vote.choice == ballot.choice
    and vote.reason == ballot.reason
    and weights.get(vote.voter_id) == vote.weight
}

fn verdicts_are_final(before: State, after: State) -> Bool {
  after.verdicts.all_old_rows(before.verdicts, _ => false)
    and after.samples.all_changes(
      before.samples,
      (id, was, _) => was is none or not after.verdicts.has(id),
    )
}

fn buyers_enter_sales(before: State, after: State, tx: Tx) -> Bool {
  after.outcomes.all_changes(
    before.outcomes,
    (id, _, _) => is_buyer(tx) and before.verdicts.has(id),
  )
}

fn corrections_are_kept(before: State, after: State, tx: Tx) -> Bool {
  after.outcomes.all_changes(before.outcomes, (_, old_entries, new_entries) => {
    entries = new_entries else return false
    latest = entries.last() else return false
    latest.entered_by == tx.user_id
      and is_name_of(before, tx.user_id, latest.signed_as)
      and latest.entered_at == tx.now
      and entries[..entries.size - 1] == (old_entries else [])
  })
}

// ## Collections

fn buyers_run_collections(before: State, after: State, tx: Tx) -> Bool {
  after.plans.all_changes(before.plans, (_, _, _) => is_buyer(tx))
    and after.collections.all_changes(before.collections, (_, _, _) => is_buyer(tx))
}

fn drafts_are_in_plans(before: State, after: State) -> Bool {
  after.drafts.all_new_values(
    before.drafts,
    draft => draft.collection_id,
    plan_id => { after.plans.has(plan_id else return true) },
  )
    and after.plans.all_changes(
      before.plans,
      (id, _, now) => now is not none or after.drafts_in(id).is_empty(),
    )
}

fn terms_are_fixed(before: State, after: State) -> Bool {
  after.collections.all_changes(before.collections, (_, was, now) => {
    was is none or now is none or now?.terms == was?.terms
  })
}

fn collections_open_together(before: State, after: State) -> Bool {
  after.samples.all_changes(before.samples, (_, _, now) => {
    id = now?.design.collection_id else return true
    after.collections.has(id) and not before.collections.has(id)
  })
}

fn withdrawn_collections_are_gone(before: State, after: State) -> Bool {
  after.collections.all_changes(before.collections, (id, _, now) => {
    now is not none or after.samples_in(id).is_empty()
  })
}

fn closed_collections_are_final(before: State, after: State) -> Bool {
  after.collections.all_old_rows(before.collections, was => was.closed_at is none)
}

fn collections_close_together(before: State, after: State, tx: Tx) -> Bool {
  none_closes_alone = after.verdicts.all_changes(before.verdicts, (sample_id, _, _) => {
    id = after.collection_of(sample_id) else return true
    before.collections.get(id)?.closed_at is none
      and after.collections.get(id)?.closed_at is not none
  })

  none_closes_alone and after.collections.all_changes(before.collections, (id, _, now) => {
    closed_at = now?.closed_at else return true
    closed_at == tx.now
      and after.samples_in(id).all(it => before.is_open(it) and after.verdicts.has(it))
  })
}

// ## Tries

fn drafts_keep_links(before: State, after: State) -> Bool {
  after.drafts.all_changes(before.drafts, (_, was, now) => {
    was is none or now is none or now?.earlier_id == was?.earlier_id
  })
}

// Tests the id of each sample that a draft or a sample has just become another try at.
fn all_new_links(before: State, after: State, is_sound: fn(Text) -> Bool) -> Bool {
  after.drafts.all_new_values(
    before.drafts,
    draft => draft.earlier_id,
    id => { is_sound(id else return true) },
  )
    and after.samples.all_new_values(
      before.samples,
      sample => sample.design.earlier_id,
      id => { is_sound(id else return true) },
    )
}
