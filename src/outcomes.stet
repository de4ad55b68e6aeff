// What became of a sample after its verdict: whether it was made, and how many sold.
import calls { Seen }
import server/backend { Staff, Tx, User }
import ../share/weights { Outcome }
import ./access
import ./account
import ./state { OutcomeEntry, State }

// What a head buyer was looking at. `revision` tells apart an outcome that was changed and changed
// back.
pub data Standing { sample_id: Text, outcome: Outcome, revision: Int }

// `entered_by_now` is none unless their name has changed since.
pub data ShownEntry {
  outcome: Outcome,
  entered_by: Text,
  entered_by_now: Text?,
  entered_at: Moment,
}

pub fn standing(db: State, user: User, sample_id: Str) -> Standing {
  claim result.sample_id == sample_id and result.outcome == db.outcome(sample_id)
  claim result.revision == (db.outcomes.row(sample_id)?.size else 0)

  revision = access.outcome_log(db, user, sample_id).size
  Standing { sample_id, outcome: db.outcome(sample_id), revision }
}

// Gives the newest first.
pub fn log(db: State, user: User, sample_id: Str) -> List<ShownEntry> {
  spec saved = db.outcomes.row(sample_id) else []
  claim result.size == saved.size
  claim every i in 0..saved.size {
    (entry, sent) = (saved[i], result[saved.size - 1 - i])
    sent.outcome == entry.outcome
      and sent.entered_at == entry.entered_at
      and sent.entered_by == account.name_then(db, entry.entered_by, entry.signed_as)
      and sent.entered_by_now == account.name_now(db, entry.entered_by, entry.signed_as)
  }

  access.outcome_log(db, user, sample_id).reversed().map(entry => ShownEntry {
    outcome: entry.outcome,
    entered_by: account.name_then(db, entry.entered_by, entry.signed_as),
    entered_by_now: account.name_now(db, entry.entered_by, entry.signed_as),
    entered_at: entry.entered_at,
  })
}

export mutation record(
  buyer: Staff,
  edit db: State,
  edit tx: Tx,
  seen: Seen<Standing>,
  outcome: Outcome,
) {
  spec sample_id = seen.value.sample_id
  spec was = standing(old db, User.of_staff(buyer), sample_id)
  claim succeeds == ((old db).is_closed(sample_id) and seen.value == was)
  claim if succeeds { db.outcome(sample_id) == outcome }
  claim db.differs_only_at_sample(old db, sample_id)

  (user, id) = (User.of_staff(buyer), seen.value.sample_id)
  _ = access.closed_sample(db, user, id)
  seen.check_unchanged(standing(db, user, id))
  add_entry(edit db, tx, user, id, outcome)
}

// One changed row of a collection's screen.
pub data Change { seen: Standing, outcome: Outcome }

// Saves all of the changes or none, and returns how their samples now stand.
export mutation record_all(
  buyer: Staff,
  edit db: State,
  edit tx: Tx,
  id: Text,
  changes: List<Change>,
) -> List<Standing> {
  claim if succeeds {
    every change in changes {
      change.seen == standing(old db, User.of_staff(buyer), change.seen.sample_id)
        and db.outcome(change.seen.sample_id) == change.outcome
    }
  }

  // Other rows add no entry.
  claim every other: Text {
    if not changes.any(it => it.seen.sample_id == other and it.outcome != it.seen.outcome) {
      identical(db.outcomes.row(other), (old db).outcomes.row(other))
    }
  }

  claim if fails { identical(db, old db) }

  user = User.of_staff(buyer)
  for i, change in changes {
    invariant changes[..i].all_distinct(it => it.seen.sample_id)
    invariant changes[..i].all(
      it => db.is_closed(it.seen.sample_id) and it.seen == standing(db, user, it.seen.sample_id)
    )

    sample_id = change.seen.sample_id
    if access.closed_sample(db, user, sample_id).design.collection_id != id
        or changes[..i].any(it => it.seen.sample_id == sample_id) {
      fail calls.invalid("Each row has to be a different sample of this collection.")
    }

    Seen.of(change.seen).check_unchanged(standing(db, user, sample_id))
  }

  for done, change in changes {
    invariant every key: Text {
      changes[..done].any(it => it.seen.sample_id == key and it.outcome != it.seen.outcome)
        or identical(db.outcomes.row(key), (old db).outcomes.row(key))
    }

    invariant every it in changes[..done] {
      it.outcome == it.seen.outcome
        or (db.outcomes.row(it.seen.sample_id) is some(entries)
          and entries
            == ((old db).outcomes.row(it.seen.sample_id) else [])
              + [signed(old db, tx, it.outcome)])
    }

    add_entry(edit db, tx, user, change.seen.sample_id, change.outcome)
  }

  changes.map(it => standing(db, user, it.seen.sample_id))
}

fn add_entry(edit db: State, tx: Tx, user: User, id: Str, outcome: Outcome) {
  if outcome == db.outcome(id) { return }

  var entries = access.outcome_log(db, user, id)
  entries.push(signed(db, tx, outcome))
  db.outcomes.put(id, entries)
}

fn signed(db: State, tx: Tx, outcome: Outcome) -> OutcomeEntry {
  signed_as = account.name_of(db, tx.user_id)
  OutcomeEntry { outcome, entered_by: tx.user_id, entered_at: tx.now, signed_as }
}
