// A person's own vote, while the vote is open.
import calls { Edit }
import server/backend { Tx, User }
import ../share/votes { Choice, Vote }
import ./access
import ./state { Ballot, State }

// Changing sides drops the reason, which was given for the other side.
export mutation cast(user: User, edit db: State, edit tx: Tx, id: Text, choice: Choice) {
  claim succeeds == (old db).is_open(id)
  claim if succeeds and user.id == tx.user_id {
    was = (old db).ballot(id, user.id)
    db.ballot(id, user.id) == if was?.choice == choice { was } else { some(Ballot { choice }) }
  }

  claim db.differs_only_at_sample(old db, id)

  _ = access.open_sample(db, user, id)
  if access.own_vote(db, user, id)?.choice == choice { return }
  save(edit db, tx, id, Vote { choice })
}

// This takes the whole vote, so that a reason isn't added to one that has changed sides since.
export mutation explain(
  user: User,
  edit db: State,
  edit tx: Tx,
  id: Text,
  change: Edit<Vote>,
) -> Vote {
  claim if succeeds {
    db.ballot(id, tx.user_id) == some(Ballot { choice: result.choice, reason: result.reason })
  }

  claim if succeeds { (old db).ballot(id, user.id)?.choice == result.choice }
  claim if fails { identical(db, old db) }
  claim db.differs_only_at_sample(old db, id)

  _ = access.open_sample(db, user, id)
  saved = access.own_vote(db, user, id) else fail calls.invalid("Vote yes or no first.")
  vote = change.over(saved)
  if vote.choice != saved.choice {
    fail calls.invalid("Giving a reason can't change your vote. Press Yes or No first.")
  }

  save(edit db, tx, id, vote)
  vote
}

export mutation take_back(user: User, edit db: State, edit tx: Tx, id: Text) {
  claim succeeds == (old db).is_open(id)
  claim if succeeds { db.ballot(id, tx.user_id) is none }
  claim db.differs_only_at_sample(old db, id)

  _ = access.open_sample(db, user, id)
  db.remove_own_ballot(tx, id)
}

fn save(edit db: State, tx: Tx, sample_id: Str, vote: Vote) {
  db.put_own_ballot(tx, sample_id, Ballot { choice: vote.choice, reason: vote.reason })
}
