// Proves that until the close, it makes no difference to what someone is sent who else has voted,
// which way or why. Nothing calls this code. There's a proof for each query that's given the State,
// so add one for a new query. One more proves that the links between tries give no draft away.
import server/backend { Staff, User }
import ./access
import ./account
import ./archive
import ./collections
import ./drafts
import ./history
import ./plans
import ./samples
import ./state { State }
import ./tries

pub fn a_samples_screen_hides_votes(
  user: User,
  one: State,
  other: State,
  id: Text,
) -> ProofOnly<Bool> {
  claim if one.looks_the_same_to(user.id, other) { result }

  same_reply(one, other, db => samples.get(user, db, id))
}

pub fn the_open_list_hides_votes(user: User, one: State, other: State) -> ProofOnly<Bool> {
  claim if one.looks_the_same_to(user.id, other) { result }

  same_reply(one, other, db => samples.list_open(user, db))
}

pub fn the_archive_hides_votes(user: User, one: State, other: State) -> ProofOnly<Bool> {
  claim if one.looks_the_same_to(user.id, other) { result }

  same_reply(one, other, db => archive.list(user, db))
}

pub fn the_latest_list_hides_votes(user: User, one: State, other: State) -> ProofOnly<Bool> {
  claim if one.looks_the_same_to(user.id, other) { result }

  same_reply(one, other, db => archive.latest(user, db))
}

pub fn the_unfinished_list_hides_votes(user: User, one: State, other: State) -> ProofOnly<Bool> {
  claim if one.looks_the_same_to(user.id, other) { result }

  same_reply(one, other, db => archive.unfinished(user, db))
}

pub fn my_weight_hides_votes(user: User, one: State, other: State) -> ProofOnly<Bool> {
  claim if one.looks_the_same_to(user.id, other) { result }

  same_reply(one, other, db => history.my_weight(user, db))
}

pub fn my_history_hides_votes(user: User, one: State, other: State) -> ProofOnly<Bool> {
  claim if one.looks_the_same_to(user.id, other) { result }

  same_reply(one, other, db => history.my_calls(user, db))
}

pub fn my_account_hides_votes(user: User, one: State, other: State) -> ProofOnly<Bool> {
  claim if one.looks_the_same_to(user.id, other) { result }

  same_reply(one, other, db => account.me(user, db))
}

pub fn the_draft_list_hides_votes(user: Staff, one: State, other: State) -> ProofOnly<Bool> {
  claim if one.looks_the_same_to(user.id, other) { result }

  same_reply(one, other, db => drafts.list(user, db))
}

pub fn a_draft_hides_votes(user: Staff, one: State, other: State, id: Text) -> ProofOnly<Bool> {
  claim if one.looks_the_same_to(user.id, other) { result }

  same_reply(one, other, db => drafts.get(user, db, id))
}

pub fn the_plan_list_hides_votes(user: Staff, one: State, other: State) -> ProofOnly<Bool> {
  claim if one.looks_the_same_to(user.id, other) { result }

  same_reply(one, other, db => plans.list(user, db))
}

pub fn a_plan_hides_votes(user: Staff, one: State, other: State, id: Text) -> ProofOnly<Bool> {
  claim if one.looks_the_same_to(user.id, other) { result }

  same_reply(one, other, db => plans.get(user, db, id))
}

pub fn a_collections_screen_hides_votes(
  user: User,
  one: State,
  other: State,
  id: Text,
) -> ProofOnly<Bool> {
  claim if one.looks_the_same_to(user.id, other) { result }

  same_reply(one, other, db => collections.get(user, db, id))
}

pub fn the_collection_list_hides_votes(user: User, one: State, other: State) -> ProofOnly<Bool> {
  claim if one.looks_the_same_to(user.id, other) { result }

  same_reply(one, other, db => collections.list_closed(user, db))
}

pub fn the_links_hide_votes(user: User, one: State, other: State, id: Text) -> ProofOnly<Bool> {
  claim if one.looks_the_same_to(user.id, other) { result }

  same_reply(one, other, db => tries.links(user, db, id))
}

// Whatever the drafts are, a team member is sent the same links.
pub fn the_links_hide_drafts(user: User, one: State, other: State, id: Text) -> ProofOnly<Bool> {
  claim if not access.is_buyer(user) and identical(one.samples, other.samples) { result }

  same_reply(one, other, db => tries.links(user, db, id))
}

// This can't fail, so no query gets out of its proof by refusing.
fn same_reply<T, E>(one: State, other: State, query: fn(State) -> T fails E) -> ProofOnly<Bool>
    fails nothing {
  (first, second) = (reply(() => query(one)), reply(() => query(other)))
  proof_only(identical(first, second))
}

type Reply<T, E> = replied(T) | refused(E)

fn reply<T, E>(query: fn() -> T fails E) -> Reply<T, E> {
  :replied(query() catch refusal { return :refused(refusal) })
}
