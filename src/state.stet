// What the server saves, and the rules that it follows. Rows are held in memory, and each change is
// synced to a log on disk before the reply is sent.
part ballots, rules

import server/backend_uploads { SavedFile }
import server/members
import server/private_rows { Private }
import server/saved_state { Tx }
import server/store
import ../share/collection { Terms }
import ../share/garment { Garment }
import ../share/votes { Choice, CountedVote, Reason, Weight }
import ../share/weights { Outcome }
import ./account
import ./names
import ./roles { Role }
import ./weighing

// A form shows the message that follows each `where`.
pub type UserName = Text
  where not it.is_blank() and it.char_count() <= 100, "Enter a name of up to 100 characters."

pub data Photo { id: Text, file: SavedFile }

// All that a head buyer prepares, and that the team then votes on. A draft's `collection_id` is a
// key of `plans`, and a sample's is one of `collections`.
pub data Design {
  garment: Garment,
  photo: Photo? = none,
  collection_id: Text? = none,

  // The closed sample that this is another try at. The link is only saved at this end, since a
  // design gets a new id whenever it's opened or withdrawn, and a closed sample never does.
  earlier_id: Text? = none,
}

// A design that has been put to the vote.
pub data Sample { design: Design, opened_at: Moment }

// Finds the draft or the sample that's another try at a closed sample.
pub data TryIndex { earlier: store.Index<Text> }

pub TryIndex is store.Indexes<Text, Design> {
  fn add_keys(edit self, _id: Text, draft: Design) {
    if draft.earlier_id is some(id) { @earlier.add(id) }
  }
}

pub TryIndex is store.Indexes<Text, Sample> {
  fn add_keys(edit self, _id: Text, sample: Sample) {
    if sample.design.earlier_id is some(id) { @earlier.add(id) }
  }
}

// A collection that has been put to the vote.
pub data Collection { terms: Terms, closed_at: Moment? = none }

pub data Ballot { choice: Choice, reason: Reason = "" }

pub data Verdict {
  closed_at: Moment,
  closed_by: Text,
  votes: List<CountedVote>,
  closer_name: Text? = none,  // Verdicts from before names were kept have none.
}

pub data OutcomeEntry {
  outcome: Outcome,
  entered_by: Text,
  entered_at: Moment,
  signed_as: Text? = none,  // Entries from before names were kept have none.
}

// access.stet says who may see which of these rows.
pub type State {
  // By user id. Team members are shown these, and never each other's email addresses.
  pub names: store.Table<Text, UserName> = store.Table(),
  pub drafts: store.Table<Text, Design, store.InMemory, TryIndex> = store.Table(),   // by id
  pub samples: store.Table<Text, Sample, store.InMemory, TryIndex> = store.Table(),  // by id

  // The votes that are still hidden, by sample id and voter id. The keys say who has voted, which
  // is hidden too, so other modules only reach this through ballots.stet.
  ballots: store.Table<(Text, Text), Private<Ballot>> = store.Table(),

  pub verdicts: store.Table<Text, Verdict> = store.Table(),  // by sample id

  // By sample id. The last entry is the one that counts, and any before it were corrected by it.
  pub outcomes: store.Table<Text, List<OutcomeEntry>> = store.Table(),

  // The id of whoever last sent each invitation, by the id of the person invited. An invitation
  // from before senders were saved has no row.
  pub senders: store.Table<Text, Text> = store.Table(),

  // A collection is in the first of these while it's being prepared, and then in the second.
  pub plans: store.Table<Text, Terms> = store.Table(),             // by id
  pub collections: store.Table<Text, Collection> = store.Table(),  // by id
}

pub State is store.Tables

// Whether nobody but this person has a name that reads like this one.
pub fn State.is_name_free(self, name: Str, person_id: Str) -> Bool {
  claim result == every id: Text {
    if @names.row(id) is some(theirs) and id != person_id { names.key(theirs) != names.key(name) }
  }

  @names.all()
    .to_list()
    .all(((id, theirs)) => id == person_id or names.key(theirs) != names.key(name))
}

pub fn State.is_open(self, sample_id: Str) -> Bool {
  @samples.has(sample_id) and not @verdicts.has(sample_id)
}

pub spec fn State.is_closed(self, sample_id: Text) -> Bool {
  @samples.row(sample_id) is not none and @verdicts.row(sample_id) is not none
}

pub fn State.outcome(self, sample_id: Str) -> Outcome {
  claim if @outcomes.row(sample_id) is some(log) and log.size > 0 {
    result == log[log.size - 1].outcome
  } else {
    result is :undecided
  }

  entries = @outcomes.get(sample_id) else return :undecided
  entries.last()?.outcome else :undecided
}

// The ids of the drafts that are in this plan, oldest first.
pub fn State.drafts_in(self, plan_id: Str) -> List<Text> {
  claim every id: Text {
    result.has(id) == (@drafts.row(id)?.collection_id == some(Text(plan_id)))
  }

  claim result.all_distinct(id => id)

  @drafts.all().keys().filter(id => @drafts.get(id)?.collection_id == some(Text(plan_id)))
}

pub fn State.collection_of(self, sample_id: Str) -> Text? {
  claim result == @samples.row(sample_id)?.design.collection_id

  @samples.get(sample_id)?.design.collection_id
}

pub spec fn State.is_collection_open(self, id: Text) -> Bool {
  @collections.row(id) is some(found) and found.closed_at is none
}

// The ids of the samples that are in this collection, in the order that their drafts had.
pub fn State.samples_in(self, collection_id: Text) -> List<Text> {
  claim every id: Text {
    result.has(id) == (@collection_of(id) == some(collection_id))
  }

  claim result.all_distinct(id => id)

  @samples.all().keys().filter(id => @collection_of(id) == some(collection_id))
}

// Whether this id is of a draft or a sample that's another try at the earlier one.
pub spec fn State.is_try_at(self, id: Text, earlier_id: Text) -> Bool {
  @drafts.row(id)?.earlier_id == some(earlier_id)
    or @samples.row(id)?.design.earlier_id == some(earlier_id)
}

// The ids of the drafts and samples that are another try at this sample.
pub fn State.next_tries(self, sample_id: Text) -> List<Text> {
  claim every id: Text { result.has(id) == @is_try_at(id, sample_id) }

  @drafts.all_with_key(it => it.earlier, sample_id).keys()
    + @samples.all_with_key(it => it.earlier, sample_id).keys()
}

// Whether every link leads to a closed sample, and no two lead to the same one.
pub spec fn State.has_sound_links(self) -> Bool {
  every id: Text, earlier_id: Text {
    if @is_try_at(id, earlier_id) {
      @is_closed(earlier_id)
        and @drafts.row(id)?.earlier_id != @samples.row(id)?.design.earlier_id
        and every other: Text { other == id or not @is_try_at(other, earlier_id) }
    }
  }
}

// That's so of a new server, and of any data from before samples could be tried again.
pub proof fn data_with_no_links_is_sound(db: State) {
  claim State {}.has_sound_links()
  claim if every id: Text, earlier_id: Text { not db.is_try_at(id, earlier_id) } {
    db.has_sound_links()
  }
}

pub spec fn State.differs_only_in_drafts(self, earlier: State) -> Bool {
  identical(self, State { ..earlier, drafts: @drafts })
}

pub const database = saved_state.Database<State>.new()

// Users sign in with an email address that they've shown is theirs. Their session is in a cookie.
pub const store_options: saved_state.Options = saved_state.Options {
  members: members.Options {
    token_transport: :cookie,
    names: :confirmed_emails,
    // So that an admin who leaves can be removed by another. Any admin can then demote or disable
    // the rest.
    top_role: Role.admin.rank(),
  },
}

pub State is saved_state.Stored {
  keeps_members = true
  keeps_jobs = true
  keeps_files = true
  staff_role = Role.buyer.rank()  // The lowest rank for an export that takes `Staff`.

  // This runs after every change, whichever mutation or job made it. If a rule is broken,
  // nothing is saved. state.tests breaks each on purpose. Each `proved require` also has the prover
  // show that no change breaks that rule.
  fn rules(before: State, after: State, edit tx: Tx) {
    // A new table won't compile until it's listed here. Give it a rule too.
    State {
      names: _,
      drafts: _,
      samples: _,
      ballots: _,
      verdicts: _,
      outcomes: _,
      senders: _,
      plans: _,
      collections: _,
    } = after

    // ## Names and invitations

    kept_own_names = tx.keeps_rule(
      "only a head buyer can set someone else's name",
      names_are_own(before, after, tx),
    )
    proved require kept_own_names

    kept_distinct_names = tx.keeps_rule(
      "nobody is given a name that reads like someone else's",
      names_are_distinct(before, after),
    )
    proved require kept_distinct_names

    kept_allowed_names = tx.keeps_rule(
      "a new name has only letters, digits, spaces and a few marks",
      new_names_are_allowed(before, after),
    )
    proved require kept_allowed_names

    kept_senders = tx.keeps_rule(
      "only a head buyer sends an invitation, and never in someone else's name",
      invitations_are_signed(before, after, tx),
    )
    proved require kept_senders

    // ## Samples and their open votes

    kept_buyers = tx.keeps_rule(
      "only a head buyer prepares, opens or withdraws a sample",
      buyers_run_samples(before, after, tx),
    )
    proved require kept_buyers

    kept_fixed = tx.keeps_rule(
      "a sample and its target never change once its vote is open",
      samples_are_fixed(before, after),
    )
    proved require kept_fixed

    kept_own_votes = tx.keeps_rule(
      "only its voter casts or changes a vote, and only while it's open",
      votes_are_own(before, after, tx),
    )
    proved require kept_own_votes

    kept_reasons =
      tx.keeps_rule("a vote that changes sides loses its reason", reasons_keep_sides(before, after))
    proved require kept_reasons

    kept_withdrawn = tx.keeps_rule(
      "a withdrawn sample's votes are thrown away",
      withdrawn_votes_are_gone(before, after),
    )
    proved require kept_withdrawn

    // ## Verdicts

    kept_final = tx.keeps_rule(
      "a verdict and its sample are never changed or removed",
      verdicts_are_final(before, after),
    )
    proved require kept_final

    kept_closing = tx.keeps_rule(
      "only a head buyer closes a vote, and only an open one",
      buyers_close(before, after, tx),
    )
    proved require kept_closing

    kept_signed = tx.keeps_rule(
      "a verdict says who closed the vote, and when",
      verdicts_are_signed(before, after, tx),
    )
    proved require kept_signed

    kept_named = tx.keeps_rule(
      "a verdict keeps the names that its voters and its closer had at the close",
      verdicts_keep_names(before, after),
    )
    proved require kept_named

    kept_voted =
      tx.keeps_rule("a verdict has at least one vote", verdicts_have_votes(before, after))
    proved require kept_voted

    kept_cleared =
      tx.keeps_rule("a close leaves no ballots behind", closed_ballots_are_gone(before, after))
    proved require kept_cleared

    kept_fair = tx.keeps_rule(
      "a verdict counts every vote once, at its voter's weight at the close",
      verdicts_are_fair(before, after),
    )
    proved require kept_fair

    // ## Decisions and sales

    kept_sales = tx.keeps_rule(
      "only a head buyer enters sales, and only after the close",
      buyers_enter_sales(before, after, tx),
    )
    proved require kept_sales

    kept_corrections = tx.keeps_rule(
      "a correction is signed and dated, and leaves the earlier figures on record",
      corrections_are_kept(before, after, tx),
    )
    proved require kept_corrections

    // ## Collections

    kept_collectors = tx.keeps_rule(
      "only a head buyer prepares, opens, withdraws or closes a collection",
      buyers_run_collections(before, after, tx),
    )
    proved require kept_collectors

    kept_planned = tx.keeps_rule(
      "a draft is only in a collection that's being prepared",
      drafts_are_in_plans(before, after),
    )
    proved require kept_planned

    kept_terms = tx.keeps_rule(
      "a collection's name, places and period never change once it's open",
      terms_are_fixed(before, after),
    )
    proved require kept_terms

    kept_opening = tx.keeps_rule(
      "a collection's votes open together, and no sample joins it later",
      collections_open_together(before, after),
    )
    proved require kept_opening

    kept_whole = tx.keeps_rule(
      "a withdrawn collection leaves no sample behind",
      withdrawn_collections_are_gone(before, after),
    )
    proved require kept_whole

    kept_closed = tx.keeps_rule(
      "a closed collection is never changed or removed",
      closed_collections_are_final(before, after),
    )
    proved require kept_closed

    kept_together = tx.keeps_rule(
      "a collection's votes close together",
      collections_close_together(before, after, tx),
    )
    proved require kept_together

    // ## Trying a sample again

    kept_linked = tx.keeps_rule(
      "editing a draft never changes what it's a try at",
      drafts_keep_links(before, after),
    )
    proved require kept_linked

    // Opening or withdrawing a try moves a link that was there already, so the next two rules can't
    // be proved of a change alone. They're checked on each change, and proved of all the rows,
    // starting from data that has no links.
    tx.guard_rule(
      "a try's earlier sample is there, and has closed",
      all_new_links(before, after, id => after.samples.has(id) and after.verdicts.has(id)),
    )

    tx.guard_rule(
      "no sample has more than one next try",
      all_new_links(before, after, id => after.next_tries(id).size <= 1),
    )

    if not tx.skips_proof {
      proved require if before.has_sound_links() { after.has_sound_links() }
    }
  }
}
