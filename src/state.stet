// What the server saves, and the rules that it follows. Rows are held in memory, and each change is
// synced to a log on disk before the reply is sent.
import server/backend_uploads { SavedFile }
import server/members
import server/private_rows { Private }
import server/saved_state
import server/store
import ../share/garment { Garment }
import ../share/votes { Choice, CountedVote, Reason }
import ../share/weights { Outcome }
import ./roles { Role }

// A form shows the message that follows each `where`.
pub type UserName = Text
  where not it.is_blank() and it.char_count() <= 100, "Enter a name of up to 100 characters."

pub data Photo { id: Text, file: SavedFile }

// All that a head buyer prepares, and that the team then votes on.
pub data Design { garment: Garment, photo: Photo? = none }

// A design that has been put to the vote.
pub data Sample { design: Design, opened_at: Moment }

pub data Ballot { choice: Choice, reason: Reason = "" }

pub data Verdict { closed_at: Moment, closed_by: Text, votes: List<CountedVote> }

pub data OutcomeEntry { outcome: Outcome, entered_by: Text, entered_at: Moment }

// access.stet says who may see which of these rows.
pub type State {
  // By user id. Show these to others, and not email addresses.
  pub names: store.Table<Text, UserName> = store.Table(),
  pub drafts: store.Table<Text, Design> = store.Table(),   // by id
  pub samples: store.Table<Text, Sample> = store.Table(),  // by id

  // The votes that are still hidden, by sample id and voter id.
  pub ballots: store.Table<(Text, Text), Private<Ballot>> = store.Table(),

  pub verdicts: store.Table<Text, Verdict> = store.Table(),  // by sample id

  // By sample id. The last entry is the one that counts, and any before it were corrected by it.
  pub outcomes: store.Table<Text, List<OutcomeEntry>> = store.Table(),
}

pub State is store.Tables

pub fn State.is_open(self, sample_id: Str) -> Bool {
  @samples.has(sample_id) and not @verdicts.has(sample_id)
}

pub fn State.outcome(self, sample_id: Str) -> Outcome {
  entries = @outcomes.get(sample_id) else return :undecided
  entries.last()?.outcome else :undecided
}

pub fn State.clear_ballots(edit self, sample_id: Str) {
  _ = @ballots.remove_range(:under(sample_id))
}

pub const database = saved_state.Database<State>.new()

// Users sign in with an email address that they've shown is theirs. Their session is in a cookie.
pub const store_options: saved_state.Options = saved_state.Options {
  members: members.Options {
    token_transport: :cookie,
    names: :confirmed_emails,
    // So that an admin who leaves can be removed by another. Any admin can then demote or disable
    // the rest.
    top_role: Role.admin.rank(),
  },
}

pub State is saved_state.Stored {
  keeps_members = true
  keeps_jobs = true
  keeps_files = true
  staff_role = Role.buyer.rank()  // The lowest rank for an export that takes `Staff`.

  // This runs after every change, whichever mutation, job or sign-up made it. If a rule is broken,
  // nothing is saved. state.tests breaks each on purpose.
  fn rules(before: State, after: State, edit tx: saved_state.Tx) {
    // A new table won't compile until it's listed here. Give it a rule, or write `name: _`.
    State { names, drafts, samples, ballots, verdicts, outcomes } = after
    is_buyer = tx.role >= Role.buyer.rank()

    only_own_name = names.all_changes(before.names, (member_id, _, _) => member_id == tx.user_id)
    tx.guard_rule("only a head buyer can set someone else's name", only_own_name or is_buyer)

    buyers_draft = drafts.all_changes(before.drafts, (_, _, _) => is_buyer)
    tx.guard_rule("only a head buyer prepares samples", buyers_draft)

    buyers_open = samples.all_changes(before.samples, (_, _, _) => is_buyer)
    tx.guard_rule("only a head buyer opens or withdraws a vote", buyers_open)

    sample_is_fixed = samples.all_changes(before.samples, (_, old_sample, new_sample) => {
      old_sample is none or new_sample is none
    })

    tx.guard_rule("a sample and its target never change once its vote is open", sample_is_fixed)

    own_open_vote = ballots.all_changes(before.ballots, ((sample_id, voter_id), _, ballot) => {
      // Ballots are cleared away when their vote ends.
      if not after.is_open(sample_id) { return ballot is none }
      voter_id == tx.user_id and (ballot is none or ballot?.owner == voter_id)
    })

    tx.guard_rule("only its voter casts or changes a vote, and only while it's open", own_open_vote)

    buyers_close =
      verdicts.all_changes(before.verdicts, (id, _, _) => is_buyer and before.is_open(id))
    tx.guard_rule("only a head buyer closes a vote, and only an open one", buyers_close)

    verdict_is_final = verdicts.all_old_rows(before.verdicts, _ => false)
      and samples.all_changes(before.samples, (id, _, _) => not verdicts.has(id))
    tx.guard_rule("a verdict and its sample are never changed or removed", verdict_is_final)

    buyers_enter =
      outcomes.all_changes(before.outcomes, (id, _, _) => is_buyer and before.verdicts.has(id))
    tx.guard_rule("only a head buyer enters sales, and only after the close", buyers_enter)

    is_only_added_to = outcomes.all_changes(before.outcomes, (_, old_entries, new_entries) => {
      entries = new_entries else return false
      latest = entries.last() else return false
      latest.entered_by == tx.user_id and entries[..entries.size - 1] == (old_entries else [])
    })

    tx.guard_rule(
      "a correction is signed, and leaves the earlier figures on record",
      is_only_added_to,
    )
  }
}
