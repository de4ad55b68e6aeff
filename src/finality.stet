// Proves that later sales and changes of name never alter the verdict that someone is sent.
// `State.rules` keeps the saved verdict as it was, so these hold of any State that has it, whatever
// sales, names and other verdicts that has. Nothing calls this code.
import server/backend { User }
import ../share/votes { plain_tally, weighted_tally }
import ./archive
import ./collections
import ./samples
import ./state { State }

spec fn share_verdict(earlier: State, later: State, id: Text) -> Bool {
  earlier.verdicts.row(id) is not none
    and identical(earlier.verdicts.row(id), later.verdicts.row(id))
}

pub proof fn a_samples_screen_keeps_its_verdict(
  user: User,
  earlier: State,
  later: State,
  id: Text,
) {
  require share_verdict(earlier, later, id)
  require identical(earlier.names, later.names)  // The next proof is for when they differ.

  claim if samples.get(user, earlier, id) returns first
      and samples.get(user, later, id) returns second {
    first.stage is :closed(was)
      and second.stage is :closed(now)
      and identical(now.verdict, was.verdict)
  }
}

// Nothing here is read from today's names or sales, so no change to those can alter it.
pub proof fn a_samples_screen_keeps_who_said_what(user: User, db: State, id: Text) {
  claim if db.verdicts.row(id) is some(saved) and samples.get(user, db, id) returns page {
    page.stage is :closed(review)
      and review.verdict.weighted == weighted_tally(saved.votes)
      and review.verdict.plain == plain_tally(saved.votes)
      and (saved.closer_name is none or saved.closer_name == review.verdict.closed_by)
      and review.verdict.votes.size == saved.votes.size
      and every vote in saved.votes {
        review.verdict.votes.any(it => {
          (vote.voter_name is none or vote.voter_name == it.name)
            and it.choice == vote.choice
            and it.reason == vote.reason
            and it.weight == vote.weight
        })
      }
  }
}

pub proof fn the_archive_keeps_its_verdicts(user: User, earlier: State, later: State, id: Text) {
  require share_verdict(earlier, later, id)

  claim if archive.list(user, earlier) returns first and archive.list(user, later) returns second {
    every was in first {
      every now in second {
        if was.sample.id == id and now.sample.id == id {
          now.weighted == was.weighted and now.plain == was.plain
        }
      }
    }
  }
}

// `State.rules` also keeps a closed collection's places as they were, and lets no sample join or
// leave it.
pub proof fn a_collection_keeps_its_ranks_and_picks(
  user: User,
  earlier: State,
  later: State,
  id: Text,
) {
  require identical(earlier.collections.row(id), later.collections.row(id))
  require earlier.samples_in(id) == later.samples_in(id)
  require every sample_id in earlier.samples_in(id) { share_verdict(earlier, later, sample_id) }

  claim if collections.get(user, earlier, id) returns first
      and collections.get(user, later, id) returns second
      and first.stage is :closed(old_rows) {
    second.stage is :closed(new_rows) and every was in old_rows {
      every now in new_rows {
        if now.sample.id == was.sample.id { now.placing == was.placing }
      }
    }
  }

  spec ids = earlier.samples_in(id)
  prove every it in ids {
    collections.saved_tallies(earlier, it) == collections.saved_tallies(later, it)
  }

  prove identical(collections.saved_field(earlier, id), collections.saved_field(later, id))
}
