// Proves that later sales never alter the verdict that someone is sent. `State.rules` keeps the
// saved verdict as it was, so these compare any two States that have it, whatever sales and other
// verdicts each has. Nothing calls this code.
import server/backend { User }
import ./archive
import ./samples
import ./state { State }

spec fn share_verdict(earlier: State, later: State, id: Text) -> Bool {
  earlier.verdicts.row(id) is not none
    and identical(earlier.verdicts.row(id), later.verdicts.row(id))
}

pub proof fn a_samples_screen_keeps_its_verdict(
  user: User,
  earlier: State,
  later: State,
  id: Text,
) {
  require share_verdict(earlier, later, id)
  require identical(earlier.names, later.names)  // A verdict shows people by today's names.

  claim if samples.get(user, earlier, id) returns first
      and samples.get(user, later, id) returns second {
    first.stage is :closed(was)
      and second.stage is :closed(now)
      and identical(now.verdict, was.verdict)
  }
}

pub proof fn the_archive_keeps_its_verdicts(user: User, earlier: State, later: State, id: Text) {
  require share_verdict(earlier, later, id)

  claim if archive.list(user, earlier) returns first and archive.list(user, later) returns second {
    every was in first {
      every now in second {
        if was.sample.id == id and now.sample.id == id {
          now.weighted == was.weighted and now.plain == was.plain
        }
      }
    }
  }
}
