// How a collection's samples rank, and which of them are picked. It's given their tallies and the
// places, so nothing else can make a difference.
import ./collection { Places }
import ./votes { Tally }

pub data Tallies { weighted: Tally, plain: Tally }

pub type Pick = picked | tied | not_picked
pub data Placing { rank: Int, plain_rank: Int, pick: Pick }

fn margin(tally: Tally) -> i128 { i128(tally.yes) - i128(tally.no) }

pub fn Tallies.beats(self, other: Tallies) -> Bool {
  spec lead = (@weighted.yes - @weighted.no) - (other.weighted.yes - other.weighted.no)
  spec plain_lead = (@plain.yes - @plain.no) - (other.plain.yes - other.plain.no)
  claim result == (lead > 0 or (lead == 0 and plain_lead > 0))

  (margin(@weighted), margin(@plain)) > (margin(other.weighted), margin(other.plain))
}

// Where one sample comes in `field`, which has the whole collection's tallies, including its own.
pub fn place(own: Tallies, field: [Tallies], places: Places) -> Placing {
  spec above = field.count(it => it.beats(own))
  spec above_or_level = field.count(it => not own.beats(it))
  spec is_yes = own.weighted.yes > own.weighted.no
  claim result.rank == 1 + above
  claim result.plain_rank
    == 1 + field.count(it => it.plain.yes - it.plain.no > own.plain.yes - own.plain.no)
  claim (result.pick is :picked) == (is_yes and above_or_level <= places)
  claim (result.pick is :tied) == (is_yes and above < places < above_or_level)

  rank = 1 + field.count(it => it.beats(own))
  plain_rank = 1 + field.count(it => margin(it.plain) > margin(own.plain))
  pick: Pick = if own.weighted.winner() is not some(:yes) {
    :not_picked
  } else if field.count(it => not own.beats(it)) <= places {
    :picked
  } else if rank <= places {
    :tied
  } else {
    :not_picked
  }

  Placing { rank, plain_rank, pick }
}

pub proof fn no_more_are_picked_than_there_are_places(field: [Tallies], places: Places) {
  claim field.count(it => place(it, field, places).pick is :picked) <= places

  // All the picks are above or level with the lowest one, which is only picked if they all fit.
  picked = field.filter(it => place(it, field, places).pick is :picked)
  if picked.min_by(it => (margin(it.weighted), margin(it.plain))) is some(lowest) {
    prove every it in picked { not lowest.beats(it) }
  }
}

pub proof fn none_is_picked_over_a_better_one(
  better: Tallies,
  worse: Tallies,
  field: [Tallies],
  places: Places,
) {
  require field.has(better) and field.has(worse)

  spec (high, low) = (place(better, field, places), place(worse, field, places))
  claim if high.rank <= low.rank and low.pick is :picked { high.pick is :picked }
}
