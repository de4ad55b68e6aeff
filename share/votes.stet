// A vote, and the two ways that votes are added up.

pub type Choice = yes | no
pub type Reason = Text where it.char_count() <= 280, "Keep your reason to 280 characters."
pub data Vote { choice: Choice, reason: Reason = "" }

// Nobody is ever left with no say, and nobody outweighs more than ten others.
pub type Weight = Int where 1 <= it <= 10

// A vote as a verdict keeps it, with the weight and the name that its voter had at the close.
pub data CountedVote {
  voter_id: Text,
  choice: Choice,
  reason: Reason = "",
  weight: Weight,
  voter_name: Text? = none,  // Votes from before names were kept have none.
}

// How much is on each side, in weight or in people.
pub data Tally { yes: Int, no: Int }

pub fn weighted_tally(votes: [CountedVote]) -> Tally {
  claim result.yes == votes.sum(it => if it.choice is :yes { Int(it.weight) } else { 0 })
  claim result.no == votes.sum(it => if it.choice is :no { Int(it.weight) } else { 0 })

  var yes = 0, no = 0
  for counted in votes {
    match counted.choice {
      :yes => yes += counted.weight
      :no => no += counted.weight
    }
  }

  Tally { yes, no }
}

pub fn plain_tally(votes: [CountedVote]) -> Tally {
  claim result.yes == votes.count(it => it.choice is :yes)
  claim result.no == votes.count(it => it.choice is :no)

  yes = votes.count(it => it.choice is :yes)
  Tally { yes, no: votes.size - yes }
}

// Returns none for a tie.
pub fn Tally.winner(self) -> Choice? {
  claim (result == some(Choice.yes)) == (@yes > @no)
  claim (result == some(Choice.no)) == (@no > @yes)

  if @yes == @no { return none }
  if @yes > @no { Choice.yes } else { Choice.no }
}

// However the weights fall, they never overrule a team that all voted the same way.
pub proof fn agreement_is_never_overruled(votes: [CountedVote], choice: Choice) {
  require not votes.is_empty() and votes.all(it => it.choice == choice)
  claim weighted_tally(votes).winner() == some(choice)
}
