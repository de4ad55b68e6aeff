fn counted(choice: Choice, weight: Weight) -> CountedVote {
  CountedVote { voter_id: "", choice, weight }
}

test "one proven eye can outweigh two unproven ones, and equal weight is a tie" {
  votes = [counted(:yes, 9), counted(:no, 5), counted(:no, 3)]
  expect weighted_tally(votes) == Tally { yes: 9, no: 8 }
  expect plain_tally(votes) == Tally { yes: 1, no: 2 }
  expect weighted_tally(votes).winner() == some(Choice.yes)
  expect plain_tally(votes).winner() == some(Choice.no)
  expect weighted_tally([counted(:yes, 8), counted(:no, 5), counted(:no, 3)]).winner() is none
}
