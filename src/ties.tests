import ./round { Tally }

fn rounds_of(votes: [List<Int>]) -> List<Round> {
  votes.map(each => Round { tally: Tally { votes: each } })
}

// Candidates 0, 1 and 2 end up level, and each round before that ranks them differently.
const close_race = rounds_of([[3, 1, 2, 9], [3, 4, 5, 9], [5, 5, 6, 9], [7, 7, 7, 9]])

test "no tie is recorded if one candidate stands out" {
  expect TieBreaker { rule: each(TieRule.all), lot: none }.choose([0, 1, 3], :most, close_race)
    == Choice { candidate: 3 }
}

test "looking backward narrows a tie one round at a time" {
  breaker = TieBreaker { rule: :backward, lot: none }
  comparisons = [Comparison { round: 2, left: [0, 1] }, Comparison { round: 1, left: [0] }]
  expect breaker.choose([0, 1, 2, 3], :fewest, close_race)
    == Choice { candidate: 0, tie: Tie { tied: [0, 1, 2], comparisons } }
  expect breaker.choose([0, 1, 2], :most, close_race).candidate == 2
}

test "looking forward starts from the first round" {
  breaker = TieBreaker { rule: :forward, lot: none }
  comparisons = [Comparison { round: 0, left: [1] }]
  expect breaker.choose([0, 1, 2, 3], :fewest, close_race)
    == Choice { candidate: 1, tie: Tie { tied: [0, 1, 2], comparisons } }
  expect breaker.choose([0, 1, 2], :most, close_race).candidate == 0
}

test "the rule of the lot ignores earlier rounds" {
  breaker = TieBreaker { rule: :lot, lot: [1, 0, 2, 3] }
  tie = Tie { tied: [0, 1, 2], comparisons: [] }
  expect breaker.choose([0, 1, 2, 3], :fewest, close_race) == Choice { candidate: 2, tie }
  expect breaker.choose([0, 1, 2], :most, close_race) == Choice { candidate: 1, tie }
}

test "the lot decides only among those whom the rounds couldn't tell apart" {
  rounds = rounds_of([[1, 1, 2], [2, 2, 2]])
  rule = each(TieRule.backward, TieRule.forward)
  tie = Tie { tied: [0, 1, 2], comparisons: [Comparison { round: 0, left: [0, 1] }] }
  expect TieBreaker { rule, lot: [1, 0, 2] }.choose([0, 1, 2], :fewest, rounds)
    == Choice { candidate: 0, tie }
  expect TieBreaker { rule, lot: none }.choose([0, 1, 2], :fewest, rounds) fails NeedsLot { .. }
}
