import ./testing/by_hand { Counter }

const counter = Counter { method: :gregory, candidates: 5 }

// The quota is 8. Candidate 0 passes on 4/12 of each ballot, which elects candidate 1.
const two_surpluses: List<(Size, List<Candidate>)> = [
  (9, [0, 1, 2]),
  (3, [0]),
  (7, [1, 3]),
  (5, [2]),
  (4, [3]),
  (2, [4, 0, 3]),
]

test "a count that was worked out by hand" {
  count = counter.count(3, two_surpluses)
  expect count.rounds.all(round => round.quota == 800)
  expect count.rounds.map(round => round.tally) == [
    Tally { votes: [1200, 700, 500, 400, 200] },
    Tally { votes: [800, 997, 500, 400, 200], exhausted: 99, lost: 4 },
    Tally { votes: [800, 800, 554, 533, 200], exhausted: 99, lost: 14 },
    Tally { votes: [800, 800, 554, 733, 0], exhausted: 99, lost: 14 },
    Tally { votes: [800, 800, 0, 733, 0], exhausted: 653, lost: 14 },
  ]
  expect count.with_status(:elected) == [0, 1, 3]
}

test "a ballot that has already been reduced is reduced from its own value" {
  revaluations = [
    Revaluation { ballots: 7, before: 100, after: 19 },
    Revaluation { ballots: 9, before: 33, after: 6 },
  ]

  expect counter.count(3, two_surpluses).rounds[2].transfer
    == :surplus(Surplus { winner: 1, amount: 197, held: 997, revaluations })
}

test "rounding up shows as a negative loss" {
  expect counter.count(3, two_surpluses, :up).rounds[1].tally
    == Tally { votes: [800, 1006, 500, 400, 200], exhausted: 102, lost: -8 }
}

test "the largest surplus goes first, and passes over other winners" {
  count = counter.count(3, [(8, [0, 2]), (12, [1, 0, 3]), (1, [2]), (1, [4])])
  expect count.rounds[1].tally == Tally { votes: [800, 600, 100, 600, 100] }
}

test "a winner with exactly a quota has nothing to pass on" {
  count = counter.count(2, [(4, [0, 1]), (3, [1]), (2, [2])])
  expect count.rounds[1].transfer == :elimination([4])
}
