import ./testing/by_hand { Counter }

const counter = Counter { method: :meek, candidates: 4 }

// Candidate 0 keeps 8.01/12 of each ballot, and then 8.01/14 once candidate 3's have arrived.
const late_arrivals: List<(Size, List<Candidate>)> = [
  (12, [0, 1]),
  (3, [1]),
  (7, [2]),
  (2, [3, 0, 1]),
]

test "ballots that reach a winner later raise the surplus" {
  count = counter.count(2, late_arrivals)
  expect count.rounds.all(round => round.quota == 801)
  expect count.rounds.map(round => round.tally) == [
    Tally { votes: [1200, 300, 700, 200] },
    Tally { votes: [804, 696, 700, 200] },
    Tally { votes: [812, 888, 700, 0] },
  ]
  expect count.rounds[2].transfer
    == :settling(Settling { eliminated: [3], adjustments: 1, fractions: [(0, 58)] })
  expect count.with_status(:elected) == [0, 1]
}

test "rounding down can leave a winner just under the quota" {
  expect counter.count(2, late_arrivals, :down).rounds[1].tally
    == Tally { votes: [792, 708, 700, 200] }
}

// Solving 14k = (14k + 7) / 3 shows that the winner keeps a quarter.
test "the quota falls as ballots run out of preferences" {
  count = counter.count(2, [(14, [0]), (5, [1]), (1, [2]), (1, [3])], :down)
  expect count.rounds.map(round => round.quota) == [701, 351]
  expect count.rounds[1].tally == Tally { votes: [350, 500, 100, 100], exhausted: 1050 }
  expect count.with_status(:elected) == [0, 1]
}

test "a surplus moves before anyone is eliminated" {
  count = counter.count(2, [(16, [0, 3]), (3, [1]), (2, [2])])
  expect count.statuses == [:elected, :continuing, :continuing, :elected]
}

test "winners who pass their surpluses to each other still settle" {
  count = counter.count(3, [(10, [0, 1, 2]), (10, [1, 0, 2]), (4, [3])])
  expect count.rounds[1].tally.votes[2] >= count.rounds[1].quota
  expect count.with_status(:elected) == [0, 1, 2]
}
