// Draws the kinds of election that a test's generated parameters seldom give.
import random
import ../precision { Rounding }
import ../tabulate { Method }
import ../ties { TieRule }
import ./setup { Candidate, Line, Setup, Voters, candidates }

// Returns an election of up to 17 papers with up to 3 marks each, so that many have equal votes.
pub fn close_election(
  edit rng: random.Rng,
  fewest_papers: Int = 4,
  fewest_marks: Int = 1,
) -> List<Line> {
  List.filled_by(between(edit rng, fewest_papers, 17), _ => {
    size = between(edit rng, fewest_marks, 3)
    Line { voters: 1, marks: List.filled_by(size, _ => rng.below(candidates)) }
  })
}

fn between(edit rng: random.Rng, low: Int, high: Int) -> Int { low + rng.below(high - low + 1) }

// The test that calls this runs for each method and each rule for ties, with a lot and without.
pub fn each_way_to_count() -> Setup {
  Setup { method: each(Method.all), ties: each(TieRule.all), has_lot: each(true, false) }
}

// Completes one of those ways with a drawn rounding, and a number of seats from this range.
pub fn close_setup(edit rng: random.Rng, way: Setup, seats: (Int, Int), lot_seed: Int) -> Setup {
  Setup {
    ..way,
    seats: between(edit rng, seats.0, seats.1),
    rounding: Rounding.all[rng.below(3)],
    lot_seed: u32(lot_seed),
  }
}

// Returns an election in which some candidates are likely to be nobody's first preference.
pub fn lopsided_election(edit rng: random.Rng) -> List<Line> {
  favorites: List<Candidate> = List.filled_by(3 + rng.below(6), _ => rng.below(candidates))
  List.filled_by(2 + rng.below(10), _ => {
    var marks: List<Candidate> = List.filled_by(1 + rng.below(4), _ => rng.below(candidates))
    marks[0] = favorites[rng.below(favorites.size)]
    Line { voters: 1 + rng.below(9), marks }
  })
}

pub fn setup_dropping_zeros(edit rng: random.Rng, method: Method) -> Setup {
  Setup {
    seats: 1 + rng.below(4),
    method,
    rounding: Rounding.all[rng.below(3)],
    ties: TieRule.all[rng.below(3)],
    lot_seed: u32(rng.below(1000)),
    has_lot: rng.below(2) == 0,
    members: List.filled_by(rng.below(3), _ => rng.below(candidates)),
    drop_zeros: true,
    unranked: rng.below(3),
  }
}

// D's and E's ballots bring A, B and C level, and it takes this rule both earlier rounds to tell
// them apart. Drawn elections hardly ever do that.
pub fn two_step_tie(rule: TieRule) -> List<Line> {
  papers: List<(Voters, List<Candidate>)> = match rule {
    :backward => [(3, [0]), (4, [1]), (5, [2]), (1, [3, 0]), (1, [3, 1]), (1, [4, 0])]
    :forward => [(4, [0]), (4, [1]), (5, [2]), (1, [3, 0]), (1, [3]), (1, [4, 1])]
    :lot => panic("the lot looks at no earlier round")
  }

  papers.map(((voters, marks)) => Line { voters, marks })
}
