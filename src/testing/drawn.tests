// Draws the kinds of election that a test's generated parameters seldom give.
import random
import ../precision { Rounding }
import ../tabulate { Method }
import ../ties { TieRule }
import ./setup { Candidate, Line, Setup, candidates }

// Returns a close election, in which many have equal votes.
pub fn close_election(edit rng: random.Rng) -> List<Line> {
  List.filled_by(4 + rng.below(14), _ => {
    Line { voters: 1, marks: List.filled_by(1 + rng.below(3), _ => rng.below(candidates)) }
  })
}

// Returns an election in which some candidates are likely to be nobody's first preference.
pub fn lopsided_election(edit rng: random.Rng) -> List<Line> {
  favorites: List<Candidate> = List.filled_by(3 + rng.below(6), _ => rng.below(candidates))
  List.filled_by(2 + rng.below(10), _ => {
    var marks: List<Candidate> = List.filled_by(1 + rng.below(4), _ => rng.below(candidates))
    marks[0] = favorites[rng.below(favorites.size)]
    Line { voters: 1 + rng.below(9), marks }
  })
}

pub fn setup_dropping_zeros(edit rng: random.Rng, method: Method) -> Setup {
  Setup {
    seats: 1 + rng.below(4),
    method,
    rounding: Rounding.all[rng.below(3)],
    ties: TieRule.all[rng.below(3)],
    lot_seed: u32(rng.below(1000)),
    has_lot: rng.below(2) == 0,
    members: List.filled_by(rng.below(3), _ => rng.below(candidates)),
    drop_zeros: true,
    unranked: rng.below(3),
  }
}

// An earlier round leaves two of three still tied, which drawn elections hardly ever do.
pub const two_step_tie: List<Line> = [
  Line { voters: 3, marks: [0] },
  Line { voters: 4, marks: [1] },
  Line { voters: 5, marks: [2] },
  Line { voters: 1, marks: [3, 0] },
  Line { voters: 1, marks: [3, 1] },
  Line { voters: 1, marks: [4, 0] },
]
