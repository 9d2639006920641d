import ./count { Status }
import ./marks { Candidate }

// Where every vote is at the end of a round, in the units of the count's precision.
pub data Tally {
  votes: List<Int>,    // What each candidate holds.
  exhausted: Int = 0,  // Votes with no preference left.
  lost: Int = 0,       // Fractions lost to rounding. It's negative if rounding has added votes.
}

pub spec fn Tally.accounts_for(self, total: Int) -> Bool {
  @votes.sum() + @exhausted + @lost == total
}

pub spec fn Tally.is_never_negative(self) -> Bool {
  @exhausted >= 0 and every held in @votes { held >= 0 }
}

pub spec fn votes_of(votes: [Int], candidate: Int) -> Int { votes.get(candidate) else 0 }

pub data Round {
  tally: Tally,
  quota: Int = 0,
  transfer: Transfer = :first_preferences,
  statuses: ProofOnly<List<Status>> = proof_only([]),  // As they were when the votes moved.
}

// How the votes came to be where a round has them.
pub type Transfer =
  | first_preferences
  | elimination(List<Candidate>)
  | surplus(Surplus)
  | settling(Settling)

// Under Gregory rules, each of a winner's ballots moves on at `amount / held` of its value.
pub data Surplus { winner: Candidate, amount: Int, held: Int, revaluations: List<Revaluation> }

// The value of some ballots before and after a surplus was passed on.
pub data Revaluation { ballots: Int, before: Int, after: Int }

// Under Meek rules, every round moves all of the surpluses, and any losers' ballots, at once.
pub data Settling {
  eliminated: List<Candidate>,
  adjustments: Int,                   // How many times the fractions were adjusted.
  fractions: List<(Candidate, Int)>,  // How much each winner keeps of a whole vote.
}
