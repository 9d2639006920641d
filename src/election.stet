import ./ballots { Ballots }
import ./marks { Candidate }

pub type Seats = Size where it >= 1

// What's to be counted: a ballot file, read as if it had also withdrawn those in --withdraw.
pub data Election {
  title: Text,
  seats: Seats,
  names: List<Text>,
  withdrawn: Set<Candidate>,
  ballots: Ballots,  // The valid ones.
  papers: Int,       // How many were cast, whether valid or not.
  flaws: List<Int>,  // How many papers have each flaw, in the order of `Flaw.all`.
}
