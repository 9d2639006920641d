// Where every vote is at the end of a round, in the units of the count's precision.
pub data Tally {
  votes: List<Int>,    // What each candidate holds.
  exhausted: Int = 0,  // Votes with no preference left.
  lost: Int = 0,       // Fractions lost to rounding. It's negative if rounding has added votes.
}

pub data Round { tally: Tally }
