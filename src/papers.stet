// Adds up the ballot papers as a file is read.
import ./ballots { Ballots, Bundle, ballots_with, max_ballots, same_ballots_are_equal }
import ./marks { Candidate, Flaw, Reading }

pub type Papers {
  valid: List<Bundle>,
  pub readonly total: Int,  // How many were cast, whether valid or not.
  pub readonly flaws: List<Int>,  // How many have each flaw, in the order of `Flaw.all`.
  pub readonly cast: ProofOnly<List<Reading>>,  // One for each paper, in the file's order.
}
  claim @total == @cast.size
  claim @valid.sum(bundle => bundle.size) <= @total <= max_ballots
  claim @flaws.size == Flaw.all.size
    and every flaw: Flaw { @flaws[Int(flaw)] == with_flaw(flaw, @cast) }
  claim every ranking: List<Candidate> {
    ballots_with(ranking, @valid) == with_ranking(ranking, @cast)
  }

spec fn with_flaw(flaw: Flaw, cast: [Reading]) -> Int { cast.count(paper => paper.flaws.has(flaw)) }

spec fn with_ranking(ranking: [Candidate], cast: [Reading]) -> Int {
  cast.count(paper => paper.ranking == ranking and not ranking.is_empty())
}

spec fn copies(reading: Reading, size: Int) -> [Reading] {
  claim result.size == max(size, 0)
  claim every flaw: Flaw {
    with_flaw(flaw, result) == if reading.flaws.has(flaw) { result.size } else { 0 }
  }

  claim every ranking: List<Candidate> {
    with_ranking(ranking, result)
      == if reading.ranking == ranking and not ranking.is_empty() { result.size } else { 0 }
  }

  if size <= 0 { [] } else { copies(reading, size - 1) + [reading] }
}

pub fn Papers.new() -> Papers {
  claim result.cast.is_empty()

  Papers { valid: [], total: 0, flaws: List.filled(Flaw.all.size, 0), cast: proof_only([]) }
}

// Adds some papers that were all marked the same way.
pub fn Papers.add(edit self, take reading: Reading, size: Size) {
  require 1 <= size <= max_ballots - @total

  claim @cast == old @cast + copies(reading, size)

  @cast = proof_only(@cast + copies(reading, size))
  @total += size
  for at, flaw in Flaw.all {
    if reading.flaws.has(flaw) { @flaws[at] += size }
  }

  if not reading.ranking.is_empty() { @valid.push(Bundle { ranking: reading.ranking, size }) }
}

pub fn Papers.ballots(self) -> Ballots {
  claim every ranking: List<Candidate> {
    ballots_with(ranking, result.bundles) == with_ranking(ranking, @cast)
  }

  claim never panics
  claim terminates

  Ballots.of(@valid)
}

// These three values are all that the count and the sheet get from the papers.
pub proof fn order_of_papers_is_forgotten(a: Papers, b: Papers) {
  require is_permutation(a.cast, b.cast)

  claim a.total == b.total
  claim a.flaws == b.flaws
  claim a.ballots() == b.ballots()

  same_ballots_are_equal(a.ballots(), b.ballots())
}
