// The lot is an order of the candidates, from the most favored to the least. It's fixed before the
// count, so that anyone can repeat the count and get the same result.
import sha256
import ./candidate_list { BadList }
import ./marks { Candidate }

// The lot lists everyone who's standing once, and nobody else.
pub spec fn is_complete(lot: [Candidate], candidates: Size, withdrawn: Set<Candidate>) -> Bool {
  (every candidate in lot { candidate < candidates }) and every candidate in 0..candidates {
    lot.count_of(candidate) == if withdrawn.has(candidate) { 0 } else { 1 }
  }
}

// Reads a lot that was drawn by hand, as in "3,1,2". Someone who withdrew after the draw may be
// listed, and is left out.
pub fn parse(text: Str, candidates: Size, withdrawn: Set<Candidate>) -> List<Candidate> {
  claim if succeeds { is_complete(result, candidates, withdrawn) }

  lot = candidate_list.parse(text, candidates)
  for candidate in 0..candidates {
    if not lot.has(candidate) and not withdrawn.has(candidate) {
      fail BadList { message: "candidate {candidate + 1} is missing" }
    }
  }

  lot.filter(candidate => not withdrawn.has(candidate))
}

// Orders the candidates by the SHA-256 of "SEED,NUMBER", the lowest first, which an observer can
// check without this program.
pub fn from_seed(seed: Str, candidates: Size, withdrawn: Set<Candidate>) -> List<Candidate> {
  claim is_complete(result, candidates, withdrawn)

  everyone: List<Candidate> = List.filled_by(candidates, candidate => candidate)
  standing = everyone.filter(candidate => not withdrawn.has(candidate))
  standing.sorted_by(candidate => sha256.sha256("{seed},{candidate + 1}"))
}
