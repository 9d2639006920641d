// Picks the candidate with the fewest or the most votes, and records how any tie was broken.
import ./marks { Candidate }
import ./round { Round }
import ./tie_rules { are_level, is_at_least_as, sharing_extreme }

pub type TieRule = backward | forward | lot

// The lot lists every candidate who's standing, from the most favored to the least.
pub data TieBreaker { rule: TieRule, lot: List<Candidate>? }

pub type Extreme = fewest | most

pub data Choice { candidate: Candidate, tie: Tie? = none }

// The comparisons were made in order. If they left more than one candidate, the lot decided.
pub data Tie { tied: List<Candidate>, comparisons: List<Comparison> }

// An earlier round that told some of the tied candidates apart, and those who were still tied.
pub data Comparison { round: Size, left: List<Candidate> }

// Only a lot can break this tie, and none was given.
pub data NeedsLot { extreme: Extreme, tie: Tie }

// Returns the candidates whom the earlier rounds couldn't tell apart.
pub fn Tie.left(self) -> [Candidate] {
  if @comparisons.last() is some(last) { last.left } else { @tied }
}

// Returns all of the candidates who share the fewest or the most votes.
pub fn with_extreme(among: [Candidate], extreme: Extreme, votes: [Int]) -> List<Candidate> {
  require not among.is_empty()

  claim result == sharing_extreme(among, extreme, votes)

  found = match extreme {
    :fewest => among.min_by(candidate => votes[candidate])
    :most => among.max_by(candidate => votes[candidate])
  }

  best = found else panic("there's at least one candidate")
  among.filter(candidate => votes[candidate] == votes[best])
}

// The last of the rounds is the current one.
pub fn TieBreaker.choose(self, among: [Candidate], extreme: Extreme, rounds: [Round]) -> Choice {
  require not among.is_empty(), not rounds.is_empty()

  claim if @lot is not none { succeeds }
  claim if succeeds { among.has(result.candidate) }
  claim if succeeds {
    votes = rounds[rounds.size - 1].tally.votes
    every rival in among {
      is_at_least_as(extreme, votes[result.candidate], votes[rival])
    }
  }

  claim if succeeds { tie_rules.is_explained(result, self, among, extreme, rounds) }
  claim if fails NeedsLot { extreme: wanted, tie: open } {
    wanted == extreme and tie_rules.needs_a_lot(open, self, among, extreme, rounds)
  }

  // Whatever the reason says, no rival is passed over who had the better case.
  claim if succeeds {
    every rival in among {
      not tie_rules.outranks(rival, result.candidate, @rule, extreme, rounds)
    }
  }

  current = rounds.size - 1
  tied = with_extreme(among, extreme, rounds[current].tally.votes)
  if tied is [only] { return Choice { candidate: only } }

  tie = compare_earlier_rounds(tied, extreme, @rule, rounds[..current])
  if tie.left() is [only] { return Choice { candidate: only, tie } }

  lot = @lot else fail NeedsLot { extreme, tie }
  Choice { candidate: draw(tie.left(), extreme, lot), tie }
}

fn compare_earlier_rounds(
  tied: [Candidate],
  extreme: Extreme,
  rule: TieRule,
  earlier: [Round],
) -> Tie {
  require not tied.is_empty()

  claim every candidate in result.left() { tied.has(candidate) }
  claim result.tied == tied and tie_rules.follows_rule(result, rule, extreme, earlier)
  claim every candidate in result.left() {
    every rival in tied {
      not tie_rules.outranks_earlier(rival, candidate, rule, extreme, earlier)
    }
  }

  var tie = Tie { tied, comparisons: [] }
  for step in 0..earlier.size {
    invariant tie_rules.cites_rightly(tie, rule, extreme, earlier)
    invariant every at, seen in earlier {
      if (rule == :forward and at < step) or (rule == :backward and at >= earlier.size - step) {
        are_level(tie.left(), seen.tally.votes)
      }
    }

    invariant every candidate in tie.left() {
      every rival in tied {
        tie.left().has(rival)
          or tie_rules.outranks_earlier(candidate, rival, rule, extreme, earlier)
      }
    }

    round = match rule {
      :backward => earlier.size - 1 - step
      :forward => step
      :lot => break
    }

    left = with_extreme(tie.left(), extreme, earlier[round].tally.votes)
    if left.size < tie.left().size { tie.comparisons.push(Comparison { round, left }) }
  }

  tie
}

// The lot treats its favorite as having the most votes.
fn draw(tied: [Candidate], extreme: Extreme, lot: [Candidate]) -> Candidate {
  claim tied.has(result)
  claim tie_rules.is_drawn(result, tied, extreme, lot)

  drawn = match extreme {
    :fewest => lot.last_where(candidate => tied.has(candidate))
    :most => lot.first_where(candidate => tied.has(candidate))
  }

  drawn else panic("the lot lists every candidate who's standing")
}
