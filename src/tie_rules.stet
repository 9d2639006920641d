// The rules for ties, as README.md gives them. They're only for claims, and never run.
import ./marks { Candidate }
import ./round { Round, votes_of }
import ./ties { Choice, Extreme, Tie, TieBreaker, TieRule }

pub spec fn is_at_least_as(extreme: Extreme, votes: Int, rival_votes: Int) -> Bool {
  match extreme {
    :fewest => votes <= rival_votes
    :most => votes >= rival_votes
  }
}

pub spec fn is_extreme(
  candidate: Candidate,
  among: [Candidate],
  extreme: Extreme,
  votes: [Int],
) -> Bool {
  every rival in among {
    is_at_least_as(extreme, votes_of(votes, candidate), votes_of(votes, rival))
  }
}

pub spec fn sharing_extreme(among: [Candidate], extreme: Extreme, votes: [Int]) -> [Candidate] {
  among.filter(candidate => is_extreme(candidate, among, extreme, votes))
}

pub spec fn are_level(among: [Candidate], votes: [Int]) -> Bool {
  every candidate in among {
    every rival in among { votes_of(votes, candidate) == votes_of(votes, rival) }
  }
}

// Returns those who were still tied after this many of the comparisons.
spec fn left_after(tie: Tie, steps: Int) -> [Candidate] {
  if tie.comparisons.get(steps - 1) is some(comparison) { comparison.left } else { tie.tied }
}

pub spec fn still_tied(tie: Tie) -> [Candidate] { left_after(tie, tie.comparisons.size) }

// The cited round is the first one, in the rule's order, that tells the compared candidates apart.
spec fn is_deciding(cited: Int, compared: [Candidate], rule: TieRule, earlier: [Round]) -> Bool {
  rule != :lot
    and 0 <= cited < earlier.size
    and not are_level(compared, earlier[cited].tally.votes)
    and every at, round in earlier {
      if (rule == :forward and at < cited) or (rule == :backward and at > cited) {
        are_level(compared, round.tally.votes)
      }
    }
}

// Each comparison cites the round that the rule calls for, and says what that round's figures show.
pub spec fn cites_rightly(tie: Tie, rule: TieRule, extreme: Extreme, earlier: [Round]) -> Bool {
  every step, comparison in tie.comparisons {
    compared = left_after(tie, step)
    is_deciding(comparison.round, compared, rule, earlier)
      and comparison.left
        == sharing_extreme(compared, extreme, earlier[comparison.round].tally.votes)
  }
}

// The comparisons go on for as long as the rule can tell anyone apart.
pub spec fn follows_rule(tie: Tie, rule: TieRule, extreme: Extreme, earlier: [Round]) -> Bool {
  cites_rightly(tie, rule, extreme, earlier)
    and (rule == :lot or every round in earlier { are_level(still_tied(tie), round.tally.votes) })
}

// Of the tied candidates, this one is the earliest in the lot for the most votes, or the latest for
// the fewest.
pub spec fn is_drawn(
  candidate: Candidate,
  tied: [Candidate],
  extreme: Extreme,
  lot: [Candidate],
) -> Bool {
  tied.has(candidate) and any place in 0..lot.size {
    lot[place] == candidate and every at, rival in lot {
      if tied.has(rival) {
        if extreme == :most { place <= at } else { place >= at }
      }
    }
  }
}

// The tie names everyone who shares the extreme in the last of the rounds, and there are several.
spec fn is_true_tie(
  tie: Tie,
  rule: TieRule,
  among: [Candidate],
  extreme: Extreme,
  rounds: [Round],
) -> Bool {
  current = rounds.last() else return false
  tie.tied == sharing_extreme(among, extreme, current.tally.votes)
    and tie.tied.size > 1
    and follows_rule(tie, rule, extreme, rounds[..rounds.size - 1])
}

// The choice has a reason exactly if there was a tie, and that reason leads to its candidate.
pub spec fn is_explained(
  choice: Choice,
  breaker: TieBreaker,
  among: [Candidate],
  extreme: Extreme,
  rounds: [Round],
) -> Bool {
  opaque

  current = rounds.last() else return false
  tie = choice.tie
    else return sharing_extreme(among, extreme, current.tally.votes) == [choice.candidate]
  is_true_tie(tie, breaker.rule, among, extreme, rounds)
    and (still_tied(tie) == [choice.candidate]
      or (breaker.lot is some(lot) and is_drawn(choice.candidate, still_tied(tie), extreme, lot)))
}

// The rule has left several candidates tied, and there's no lot.
pub spec fn needs_a_lot(
  tie: Tie,
  breaker: TieBreaker,
  among: [Candidate],
  extreme: Extreme,
  rounds: [Round],
) -> Bool {
  opaque

  is_true_tie(tie, breaker.rule, among, extreme, rounds)
    and still_tied(tie).size > 1
    and breaker.lot is none
}

// Comparing just these two, the rule would pick the candidate before the rival.
pub spec fn outranks(
  candidate: Candidate,
  rival: Candidate,
  rule: TieRule,
  extreme: Extreme,
  rounds: [Round],
) -> Bool {
  current = rounds.last() else return false
  if differ(candidate, rival, current) { return leads(candidate, rival, extreme, current) }
  outranks_earlier(candidate, rival, rule, extreme, rounds[..rounds.size - 1])
}

pub spec fn outranks_earlier(
  candidate: Candidate,
  rival: Candidate,
  rule: TieRule,
  extreme: Extreme,
  earlier: [Round],
) -> Bool {
  deciding = match rule {
    :backward => earlier.find_last_where(round => differ(candidate, rival, round))
    :forward => earlier.find_where(round => differ(candidate, rival, round))
    :lot => none
  }

  deciding is some(at) and leads(candidate, rival, extreme, earlier[at])
}

spec fn differ(candidate: Candidate, rival: Candidate, round: Round) -> Bool {
  votes_of(round.tally.votes, candidate) != votes_of(round.tally.votes, rival)
}

spec fn leads(candidate: Candidate, rival: Candidate, extreme: Extreme, round: Round) -> Bool {
  not is_at_least_as(
    extreme,
    votes_of(round.tally.votes, rival),
    votes_of(round.tally.votes, candidate),
  )
}
