// Meek's method as README.md gives it, one ballot at a time. These rules are only for claims, and
// never run.
part proofs/meek_rules

import ./ballots { Bundle }
import ./count { Status }
import ./marks { Candidate }
import ./precision { Precision }
import ./round { Round, votes_of }
import ./vote_rules { favorite, is_fair_part, is_fair_to_voters, is_fair_worth, status_of }

// The quota is the least amount that can't be held by more candidates than there are seats.
pub spec fn is_quota(quota: Int, held: Int, seats: Size) -> Bool {
  (quota - 1) * (seats + 1) <= held < quota * (seats + 1)
}

// Returns the fraction that each candidate keeps. A winner's is the one that the round records.
pub spec fn fractions_in(round: Round, precision: Precision) -> [Int] {
  range_list(0, round.statuses.size).map(candidate => match round.statuses[candidate] {
    :continuing => precision.one_vote()
    :elected => recorded_fraction(round, candidate)
    :eliminated | :withdrawn => 0
  })
}

spec fn recorded_fraction(round: Round, winner: Int) -> Int {
  :settling(settling) = round.transfer else return 0
  entry = settling.fractions.first_where(each => each.0 == winner) else return 0
  entry.1
}

// Returns how much of one ballot a candidate keeps, or with no holder, how much of it is exhausted.
pub spec fn part_for(
  holder: Candidate?,
  ranking: [Candidate],
  fractions: [Int],
  precision: Precision,
) -> Int {
  last = ranking.last() else return if holder is none { precision.one_vote() } else { 0 }
  earlier = ranking[..ranking.size - 1]
  left = part_for(none, earlier, fractions, precision)
  kept = precision.exact_share(left, votes_of(fractions, last), precision.one_vote())
  if holder is none { return left - kept }
  part_for(holder, earlier, fractions, precision) + if holder == last { kept } else { 0 }
}

pub spec fn worth_with(
  holder: Candidate?,
  bundles: [Bundle],
  fractions: [Int],
  precision: Precision,
) -> Int {
  bundles.sum(bundle => bundle.size * part_for(holder, bundle.ranking, fractions, precision))
}

// The round's figures are what its fractions make of the ballots, and another adjustment would
// change no winner's fraction.
pub spec fn is_counted(bundles: [Bundle], round: Round, precision: Precision) -> Bool {
  opaque

  fractions = fractions_in(round, precision)
  round.tally.votes.size == round.statuses.size
    and fractions.all(fraction => 0 <= fraction <= precision.one_vote())
    and round.tally.exhausted == worth_with(none, bundles, fractions, precision)
    and (every candidate, votes in round.tally.votes {
      votes == worth_with(candidate, bundles, fractions, precision)
    })
    and every candidate, votes in round.tally.votes {
      if round.statuses[candidate] == :elected and votes > round.quota {
        precision.exact_share(fractions[candidate], round.quota, votes) == fractions[candidate]
      }
    }
}

// A round starts from the fractions of the one before, except that whoever is out keeps nothing.
pub spec fn carried_over(fractions: [Int], statuses: [Status]) -> [Int] {
  range_list(0, statuses.size).map(candidate => {
    if statuses[candidate] is :elected | :continuing { votes_of(fractions, candidate) } else { 0 }
  })
}

pub spec fn votes_with(bundles: [Bundle], fractions: [Int], precision: Precision) -> [Int] {
  range_list(0, fractions.size).map(candidate => {
    worth_with(Candidate.of(candidate), bundles, fractions, precision)
  })
}

// Returns the fractions after this many adjustments.
pub spec fn adjusted(
  start: [Int],
  adjustments: Int,
  bundles: [Bundle],
  statuses: [Status],
  seats: Size,
  precision: Precision,
) -> [Int] {
  if adjustments <= 0 { return start }
  before = adjusted(start, adjustments - 1, bundles, statuses, seats, precision)
  votes = votes_with(bundles, before, precision)
  quota = votes.sum() / (seats + 1) + 1
  range_list(0, before.size).map(candidate => {
    if status_of(statuses, candidate) == :elected and votes_of(votes, candidate) > quota {
      precision.exact_share(before[candidate], quota, votes_of(votes, candidate))
    } else {
      before[candidate]
    }
  })
}

// Nothing lowers a fraction but the adjustments that the round records.
pub spec fn is_adjusted_from(
  earlier: [Int],
  round: Round,
  bundles: [Bundle],
  seats: Size,
  precision: Precision,
) -> Bool {
  opaque

  :settling(settling) = round.transfer else return false
  start = carried_over(earlier, round.statuses)
  fractions_in(round, precision)
    == adjusted(start, settling.adjustments, bundles, round.statuses, seats, precision)
}

pub spec fn are_all_adjusted(
  bundles: [Bundle],
  rounds: [Round],
  seats: Size,
  precision: Precision,
) -> Bool {
  opaque

  claim if rounds.size <= 1 { result }

  every at in 1..rounds.size {
    is_adjusted_from(fractions_in(rounds[at - 1], precision), rounds[at], bundles, seats, precision)
  }
}

pub proof fn counted_round_is_fair(bundles: [Bundle], round: Round, precision: Precision) {
  require is_counted(bundles, round, precision)

  claim is_fair_to_voters(bundles, round, precision.one_vote())

  worth_is_fair(none, bundles, round, precision)
}
