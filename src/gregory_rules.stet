// The Gregory method as README.md gives it, one ballot at a time. These rules are only for claims,
// and never run.
part proofs/gregory_rules

import ./ballots { Bundle }
import ./count { Status }
import ./decision_rules { eliminates_only, only_elects }
import ./marks { Candidate }
import ./precision { Precision }
import ./round { Round, Transfer, votes_of }
import ./vote_rules { favorite, first_continuing, is_fair_to_voters, is_fair_worth, status_of }

// The quota is the fewest whole votes that can't be held by more candidates than there are seats.
pub spec fn is_quota(quota: Int, valid_ballots: Int, seats: Size, precision: Precision) -> Bool {
  opaque

  one_vote = precision.one_vote()
  votes = quota / one_vote
  quota == votes * one_vote and (votes - 1) * (seats + 1) <= valid_ballots < votes * (seats + 1)
}

// Who holds a ballot, if it isn't exhausted, and what it's worth.
pub spec data Place { holder: Candidate?, value: Int }

// Follows a ballot through these rounds.
pub spec fn place_after(ranking: [Candidate], rounds: [Round], precision: Precision) -> Place {
  round = rounds.last() else return Place { holder: none, value: precision.one_vote() }
  before = place_after(ranking, rounds[..rounds.size - 1], precision)
  moved(before, ranking, round.transfer, round.statuses, precision)
}

pub spec fn moved(
  place: Place,
  ranking: [Candidate],
  transfer: Transfer,
  statuses: [Status],
  precision: Precision,
) -> Place {
  next = first_continuing(ranking, statuses)
  match transfer {
    :first_preferences => Place { holder: next, value: precision.one_vote() }
    :elimination(losers) if place.holder is some(holder) and losers.has(holder) => Place {
      holder: next,
      value: place.value,
    }
    :surplus(surplus) if place.holder == surplus.winner => Place {
      holder: next,
      value: precision.exact_share(place.value, surplus.amount, surplus.held),
    }
    else => place
  }
}

pub spec fn worth_with(
  holder: Candidate?,
  bundles: [Bundle],
  rounds: [Round],
  precision: Precision,
) -> Int {
  bundles.sum(bundle => {
    place = place_after(bundle.ranking, rounds, precision)
    if place.holder == holder { bundle.size * place.value } else { 0 }
  })
}

pub spec fn has_passed_surplus(winner: Int, rounds: [Round]) -> Bool {
  rounds.any(round => round.transfer is :surplus(surplus) and surplus.winner == winner)
}

// Ballots move only from a winner, or from those who have just been eliminated, who are one
// candidate or a group with no votes. A surplus is what its winner held above the quota, and nobody
// is eliminated while one is waiting.
pub spec fn is_due(transfer: Transfer, statuses: [Status], previous: Round) -> Bool {
  opaque

  match transfer {
    :elimination(losers) => losers.size >= 1
      and (losers.size == 1 or every loser in losers { votes_of(previous.tally.votes, loser) == 0 })
      and eliminates_only(losers, previous.statuses, statuses)
      and every candidate, status in statuses {
        if status == :elected { votes_of(previous.tally.votes, candidate) <= previous.quota }
      }
    :surplus(surplus) => status_of(statuses, surplus.winner) == :elected
      and only_elects(previous.statuses, statuses)
      and surplus.held == votes_of(previous.tally.votes, surplus.winner)
      and surplus.amount == surplus.held - previous.quota
      and 0 < surplus.amount < surplus.held
    else => false
  }
}

// In the last of the rounds, each candidate has the ballots that have come to them, or a quota if
// their surplus has moved on. The other ballots are exhausted.
pub spec fn is_counted(bundles: [Bundle], rounds: [Round], precision: Precision) -> Bool {
  opaque

  round = rounds.last() else return false
  is_in_turn = if rounds.size == 1 {
    round.transfer is :first_preferences
  } else {
    is_due(round.transfer, round.statuses, rounds[rounds.size - 2])
  }

  is_in_turn
    and round.quota >= 1
    and round.tally.votes.size == round.statuses.size
    and round.tally.exhausted == worth_with(none, bundles, rounds, precision)
    and every candidate, votes in round.tally.votes {
      kept = if has_passed_surplus(candidate, rounds) { round.quota } else { 0 }
      votes == kept + worth_with(candidate, bundles, rounds, precision)
    }
}

pub spec fn are_all_counted(bundles: [Bundle], rounds: [Round], precision: Precision) -> Bool {
  every end in 1..=rounds.size { is_counted(bundles, rounds[..end], precision) }
}

pub proof fn counted_rounds_are_fair(bundles: [Bundle], rounds: [Round], precision: Precision) {
  require are_all_counted(bundles, rounds, precision)

  claim every round in rounds { is_fair_to_voters(bundles, round, precision.one_vote()) }

  if rounds.last() is some(round) {
    spec earlier = rounds[..rounds.size - 1]
    counted_rounds_are_fair(bundles, earlier, precision)
    last_round_is_fair(bundles, rounds, precision)
  }
}
