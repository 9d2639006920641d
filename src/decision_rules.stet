// When a candidate may be elected or eliminated, or have their surplus passed on, as README.md
// gives it. These rules are only for claims, and never run.
part proofs/decision_rules

import ./count { Decision, Status, Terms }
import ./marks { Candidate }
import ./round { Round, votes_of }
import ./tie_rules { is_explained, is_extreme, needs_a_lot, sharing_extreme }
import ./ties { NeedsLot }

// Replays the decisions, as the sheet does.
pub spec fn statuses_after(first: [Status], decisions: [Decision]) -> [Status] {
  claim result.size == first.size

  last = decisions.last() else return first
  before = statuses_after(first, decisions[..decisions.size - 1])
  status = last.action.status else return before
  if last.choice.candidate < before.size {
    before.with_item_at(last.choice.candidate, status)
  } else {
    before
  }
}

pub spec fn only_elects(before: [Status], after: [Status]) -> Bool {
  after.size == before.size and every candidate, status in before {
    after[candidate] == status or (status == :continuing and after[candidate] == :elected)
  }
}

spec fn is_among(number: Int, candidates: [Candidate]) -> Bool {
  Candidate.of(number) is some(candidate) and candidates.has(candidate)
}

// The losers were continuing and are now out, and nothing else has changed.
pub spec fn are_put_out(losers: [Candidate], before: [Status], after: [Status]) -> Bool {
  after.size == before.size
    and (every loser in losers { loser < before.size and before[loser] == :continuing })
    and every candidate, status in before {
      after[candidate] == if is_among(candidate, losers) { :eliminated } else { status }
    }
}

// The losers were continuing and are now out. Anyone else whose status changed was elected.
pub spec fn eliminates_only(losers: [Candidate], before: [Status], after: [Status]) -> Bool {
  after.size == before.size
    and (every loser in losers { loser < before.size })
    and every candidate, status in before {
      if is_among(candidate, losers) {
        status == :continuing and after[candidate] == :eliminated
      } else {
        after[candidate] == status or (status == :continuing and after[candidate] == :elected)
      }
    }
}

// Lists the candidates who have a status, in the order of their numbers.
pub spec fn listed(statuses: [Status], wanted: Status) -> [Candidate] {
  claim every candidate in result { candidate < statuses.size and statuses[candidate] == wanted }
  claim result.size <= statuses.count(status => status == wanted)

  last = statuses.last() else return []
  before = listed(statuses[..statuses.size - 1], wanted)
  if last == wanted and Candidate.of(statuses.size - 1) is some(candidate) {
    before + [candidate]
  } else {
    before
  }
}

pub spec fn are_in_the_count(members: Set<Candidate>, statuses: [Status]) -> Bool {
  every member in members {
    member < statuses.size and statuses[member] is :continuing | :elected
  }
}

// Without sitting members, every candidate is a newcomer.
pub spec fn newcomers(statuses: [Status], wanted: Status, sitting: Set<Candidate>) -> [Candidate] {
  listed(statuses, wanted).filter(candidate => not sitting.has(candidate))
}

pub spec fn vacancies_left(statuses: [Status], terms: Terms) -> Int {
  terms.seats - terms.sitting.size - newcomers(statuses, :elected, terms.sitting).size
}

// There's a vacancy, and more newcomers than vacancies.
pub spec fn is_contested(statuses: [Status], terms: Terms) -> Bool {
  0 < vacancies_left(statuses, terms) < newcomers(statuses, :continuing, terms.sitting).size
}

pub spec fn over_quota(statuses: [Status], round: Round) -> [Candidate] {
  listed(statuses, :elected).filter(winner => votes_of(round.tally.votes, winner) > round.quota)
}

pub spec fn nobody_has_quota(statuses: [Status], round: Round) -> Bool {
  every candidate in 0..statuses.size {
    if statuses[candidate] == :continuing { votes_of(round.tally.votes, candidate) < round.quota }
  }
}

pub spec fn without_votes(
  statuses: [Status],
  sitting: Set<Candidate>,
  round: Round,
) -> [Candidate] {
  newcomers(statuses, :continuing, sitting).filter(each => votes_of(round.tally.votes, each) == 0)
}

// Groups were asked for, several newcomers have no votes, and the vacancies can be filled without
// them.
pub spec fn has_group(statuses: [Status], terms: Terms, round: Round) -> Bool {
  spare = newcomers(statuses, :continuing, terms.sitting).size - vacancies_left(statuses, terms)
  terms.drop_zeros and 2 <= without_votes(statuses, terms.sitting, round).size <= spare
}

// The statuses are those just before the decision, and the last of the rounds is its own.
pub spec fn is_justified(
  decision: Decision,
  statuses: [Status],
  terms: Terms,
  rounds: [Round],
) -> Bool {
  opaque

  round = rounds.last() else return false
  choice = decision.choice
  continuing = listed(statuses, :continuing)
  contenders = newcomers(statuses, :continuing, terms.sitting)
  vacancies = vacancies_left(statuses, terms)
  leaders = sharing_extreme(continuing, :most, round.tally.votes)
  match decision.action {
    :elect_with_quota => vacancies > 0
      and leaders.has(choice.candidate)
      and votes_of(round.tally.votes, choice.candidate) >= round.quota
      and (terms.sitting.has(choice.candidate)
        or every leader in leaders { not terms.sitting.has(leader) })
      and if terms.sitting.has(choice.candidate) or leaders.size <= vacancies {
        choice.tie is none
      } else {
        is_explained(choice, terms.breaker, leaders, :most, rounds)
      }
    :elect_to_last_seats =>
      contenders.has(choice.candidate) and contenders.size <= vacancies and choice.tie is none
    :keep_seat => continuing.has(choice.candidate)
      and terms.sitting.has(choice.candidate)
      and (vacancies == 0 or contenders.is_empty())
      and choice.tie is none
    :pass_surplus => is_contested(statuses, terms)
      and nobody_has_quota(statuses, round)
      and is_explained(choice, terms.breaker, over_quota(statuses, round), :most, rounds)
    :eliminate => contenders.has(choice.candidate)
      and is_contested(statuses, terms)
      and nobody_has_quota(statuses, round)
      and not has_group(statuses, terms, round)
      and is_explained(choice, terms.breaker, contenders, :fewest, rounds)
    :eliminate_together => terms.drop_zeros
      and contenders.has(choice.candidate)
      and votes_of(round.tally.votes, choice.candidate) == 0
      and is_contested(statuses, terms)
      and nobody_has_quota(statuses, round)
      and choice.tie is none
  }
}

// The tie is over the last seats, the next surplus or the next elimination.
pub spec fn is_stopped_by(
  needs_lot: NeedsLot,
  statuses: [Status],
  terms: Terms,
  rounds: [Round],
) -> Bool {
  opaque

  round = rounds.last() else return false
  leaders = sharing_extreme(listed(statuses, :continuing), :most, round.tally.votes)
  is_tie_among = if not nobody_has_quota(statuses, round) {
    needs_lot.extreme == :most
      and (every leader in leaders { not terms.sitting.has(leader) })
      and leaders.size > vacancies_left(statuses, terms)
      and needs_a_lot(needs_lot.tie, terms.breaker, leaders, :most, rounds)
  } else if needs_lot.extreme == :most {
    needs_a_lot(needs_lot.tie, terms.breaker, over_quota(statuses, round), :most, rounds)
  } else {
    contenders = newcomers(statuses, :continuing, terms.sitting)
    not has_group(statuses, terms, round)
      and needs_a_lot(needs_lot.tie, terms.breaker, contenders, :fewest, rounds)
  }

  is_contested(statuses, terms) and is_tie_among
}
