// Counts an election under the rules that the officials chose.
import ./ballots { max_ballots }
import ./count { Count, Status, Terms, how_many }
import ./decision_rules { newcomers }
import ./election { Election }
import ./gregory
import ./gregory_rules
import ./marks { Candidate }
import ./meek
import ./meek_rules
import ./precision { Places, Precision }
import ./round { Round }
import ./ties { NeedsLot, TieBreaker }
import ./vote_rules { is_fair_to_voters }

pub table Method | usual_precision: Precision {
  gregory        | Precision { places: 5, rounding: :down }
  meek           | Precision { places: 9, rounding: :up }
}

pub data Rules {
  method: Method,
  precision: Precision,
  breaker: TieBreaker,
  seed: Text? = none,               // What the lot was drawn from, if it wasn't drawn by hand.
  sitting: Set<Candidate> = Set(),  // In a recount, the members who keep their seats.
  drop_zeros: Bool = false,         // Whether candidates with no votes are eliminated together.
}

// Returns the fewest places that are enough for this many valid ballots, if the rules have too few.
// With too few, one step on each of a winner's ballots can add up to more than a whole vote.
// Gregory only rounds when a surplus moves.
pub fn Rules.places_needed(self, ballots: Int, rounds: [Round]) -> Places? {
  require ballots <= max_ballots

  claim (result is not none)
    == (10.power(@precision.places) < ballots
      and (@method == :meek or any round in rounds { round.transfer is :surplus(_) }))
  claim if result is some(places) { 10.power(places - 1) < ballots <= 10.power(places) }

  if @precision.one_vote() >= ballots { return none }
  if @method == :gregory and not rounds.any(round => round.transfer is :surplus(_)) { return none }
  var places: Places = @precision.places + 1
  while 10.pow(places) < ballots { places += 1 }
  places
}

// A count that needs a lot has stopped at that tie, and holds the rounds up to it.
pub data Outcome { count: Count, needs_lot: NeedsLot? }

pub fn tabulate(election: Election, rules: Rules) -> Outcome {
  claim terminates
  claim every round in result.count.rounds {
    round.tally.accounts_for(election.ballots.total * rules.precision.one_vote())
  }

  claim if result.needs_lot is none {
    how_many(result.count.statuses, :elected) == min(election.seats, standing(election))
  }

  // A recount unseats nobody, even if it stops for a lot.
  claim every member in rules.sitting {
    result.count.statuses.get(member) is some(status)
      and (status == :elected or (status == :continuing and result.needs_lot is not none))
  }

  claim newcomers(result.count.statuses, :elected, rules.sitting).size
    <= election.seats - rules.sitting.size

  claim if rules.breaker.lot is not none { result.needs_lot is none }
  claim if result.needs_lot is some(needs_lot) { result.count.is_stopped_by(needs_lot) }

  claim every round in result.count.rounds {
    match rules.method {
      :gregory =>
        gregory_rules.is_quota(round.quota, election.ballots.total, election.seats, rules.precision)
      :meek => meek_rules.is_quota(round.quota, round.tally.votes.sum(), election.seats)
    }
  }

  claim match rules.method {
    :gregory =>
      gregory_rules.are_all_counted(election.ballots.bundles, result.count.rounds, rules.precision)
    :meek => every round in result.count.rounds {
      meek_rules.is_counted(election.ballots.bundles, round, rules.precision)
    }
  }

  claim if rules.method == :meek {
    meek_rules.are_all_adjusted(
      election.ballots.bundles, result.count.rounds, election.seats, rules.precision,
    )
  }

  claim every round in result.count.rounds {
    is_fair_to_voters(election.ballots.bundles, round, rules.precision.one_vote())
  }

  // Count's own claims are about this election and these rules.
  claim result.count.terms == Terms {
    seats: election.seats,
    sitting: rules.sitting,
    drop_zeros: rules.drop_zeros,
    breaker: rules.breaker,
  }

  claim result.count.seats_to_fill == min(election.seats, standing(election))
  claim result.count.first_statuses == first_statuses(election)

  total = election.ballots.total * rules.precision.one_vote()
  terms = Terms {
    seats: election.seats,
    sitting: rules.sitting,
    drop_zeros: rules.drop_zeros,
    breaker: rules.breaker,
  }

  var count = Count.new(total, first_statuses(election), terms)
  var needs_lot: NeedsLot? = none
  match rules.method {
    :gregory => gregory.run(edit count, election.ballots, rules.precision)
    :meek => meek.run(edit count, election.ballots, rules.precision)
  } catch tie {
    needs_lot = tie
  }

  prove every round in count.rounds {
    is_fair_to_voters(election.ballots.bundles, round, rules.precision.one_vote())
  } by {
    match rules.method {
      :gregory => gregory_rules.counted_rounds_are_fair(
        election.ballots.bundles, count.rounds, rules.precision,
      )
      :meek => meek_rules.counted_round_is_fair(election.ballots.bundles, round, rules.precision)
    }
  }

  // A seat is still empty for as long as a sitting member is waiting for it.
  prove every member in count.terms.sitting {
    count.statuses[member] == :elected or count.winners_to_come() > 0
  } by {
    decision_rules.member_is_no_newcomer(count.statuses, member, count.terms.sitting)
  }

  Outcome { count, needs_lot }
}

spec fn standing(election: Election) -> Int {
  range_list(0, election.names.size).count(candidate => not election.withdrawn.has(candidate))
}

pub fn first_statuses(election: Election) -> List<Status> {
  claim how_many(result, :continuing) == standing(election)
  claim result.size == election.names.size
  claim every candidate, status in result {
    status == if election.withdrawn.has(candidate) { :withdrawn } else { :continuing }
  }

  List.filled_by(election.names.size, candidate => {
    if election.withdrawn.has(candidate) { Status.withdrawn } else { Status.continuing }
  })
}
