// Shows that Gregory rules are fair to each ballot, and so to all of them.
part of gregory_rules

spec fn are_in_turn(rounds: [Round]) -> Bool {
  rounds.size > 0 and rounds[0].transfer is :first_preferences and every at in 1..rounds.size {
    is_due(rounds[at].transfer, rounds[at].statuses, rounds[at - 1])
  }
}

proof fn last_round_is_fair(bundles: [Bundle], rounds: [Round], precision: Precision) {
  require are_in_turn(rounds), is_counted(bundles, rounds, precision)

  claim is_fair_to_voters(bundles, rounds[rounds.size - 1], precision.one_vote())

  spec round = rounds[rounds.size - 1]
  worth_is_fair(none, bundles, rounds, precision)
  prove every candidate, votes in round.tally.votes {
    is_fair_worth(votes, candidate, bundles, round.statuses, precision.one_vote())
  } by {
    worth_is_fair(candidate, bundles, rounds, precision)
    only_winners_pass_surpluses(candidate, rounds)
  }
}

proof fn only_winners_pass_surpluses(candidate: Int, rounds: [Round]) {
  require are_in_turn(rounds)

  claim if has_passed_surplus(candidate, rounds) {
    status_of(rounds[rounds.size - 1].statuses, candidate) == :elected
  }

  if rounds.size > 1 {
    only_winners_pass_surpluses(candidate, rounds[..rounds.size - 1])
  }
}

proof fn worth_is_fair(
  holder: Candidate?,
  bundles: [Bundle],
  rounds: [Round],
  precision: Precision,
) {
  require are_in_turn(rounds)

  spec statuses = rounds[rounds.size - 1].statuses

  claim is_fair_worth(
    worth_with(holder, bundles, rounds, precision),
    holder,
    bundles,
    statuses,
    precision.one_vote(),
  )

  if bundles.last() is some(last) {
    spec earlier = bundles[..bundles.size - 1]
    worth_is_fair(holder, earlier, rounds, precision)
    place_is_fair(last.ranking, rounds, precision)
  }
}

// A ballot is with its first continuing candidate, unless a winner has it. It keeps its whole value
// until it has passed through a winner.
spec fn is_fair_place(
  place: Place,
  ranking: [Candidate],
  statuses: [Status],
  one_vote: Int,
) -> Bool {
  0 <= place.value <= one_vote
    and (place.holder == first_continuing(ranking, statuses)
      or (place.holder is some(holder) and status_of(statuses, holder) == :elected))
    and match favorite(ranking, statuses) {
      some(first) => status_of(statuses, first) == :elected
        or (place.holder == first and place.value == one_vote)
      none => true
    }
}

proof fn place_is_fair(ranking: [Candidate], rounds: [Round], precision: Precision) {
  require are_in_turn(rounds)

  claim is_fair_place(
    place_after(ranking, rounds, precision),
    ranking,
    rounds[rounds.size - 1].statuses,
    precision.one_vote(),
  )

  if rounds.size > 1 {
    spec earlier = rounds[..rounds.size - 1]
    place_is_fair(ranking, earlier, precision)
    move_is_fair(
      place_after(ranking, earlier, precision),
      ranking,
      rounds[rounds.size - 2],
      rounds[rounds.size - 1],
      precision,
    )
  }
}

proof fn move_is_fair(
  place: Place,
  ranking: [Candidate],
  previous: Round,
  round: Round,
  precision: Precision,
) {
  require is_due(round.transfer, round.statuses, previous)
  require is_fair_place(place, ranking, previous.statuses, precision.one_vote())

  claim is_fair_place(
    moved(place, ranking, round.transfer, round.statuses, precision),
    ranking,
    round.statuses,
    precision.one_vote(),
  )
}
