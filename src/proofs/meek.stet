// Shows that counting along the paths gives what the rules give for the whole rankings.
part of meek

spec fn path_of(ranking: [Candidate], statuses: [Status]) -> [Candidate] {
  last = ranking.last() else return []
  earlier = ranking[..ranking.size - 1]
  is_reached = first_continuing(earlier, statuses) is none
  path_of(earlier, statuses)
    + if is_reached and status_of(statuses, last) is :elected | :continuing { [last] } else { [] }
}

proof fn path_ends(ranking: [Candidate], end: Int, statuses: [Status]) {
  require 1 <= end <= ranking.size, status_of(statuses, ranking[end - 1]) == :continuing

  claim path_of(ranking, statuses) == path_of(ranking[..end], statuses)

  if end < ranking.size { path_ends(ranking[..ranking.size - 1], end, statuses) }
}

spec fn worth_on(
  holder: Candidate?,
  paths: [MapEntry<List<Candidate>, Int>],
  keep: [Int],
  precision: Precision,
) -> Int {
  paths.sum(path => path.value * part_for(holder, path.key, keep, precision))
}

spec fn worth_by_path(
  holder: Candidate?,
  bundles: [Bundle],
  statuses: [Status],
  keep: [Int],
  precision: Precision,
) -> Int {
  bundles.sum(
    bundle => bundle.size * part_for(holder, path_of(bundle.ranking, statuses), keep, precision)
  )
}

// The paths leave out everyone who keeps nothing, so `keep` needn't say that they do.
spec fn agree(fractions: [Int], keep: [Int], statuses: [Status], one_vote: Int) -> Bool {
  fractions.size == keep.size == statuses.size and every candidate, status in statuses {
    0 <= keep[candidate] <= one_vote
      and fractions[candidate]
        == (if status is :elected | :continuing { keep[candidate] } else { 0 })
      and if status == :continuing { keep[candidate] == one_vote }
  }
}

proof fn path_is_enough(
  holder: Candidate?,
  ranking: [Candidate],
  statuses: [Status],
  fractions: [Int],
  keep: [Int],
  precision: Precision,
) {
  require agree(fractions, keep, statuses, precision.one_vote())

  claim part_for(holder, path_of(ranking, statuses), keep, precision)
    == part_for(holder, ranking, fractions, precision)
  claim part_for(none, ranking, fractions, precision) >= 0
  claim if first_continuing(ranking, statuses) is not none {
    part_for(none, ranking, fractions, precision) == 0
  }

  if ranking.size > 0 {
    path_is_enough(holder, ranking[..ranking.size - 1], statuses, fractions, keep, precision)
    path_is_enough(none, ranking[..ranking.size - 1], statuses, fractions, keep, precision)
  }
}

proof fn paths_are_enough(
  holder: Candidate?,
  bundles: [Bundle],
  statuses: [Status],
  fractions: [Int],
  keep: [Int],
  precision: Precision,
) {
  require agree(fractions, keep, statuses, precision.one_vote())

  claim worth_by_path(holder, bundles, statuses, keep, precision)
    == worth_with(holder, bundles, fractions, precision)

  if bundles.last() is some(last) {
    path_is_enough(holder, last.ranking, statuses, fractions, keep, precision)
    paths_are_enough(holder, bundles[..bundles.size - 1], statuses, fractions, keep, precision)
  }
}

proof fn round_is_counted(round: Round, bundles: [Bundle], keep: [Int], precision: Precision) {
  require agree(fractions_in(round, precision), keep, round.statuses, precision.one_vote())
  require round.tally.votes.size == keep.size
  require round.tally.exhausted == worth_by_path(none, bundles, round.statuses, keep, precision)
  require every candidate, votes in round.tally.votes {
    votes == worth_by_path(candidate, bundles, round.statuses, keep, precision)
  }

  require every candidate, votes in round.tally.votes {
    if round.statuses[candidate] == :elected and votes > round.quota {
      precision.exact_share(keep[candidate], round.quota, votes) == keep[candidate]
    }
  }

  claim is_counted(bundles, round, precision)

  spec fractions = fractions_in(round, precision)
  paths_are_enough(none, bundles, round.statuses, fractions, keep, precision)
  prove every candidate, votes in round.tally.votes {
    votes == worth_with(candidate, bundles, fractions, precision)
  } by {
    paths_are_enough(candidate, bundles, round.statuses, fractions, keep, precision)
  }
}

proof fn votes_are_counted(
  votes: [Int],
  bundles: [Bundle],
  statuses: [Status],
  keep: [Int],
  precision: Precision,
) {
  require only_winners_pass_on(keep, statuses, precision.one_vote()), votes.size == keep.size
  require every candidate, held in votes {
    held == worth_by_path(candidate, bundles, statuses, keep, precision)
  }

  claim votes == votes_with(bundles, carried_over(keep, statuses), precision)

  spec fractions = carried_over(keep, statuses)
  prove every candidate, held in votes {
    held == worth_with(candidate, bundles, fractions, precision)
  } by {
    paths_are_enough(candidate, bundles, statuses, fractions, keep, precision)
  }
}

proof fn round_is_adjusted(
  keep: [Int],
  next: Round,
  bundles: [Bundle],
  rounds: [Round],
  seats: Size,
  precision: Precision,
) {
  require are_all_adjusted(bundles, rounds, seats, precision)
  require is_adjusted_from(keep, next, bundles, seats, precision)
  require rounds.last() is some(last)
    and carried_over(fractions_in(last, precision), next.statuses)
      == carried_over(keep, next.statuses)

  claim are_all_adjusted(bundles, rounds + [next], seats, precision)
}
