// Shows that Meek's rules are fair to each ballot, and so to all of them.
part of meek_rules

proof fn worth_is_fair(holder: Candidate?, bundles: [Bundle], round: Round, precision: Precision) {
  spec fractions = fractions_in(round, precision)

  require fractions.all(fraction => 0 <= fraction <= precision.one_vote())

  claim is_fair_worth(
    worth_with(holder, bundles, fractions, precision),
    holder,
    bundles,
    round.statuses,
    precision.one_vote(),
  )

  if bundles.last() is some(last) {
    spec earlier = bundles[..bundles.size - 1]
    worth_is_fair(holder, earlier, round, precision)
    part_is_fair(holder, last.ranking, round, precision)
  }
}

proof fn part_is_fair(
  holder: Candidate?,
  ranking: [Candidate],
  round: Round,
  precision: Precision,
) {
  spec fractions = fractions_in(round, precision)
  spec part = part_for(holder, ranking, fractions, precision)
  spec left = part_for(none, ranking, fractions, precision)

  require fractions.all(fraction => 0 <= fraction <= precision.one_vote())

  claim is_fair_part(part, holder, ranking, round.statuses, precision.one_vote())
  claim if holder is not none { part + left <= precision.one_vote() }
  claim if favorite(ranking, round.statuses) is none { left == precision.one_vote() }

  if ranking.size > 0 {
    part_is_fair(holder, ranking[..ranking.size - 1], round, precision)
    part_is_fair(none, ranking[..ranking.size - 1], round, precision)
  }
}
