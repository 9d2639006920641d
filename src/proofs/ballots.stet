// Shows that there's only one way to merge some ballots.
part of ballots

proof fn merged_one_way(a: [Bundle], b: [Bundle]) {
  require are_merged(a), are_merged(b), are_same_ballots(a, b)

  claim a == b

  if a.last() is some(last) { is_listed(last.ranking, b) }

  if b.last() is some(last) { is_listed(last.ranking, a) }

  if a.size > 0 and b.size > 0 { merged_one_way(a[..a.size - 1], b[..b.size - 1]) }
}

proof fn is_listed(ranking: [Candidate], bundles: [Bundle]) {
  claim ballots_with(ranking, bundles) >= 0
  claim (ballots_with(ranking, bundles) > 0) == bundles.any(bundle => bundle.ranking == ranking)
}
