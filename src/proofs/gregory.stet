// Shows that the piles, which move together, are where the rules put each ballot.
part of gregory

// The piles are where these rounds have put them.
spec fn Piles.follow(self, bundles: [Bundle], rounds: [Round], precision: Precision) -> Bool {
  are_placed(@parcels, bundles, rounds, precision)
    and every candidate, kept in @kept { (kept != 0) == has_passed_surplus(candidate, rounds) }
}

spec fn are_placed(
  parcels: [Parcel],
  bundles: [Bundle],
  rounds: [Round],
  precision: Precision,
) -> Bool {
  parcels.size == bundles.size and every at, bundle in bundles {
    parcels[at].is_at(bundle, place_after(bundle.ranking, rounds, precision))
  }
}

proof fn move_is_followed(
  before: Piles,
  after: Piles,
  bundles: [Bundle],
  rounds: [Round],
  round: Round,
  precision: Precision,
) {
  require before.follow(bundles, rounds, precision)
  require after.are_moved_from(before, round.transfer, round.statuses, precision)

  claim after.follow(bundles, rounds + [round], precision)
}

proof fn round_is_counted(
  piles: Piles,
  bundles: [Bundle],
  rounds: [Round],
  round: Round,
  precision: Precision,
) {
  require are_all_counted(bundles, rounds, precision)
  require piles.follow(bundles, rounds + [round], precision)
  require piles.are_counted_in(round.tally), piles.keep_only_quotas(round.statuses, round.quota)
  require if rounds.last() is some(previous) {
    is_due(round.transfer, round.statuses, previous)
  } else {
    round.transfer is :first_preferences
  }

  require round.quota >= 1

  claim are_all_counted(bundles, rounds + [round], precision)

  spec all = rounds + [round]
  worths_agree(piles.parcels, bundles, all, precision, none)
}

proof fn worths_agree(
  parcels: [Parcel],
  bundles: [Bundle],
  rounds: [Round],
  precision: Precision,
  holder: Candidate?,
) {
  require are_placed(parcels, bundles, rounds, precision)

  claim worth_held(parcels, holder) == worth_with(holder, bundles, rounds, precision)

  if parcels.size > 0 {
    worths_agree(
      parcels[..parcels.size - 1],
      bundles[..bundles.size - 1],
      rounds,
      precision,
      holder,
    )
  }
}
