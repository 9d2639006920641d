// The valid ballots, in a form that keeps no trace of the order that they came in.
part proofs/ballots

import ./marks { Candidate }

// A count's arithmetic is exact in an Int for this many ballots, at any number of decimal places.
pub const max_ballots = 1_000_000_000

// Some ballots that all have the same ranking.
pub data Bundle { ranking: List<Candidate>, size: Size } where size >= 1

Bundle is Ordered

pub type Ballots { pub readonly bundles: List<Bundle>, pub readonly total: Int }
  claim @total == @bundles.sum(bundle => bundle.size)
  claim are_merged(@bundles)

// Each ranking has one bundle, and they're in order.
spec fn are_merged(bundles: [Bundle]) -> Bool {
  every at, bundle in bundles {
    every earlier in 0..at { bundles[earlier].ranking < bundle.ranking }
  }
}

pub spec fn ballots_with(ranking: [Candidate], bundles: [Bundle]) -> Int {
  bundles.sum(bundle => if bundle.ranking == ranking { bundle.size } else { 0 })
}

pub spec fn are_same_ballots(a: [Bundle], b: [Bundle]) -> Bool {
  every ranking: List<Candidate> { ballots_with(ranking, a) == ballots_with(ranking, b) }
}

pub fn Ballots.of(bundles: [Bundle]) -> Ballots {
  proved require bundles.sum(bundle => bundle.size) <= max_ballots

  claim result.total == bundles.sum(bundle => bundle.size)
  claim are_same_ballots(result.bundles, bundles)
  claim never panics
  claim terminates

  merge_neighbors(bundles.sorted())
}

// Joins neighboring bundles that have the same ranking, so that a count has fewer to move.
fn merge_neighbors(bundles: [Bundle]) -> Ballots {
  proved require bundles.sum(bundle => bundle.size) <= max_ballots
  proved require every at in 1..bundles.size { bundles[at - 1].ranking <= bundles[at].ranking }

  claim result.total == bundles.sum(bundle => bundle.size)
  claim are_same_ballots(result.bundles, bundles)
  claim never panics

  var merged = List<Bundle>(), total = 0
  for at, bundle in bundles {
    invariant merged.size <= at and are_merged(merged) and are_same_ballots(merged, bundles[..at])
    invariant if at > 0 {
      merged.last() is some(last) and last.ranking == bundles[at - 1].ranking
    }

    total += bundle.size
    if edit merged.last() is some(last) and last.ranking == bundle.ranking {
      last.size += bundle.size
    } else {
      merged.push(bundle)
    }
  }

  Ballots { bundles: merged, total }
}

// Only the number of ballots with each ranking is left, and not their order or how they were
// grouped.
pub proof fn same_ballots_are_equal(a: Ballots, b: Ballots) {
  require are_same_ballots(a.bundles, b.bundles)

  claim a == b

  merged_one_way(a.bundles, b.bundles)
}

test "ballots with the same ranking end up in one bundle" {
  ballots = Ballots.of([
    Bundle { ranking: [1, 0], size: 2 },
    Bundle { ranking: [1], size: 1 },
    Bundle { ranking: [1, 0], size: 3 },
  ])

  expect ballots.total == 6
  expect ballots.bundles == [Bundle { ranking: [1], size: 1 }, Bundle { ranking: [1, 0], size: 5 }]
}
