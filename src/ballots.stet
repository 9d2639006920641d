// The valid ballots, in a form that keeps no trace of the order that they came in.
import ./marks { Candidate }

// A count's arithmetic is exact in an Int for this many ballots, at any number of decimal places.
pub const max_ballots = 1_000_000_000

// Some ballots that all have the same ranking.
pub data Bundle { ranking: List<Candidate>, size: Size }

Bundle is Ordered

pub type Ballots { pub readonly bundles: List<Bundle>, pub readonly total: Int }
  claim @total == @bundles.sum(bundle => bundle.size)

pub fn Ballots.of(bundles: [Bundle]) -> Ballots {
  require bundles.sum(bundle => bundle.size) <= max_ballots

  claim result.total == bundles.sum(bundle => bundle.size)
  claim never panics
  claim terminates

  merge_neighbors(bundles.sorted())
}

// Joins neighboring bundles that have the same ranking, so that a count has fewer to move.
fn merge_neighbors(bundles: [Bundle]) -> Ballots {
  require bundles.sum(bundle => bundle.size) <= max_ballots

  claim result.total == bundles.sum(bundle => bundle.size)
  claim never panics

  var merged = List<Bundle>(), total = 0
  for bundle in bundles {
    total += bundle.size
    if edit merged.last() is some(last) and last.ranking == bundle.ranking {
      last.size += bundle.size
    } else {
      merged.push(bundle)
    }
  }

  Ballots { bundles: merged, total }
}

pub proof fn order_is_forgotten(a: [Bundle], b: [Bundle]) {
  require is_permutation(a, b), a.sum(bundle => bundle.size) <= max_ballots

  claim Ballots.of(a) == Ballots.of(b)

  spec sorted_a = a.sorted()
  spec sorted_b = b.sorted()
  prove is_permutation(sorted_a, sorted_b)
  prove every i in 1..sorted_b.size {
    sorted_b[i - 1] < sorted_b[i] or identical(sorted_b[i - 1], sorted_b[i])
  } by {
    only_equal_bundles_tie(sorted_b[i - 1], sorted_b[i])
  }

  permutation_sorted(sorted_a, sorted_b, (x, y) => x < y)
}

proof fn only_equal_bundles_tie(a: Bundle, b: Bundle) { claim a < b or b < a or identical(a, b) }

test "ballots with the same ranking end up in one bundle" {
  ballots = Ballots.of([
    Bundle { ranking: [1, 0], size: 2 },
    Bundle { ranking: [1], size: 1 },
    Bundle { ranking: [1, 0], size: 3 },
  ])

  expect ballots.total == 6
  expect ballots.bundles == [Bundle { ranking: [1], size: 1 }, Bundle { ranking: [1, 0], size: 5 }]
}
