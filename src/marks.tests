// Reads a paper in an election from which candidate 9 has withdrawn.
fn reading(marks: [Mark]) -> Reading { read_marks(marks, Set.of([9])) }

test "a well-marked paper is read as it stands" {
  expect reading([:single(2), :single(0)]) == Reading { ranking: [2, 0], flaws: [] }
  expect reading([:single(2), :skipped, :skipped]) == Reading { ranking: [2], flaws: [] }
}

test "skipped ranks, repeats and withdrawn candidates are passed over" {
  expect reading([:skipped, :single(1), :skipped, :skipped, :single(0)])
    == Reading { ranking: [1, 0], flaws: [:skipped_rank] }
  expect reading([:single(1), :single(1), :single(0), :single(1)])
    == Reading { ranking: [1, 0], flaws: [:repeated_candidate] }
  expect reading([:single(9), :single(1)]) == Reading { ranking: [1], flaws: [] }
}

test "nothing after an overvote counts" {
  expect reading([:single(1), :overvote, :single(0), :overvote])
    == Reading { ranking: [1], flaws: [:overvote_later] }
}

test "a paper with no usable preference is rejected for one reason" {
  expect reading([]) == Reading { ranking: [], flaws: [:blank] }
  expect reading([:skipped]) == Reading { ranking: [], flaws: [:blank] }
  expect reading([:overvote, :single(0)]) == Reading { ranking: [], flaws: [:overvote_first] }
  expect reading([:single(9), :overvote]) == Reading { ranking: [], flaws: [:overvote_first] }
  expect reading([:skipped, :single(9)]) == Reading { ranking: [], flaws: [:only_withdrawn] }
}
