fn shares_of_one_vote(part: Int, whole: Int) -> List<Text> {
  Rounding.all.map(rounding => {
    precision = Precision { places: 2, rounding }
    precision.format(precision.share(precision.one_vote(), part, whole))
  })
}

test "a share is rounded down, up or to the nearest" {
  expect shares_of_one_vote(1, 3) == ["0.33", "0.34", "0.33"]
  expect shares_of_one_vote(2, 3) == ["0.66", "0.67", "0.67"]
  expect shares_of_one_vote(1, 8) == ["0.12", "0.13", "0.13"]
  expect shares_of_one_vote(1, 4) == ["0.25", "0.25", "0.25"]
}

test "a share is exact even if its product doesn't fit in an Int" {
  precision = Precision { places: 9, rounding: :down }
  all_votes = 1_000_000_000 * precision.one_vote()
  expect precision.share(precision.one_vote(), all_votes - 1, all_votes) == 999_999_999
}

test "an amount is written with every place, and with its sign" {
  expect Precision { places: 1, rounding: :down }.format(-12) == "-1.2"
  expect Precision { places: 3, rounding: :down }.format(0) == "0.000"
  expect Precision { places: 3, rounding: :down }.format(12_050) == "12.050"
  expect Precision { places: 3, rounding: :down }.format(-7) == "-0.007"
}
