test "a lot is read in its order, without anyone who withdrew" {
  expect parse("3,1, 2", 3, Set()) == [2, 0, 1]
  expect parse(each("3,1,2", "3,2"), 3, Set.of([0])) == [2, 1]
}

test "a lot has to list everyone once" {
  expect parse("3,1", 3, Set()) fails BadList { message: "candidate 2 is missing" }
  expect parse("3,1,2,1", 3, Set()) fails BadList { message: "candidate 1 is listed twice" }
  expect parse(each("", "1,2,3,", "0,1,2,3", "1,2,3,4", "1 2 3"), 3, Set()) fails BadList { .. }
}

// The expected order was worked out with sha256sum.
test "a seed gives the documented order, which a withdrawal doesn't disturb" {
  expect from_seed("dice 4162", 5, Set()) == [4, 3, 1, 0, 2]
  expect from_seed("dice 4162", 5, Set.of([1])) == [4, 3, 0, 2]
}
