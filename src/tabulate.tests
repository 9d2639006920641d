import ./blt
import ./marks { Candidate }

// Ada has withdrawn, and Bo and Cy are level.
fn level_race(seats: Int, method: Method, lot: List<Candidate>?) -> Outcome {
  election = blt.parse("3 {seats}\n-1\n2 1 2 0\n2 3 0\n0\n\"Ada\"\n\"Bo\"\n\"Cy\"\n\"Club\"")
  breaker = TieBreaker { rule: :backward, lot }
  tabulate(election, Rules { method, precision: method.usual_precision, breaker })
}

test "a count stops at a tie that only a lot can break, and keeps its rounds" {
  outcome = level_race(1, each(Method.all), none)
  expect outcome.needs_lot?.tie.tied == [1, 2]
  expect outcome.count.rounds.size == 1
  expect outcome.count.statuses == [:withdrawn, :continuing, :continuing]
}

test "with a lot, the count finishes" {
  outcome = level_race(1, each(Method.all), [2, 1])
  expect outcome.needs_lot is none
  expect outcome.count.statuses == [:withdrawn, :eliminated, :elected]
}

test "a withdrawn candidate isn't elected even to a spare seat" {
  expect level_race(3, each(Method.all), none).count.statuses == [:withdrawn, :elected, :elected]
}
