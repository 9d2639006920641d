import ./round { Tally }
import ./ties { NeedsLot, Tie }

// Makes a count of 100 votes with a quota of 30, and adds its first round.
fn count_of(
  seats: Size,
  votes: List<Int>,
  lot: List<Candidate>? = none,
  sitting: List<Candidate> = [],
  drop_zeros: Bool = false,
) -> Count {
  statuses = votes.map(_ => Status.continuing)
  breaker = TieBreaker { rule: :backward, lot }
  terms = Terms { seats, sitting: Set.of(sitting), drop_zeros, breaker }
  var count = Count.new(100, statuses, terms)
  count.add_round(Round { tally: Tally { votes, lost: 100 - votes.sum() }, quota: 30 })
  count
}

fn Count.outline(self) -> List<(Action, Candidate)> {
  @decisions.map(decision => (decision.action, decision.choice.candidate))
}

test "those who reach the quota are elected, the highest first" {
  count = count_of(3, [30, 29, 40, 1])
  expect count.outline() == [(:elect_with_quota, 2), (:elect_with_quota, 0)]
  expect count.winners_to_come() == 1
  expect count.with_status(:continuing) == [1, 3]
}

test "winners who are level need no lot while there's a seat for each" {
  expect count_of(2, [40, 40, 20]).statuses == [:elected, :elected, :continuing]
}

test "if rounding gives too many a quota, the seats go to the highest" {
  expect count_of(2, [34, 36, 35]).statuses == [:continuing, :elected, :elected]
  expect count_of(2, [35, 35, 36]) fails NeedsLot { .. }
  count = count_of(2, [35, 35, 36], lot: [1, 0, 2])
  expect count.statuses == [:continuing, :elected, :elected]
  expect count.decisions[1].choice.tie == Tie { tied: [0, 1], comparisons: [] }
}

test "the last candidates take the last seats without a quota" {
  count = count_of(each(3, 7), [10, 70, 20])
  expect count.outline()
    == [(:elect_with_quota, 1), (:elect_to_last_seats, 2), (:elect_to_last_seats, 0)]
  expect count.winners_to_come() == 0
}

test "the lowest continuing candidate is eliminated" {
  var count = count_of(2, [28, 45, 27])
  expect count.eliminate_lowest() == 2
  expect count.statuses == [:continuing, :elected, :eliminated]
}

test "a sitting member isn't eliminated, or in the tie, however few votes they have" {
  var count = count_of(3, [each(0, 20), 20, 25, 26], sitting: [0])
  expect count.eliminate_lowest() == 1
  expect count.decisions[0].choice.tie is none
}

test "the winners to come and the vacancies differ by waiting members, and by empty seats" {
  (count, to_come, vacancies) = each(
    (count_of(3, [40, 20, 10, 5]), 2, 2),
    (count_of(3, [40, 20, 10, 5], sitting: [3]), 2, 1),
    (count_of(6, [40, 20, 10, 5]), 0, 2),
  )

  expect count.winners_to_come() == to_come and count.vacancies() == vacancies
}

test "the last vacancy ends the count, even if others have a quota" {
  count = count_of(3, [1, 30, 34, 35], sitting: [1, 0])
  expect count.outline() == [(:elect_with_quota, 3), (:keep_seat, 0), (:keep_seat, 1)]
  expect count.statuses == [:elected, :elected, :continuing, :elected]
}

test "a sitting member who's elected fills no vacancy, and comes first among equals" {
  count = count_of(2, [40, 40, 20], sitting: [1])
  expect count.outline() == [(:elect_with_quota, 1), (:elect_with_quota, 0)]
  expect count.decisions.all(decision => decision.choice.tie is none)
}

test "equal newcomers are tied only if they outnumber the vacancies" {
  expect count_of(3, [40, 40, 1, 1], sitting: [2]).statuses[..2] == [:elected, :elected]
  expect count_of(3, [40, 40, 1, 1], sitting: [2, 3]) fails NeedsLot { .. }
  count = count_of(2, [33, 33, 33], lot: [1, 0, 2], sitting: [2])
  expect count.outline() == [(:elect_with_quota, 2), (:elect_with_quota, 1)]
  expect count.decisions[1].choice.tie == Tie { tied: [0, 1], comparisons: [] }
}

test "the last newcomers take the last vacancies, before the sitting members keep their seats" {
  expect count_of(each(4, 7), [25, 10, 28, 20], sitting: [2, 0]).outline()
    == [(:elect_to_last_seats, 3), (:elect_to_last_seats, 1), (:keep_seat, 0), (:keep_seat, 2)]
}

test "while a vacancy stays open, a sitting member with a quota is elected for it" {
  expect count_of(4, [10, 40, 50], sitting: [0, 1]).outline()
    == [(:elect_with_quota, 2), (:elect_with_quota, 1), (:keep_seat, 0)]
  expect count_of(3, [10, 90], sitting: [0, 1]).outline()
    == [(:elect_with_quota, 1), (:keep_seat, 0)]
}

test "those with no votes are eliminated together, with no tie, but only if that was asked for" {
  (votes, seats): (List<Int>, Size) = ([0, 29, 0, 1, 0], each(1, 2))
  var count = count_of(seats, votes, lot: each(none, [4, 3, 2, 1, 0]), drop_zeros: true)
  expect count.eliminate() == [0, 2, 4]
  expect count.with_status(:continuing) == [1, 3]
  expect count.decisions.all(decision => decision.choice.tie is none)

  var plain = count_of(seats, votes)
  expect plain.eliminate() fails NeedsLot { .. }
}

test "one candidate with no votes isn't a group" {
  var count = count_of(1, [29, 0, 1], drop_zeros: true)
  expect count.eliminate() == [1]
  expect count.outline() == [(:eliminate, 1)]
}

test "there's no group if one of them is needed to fill a seat" {
  var count = count_of(3, [0, each(29, 30), 0, 1, 0], lot: [0, 1, 3, 4, 2], drop_zeros: true)
  expect count.eliminate() == [2]
  expect count.decisions.last()?.choice.tie == Tie { tied: [0, 2, 4], comparisons: [] }
}

test "a sitting member with no votes isn't in a group, and doesn't make one" {
  var count = count_of(2, [0, 29, 0, 1, 0], sitting: [2], drop_zeros: true)
  expect count.eliminate() == [0, 4]

  count = count_of(2, [0, 29, 0, 1], sitting: [2], drop_zeros: true)
  expect count.eliminate() == [0]
  expect count.outline() == [(:eliminate, 0)]
}
