// Runs counts that are small enough to check by hand.
import ../ballots { Ballots, Bundle }
import ../count { Count, Status, Terms }
import ../gregory
import ../marks { Candidate }
import ../meek
import ../precision { Precision, Rounding }
import ../tabulate { Method }
import ../ties { TieBreaker }

// It counts to two decimal places, and its lot favors the lowest numbers.
pub data Counter { method: Method, candidates: Size }

// Takes each ranking with its number of papers.
pub fn Counter.count(
  self,
  seats: Size,
  papers: List<(Size, List<Candidate>)>,
  rounding: Rounding? = none,
) -> Count {
  ballots = Ballots.of(papers.map(((size, ranking)) => Bundle { ranking, size }))
  precision = Precision { places: 2, rounding: rounding else @method.usual_precision.rounding }
  lot: List<Candidate> = List.filled_by(@candidates, candidate => candidate)
  breaker = TieBreaker { rule: :backward, lot }
  terms = Terms { seats, sitting: Set(), drop_zeros: false, breaker }
  var count = Count.new(ballots.total * 100, List.filled(@candidates, Status.continuing), terms)
  match @method {
    :gregory => gregory.run(edit count, ballots, precision)
    :meek => meek.run(edit count, ballots, precision)
  }

  count
}
