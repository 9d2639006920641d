// Meek's method. Each winner keeps a fraction of whatever reaches them, and passes the rest down
// the ballot. The fractions and the quota are adjusted in turn until the count settles.
part proofs/meek

import ./ballots { Ballots, Bundle }
import ./count { Count, Status, how_many }
import ./marks { Candidate }
import ./meek_rules {
  adjusted, are_all_adjusted, carried_over, fractions_in, is_adjusted_from, is_counted, is_quota,
  part_for, votes_with, worth_with,
}
import ./precision { Precision }
import ./round { Round, Settling, Tally, votes_of }
import ./ties { NeedsLot }
import ./vote_rules { first_continuing, status_of }

// Adds rounds to a new count until its seats are filled.
pub fn run(edit count: Count, ballots: Ballots, precision: Precision) {
  proved require count.total == ballots.total * precision.one_vote(), count.rounds.is_empty()
  proved require not count.statuses.has(:elected)

  claim terminates
  claim if succeeds { count.winners_to_come() == 0 }
  claim if count.terms.breaker.lot is not none { succeeds }
  claim if fails NeedsLot(needs_lot) { count.is_stopped_by(needs_lot) }
  claim every round in count.rounds { round.tally.lost == 0 }
  claim every round in count.rounds {
    is_quota(round.quota, round.tally.votes.sum(), count.terms.seats)
  }

  claim every round in count.rounds { is_counted(ballots.bundles, round, precision) }
  claim are_all_adjusted(ballots.bundles, count.rounds, count.terms.seats, precision)

  var keep = List.filled(count.statuses.size, precision.one_vote())
  first = settle(edit keep, count, ballots, precision, [])
  var to_come_when_settled = count.winners_to_come()

  // `settle`'s claims are about its own round. They hold of the relabeled one too, since there's no
  // winner yet whose fraction the label could lose.
  prove fractions_in(Round { ..first, transfer: :first_preferences }, precision)
    == fractions_in(first, precision)
  count.add_round(Round { ..first, transfer: :first_preferences })
  while count.winners_to_come() > 0 {
    invariant only_winners_pass_on(keep, count.statuses, precision.one_vote())
    invariant are_all_adjusted(ballots.bundles, count.rounds, count.terms.seats, precision)

    // The next round starts from the fractions that the last one recorded.
    invariant count.rounds.last() is some(round)
      and carried_over(fractions_in(round, precision), count.statuses)
        == carried_over(keep, count.statuses)
    invariant count.winners_to_come() <= to_come_when_settled
    invariant count.rounds.last() is some(round)
      and to_come_when_settled == count.seats_to_fill - how_many(round.statuses, :elected)

    // Each round eliminates someone, or settles the count for a new winner.
    decreases how_many(count.statuses, :continuing) + to_come_when_settled

    spec measure = how_many(count.statuses, :continuing) + to_come_when_settled

    // A new winner's surplus may still save the lowest candidate, so it has to move first.
    has_new_winner = count.winners_to_come() < to_come_when_settled
    losers: List<Candidate> = if has_new_winner { [] } else { count.eliminate() }
    to_come_when_settled = count.winners_to_come()

    // The proof of `decreases` takes two steps. Either branch above has lowered the measure.
    prove how_many(count.statuses, :continuing) + to_come_when_settled < measure
    spec before = keep
    next = settle(edit keep, count, ballots, precision, losers)
    proof round_is_adjusted(
      before, next, ballots.bundles, count.rounds, count.terms.seats, precision,
    )
    count.add_round(next)

    // And a new round can't raise it again, since adding one only elects.
    prove how_many(count.statuses, :continuing) + to_come_when_settled < measure
  }
}

spec fn only_winners_pass_on(keep: [Int], statuses: [Status], one_vote: Int) -> Bool {
  keep.size == statuses.size and every candidate, fraction in keep {
    0 <= fraction <= one_vote and (fraction == one_vote or statuses[candidate] == :elected)
  }
}

// Lowers the fractions that the winners keep, until another adjustment would change none of them.
// A fraction never rises, which is why this ends however the shares are rounded.
fn settle(
  edit keep: List<Int>,
  count: Count,
  ballots: Ballots,
  precision: Precision,
  eliminated: [Candidate],
) -> Round {
  require keep.all(fraction => fraction >= 0)
  proved require only_winners_pass_on(keep, count.statuses, precision.one_vote())

  claim only_winners_pass_on(keep, count.statuses, precision.one_vote())
  claim is_counted(ballots.bundles, result, precision)
  claim is_adjusted_from(old keep, result, ballots.bundles, count.terms.seats, precision)
  claim fractions_in(result, precision) == carried_over(keep, count.statuses)
  claim result.tally.accounts_for(ballots.total * precision.one_vote())
  claim result.tally.lost == 0
  claim result.statuses == count.statuses
  claim result.transfer is :settling(settling) and settling.eliminated == eliminated
  claim is_quota(result.quota, result.tally.votes.sum(), count.terms.seats)
  claim terminates

  paths = paths_of(ballots, count.statuses)
  winners = count.with_status(:elected)
  spec start = carried_over(keep, count.statuses)
  var adjustments = 0
  loop {
    invariant keep.all(fraction => fraction >= 0)
    invariant only_winners_pass_on(keep, count.statuses, precision.one_vote())
    invariant adjustments >= 0
      and carried_over(keep, count.statuses) == adjusted(
        start, adjustments, ballots.bundles, count.statuses, count.terms.seats, precision,
      )
    decreases keep.sum()

    tally = distribute(paths, keep, precision)
    proof votes_are_counted(tally.votes, ballots.bundles, count.statuses, keep, precision)
    quota = tally.votes.sum() / (count.terms.seats + 1) + 1
    if not lower_fractions(edit keep, winners, tally.votes, quota, precision) {
      fractions = winners.map(winner => (winner, keep[winner]))
      round = Round {
        tally,
        quota,
        transfer: :settling(Settling { eliminated, adjustments, fractions }),
        statuses: proof_only(count.statuses),
      }

      proof round_is_counted(round, ballots.bundles, keep, precision)
      return round
    }

    adjustments += 1
  }
}

// Scales each winner's fraction down to what would leave them a quota. Returns whether any changed.
fn lower_fractions(
  edit keep: List<Int>,
  winners: [Candidate],
  votes: [Int],
  quota: Int,
  precision: Precision,
) -> Bool {
  proved require every at in 0..winners.size { not winners[..at].has(winners[at]) }

  claim keep.size == (old keep).size and every candidate, before in old keep {
    keep[candidate]
      == if winners.has(candidate) and votes_of(votes, candidate) > quota {
        precision.exact_share(before, quota, votes_of(votes, candidate))
      } else {
        before
      }
  }

  claim if result { keep.sum() < (old keep).sum() } else { keep == old keep }
  claim if (old keep).all(fraction => fraction >= 0) { keep.all(fraction => fraction >= 0) }

  var has_changed = false
  for winner in winners {
    if votes[winner] <= quota { continue }
    lowered = precision.share(keep[winner], quota, votes[winner])
    if lowered < keep[winner] {
      keep[winner] = lowered
      has_changed = true
    }
  }

  has_changed
}

// A ballot's path is the winners that it passes through, and then the first continuing candidate,
// who keeps all that's left. Far fewer paths than rankings differ, which makes each adjustment
// cheap. Returns how many ballots take each path.
fn paths_of(ballots: Ballots, statuses: [Status]) -> Map<List<Candidate>, Int> {
  claim result.values().sum() == ballots.total
  claim every _, size in result { size >= 0 }
  claim are_paths_of(result, ballots.bundles, statuses)

  var paths = Map<List<Candidate>, Int>(), path = List<Candidate>()
  for at, bundle in ballots.bundles {
    invariant paths.values().sum() == ballots.bundles[..at].sum(each => each.size)
    invariant are_paths_of(paths, ballots.bundles[..at], statuses)

    trace_path(edit path, bundle.ranking, statuses)
    add_to_path(edit paths, path, bundle.size)
  }

  paths
}

// Whatever the fractions are, the paths give everyone what the ballots on them would.
spec fn are_paths_of(
  paths: Map<List<Candidate>, Int>,
  bundles: [Bundle],
  statuses: [Status],
) -> Bool {
  every holder: Candidate? {
    every keep: List<Int> {
      every precision: Precision {
        worth_on(holder, paths.entry_list(), keep, precision)
          == worth_by_path(holder, bundles, statuses, keep, precision)
      }
    }
  }
}

fn add_to_path(edit paths: Map<List<Candidate>, Int>, path: [Candidate], ballots: Size) {
  claim every holder: Candidate? {
    every keep: List<Int> {
      every precision: Precision {
        worth_on(holder, paths.entry_list(), keep, precision)
          == worth_on(holder, (old paths).entry_list(), keep, precision)
            + ballots * part_for(holder, path, keep, precision)
      }
    }
  }

  paths.get_or_insert(path, 0) += ballots
}

fn trace_path(edit path: List<Candidate>, ranking: [Candidate], statuses: [Status]) {
  claim path == path_of(ranking, statuses)

  path.clear()
  for at, candidate in ranking {
    invariant path == path_of(ranking[..at], statuses)
      and first_continuing(ranking[..at], statuses) is none

    if statuses[candidate] is :elected | :continuing { path.push(candidate) }
    if statuses[candidate] == :continuing {
      proof path_ends(ranking, at + 1, statuses)
      break
    }
  }
}

// What a candidate keeps is rounded, and exactly the rest moves on, so no fraction is ever lost.
fn distribute(paths: Map<List<Candidate>, Int>, keep: [Int], precision: Precision) -> Tally {
  proved require every _, ballots in paths { ballots >= 0 }

  claim result.accounts_for(paths.values().sum() * precision.one_vote())
  claim result.lost == 0
  claim result.is_never_negative()
  claim result.votes.size == keep.size
  claim result.exhausted == worth_on(none, paths.entry_list(), keep, precision)
  claim every candidate, votes in result.votes {
    votes == worth_on(candidate, paths.entry_list(), keep, precision)
  }

  var tally = Tally { votes: List.filled(keep.size, 0) }
  for path, ballots in paths { send_down(edit tally, path, ballots, keep, precision) }
  tally
}

// Adds the ballots that take one path to the tally.
fn send_down(
  edit tally: Tally,
  path: [Candidate],
  ballots: Int,
  keep: [Int],
  precision: Precision,
) {
  proved require ballots >= 0, tally.is_never_negative()

  claim tally.is_never_negative()
  claim tally.votes.sum() + tally.exhausted
    == (old tally).votes.sum() + (old tally).exhausted + ballots * precision.one_vote()
  claim tally.exhausted == (old tally).exhausted + ballots * part_for(none, path, keep, precision)
  claim tally.votes.size == (old tally).votes.size
    and every candidate, before in (old tally).votes {
      tally.votes[candidate] == before + ballots * part_for(candidate, path, keep, precision)
    }

  one_vote = precision.one_vote()
  var left = one_vote
  for at, candidate in path {
    invariant left == part_for(none, path[..at], keep, precision)
    invariant tally.votes.size == (old tally).votes.size
      and every each, before in (old tally).votes {
        tally.votes[each] == before + ballots * part_for(each, path[..at], keep, precision)
      }

    kept = precision.share(left, keep[candidate], one_vote)
    tally.votes[candidate] += ballots * kept
    left -= kept
  }

  tally.exhausted += ballots * left
}
