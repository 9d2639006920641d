// The weighted inclusive Gregory method, as in Scottish council elections. The quota is fixed, and
// a surplus is passed on by moving all of the winner's ballots, each at a share of its own value.
part proofs/gregory

import ./ballots { Ballots, Bundle }
import ./count { Count, Status, how_many }
import ./decision_rules { only_elects }
import ./gregory_rules {
  Place, are_all_counted, has_passed_surplus, is_due, is_quota, moved, place_after, worth_with,
}
import ./marks { Candidate }
import ./precision { Precision }
import ./round { Revaluation, Round, Surplus, Tally, Transfer }
import ./ties { NeedsLot }
import ./vote_rules { first_continuing }

// Adds rounds to a new count until its seats are filled.
pub fn run(edit count: Count, ballots: Ballots, precision: Precision) {
  proved require count.total == ballots.total * precision.one_vote(), count.rounds.is_empty()

  claim terminates
  claim if succeeds { count.winners_to_come() == 0 }
  claim if count.terms.breaker.lot is not none { succeeds }
  claim if fails NeedsLot(needs_lot) { count.is_stopped_by(needs_lot) }
  claim every round in count.rounds {
    is_quota(round.quota, ballots.total, count.terms.seats, precision)
  }

  claim are_all_counted(ballots.bundles, count.rounds, precision)

  quota = quota_for(ballots.total, count.terms.seats, precision)
  var piles = Piles.new(ballots, count.statuses, precision.one_vote())
  first = piles.round(quota, :first_preferences, count.statuses)
  proof round_is_counted(piles, ballots.bundles, count.rounds, first, precision)
  count.add_round(first)
  while count.winners_to_come() > 0 {
    // No move changes the total, which is why every round adds up.
    invariant piles.total() == count.total

    // The latest round shows the piles as they are, so the next move is decided on their figures.
    invariant count.rounds.last() is some(round)
      and round.quota == quota
      and piles.are_counted_in(round.tally)

    // Since the last move, candidates have only been elected.
    invariant count.rounds.last() is some(round) and only_elects(round.statuses, count.statuses)

    // This is why a surplus moves only once.
    invariant piles.keep_only_quotas(count.statuses, quota)

    // The piles are where the rules put their ballots.
    invariant piles.follow(ballots.bundles, count.rounds, precision)

    // So every round that was added up from them is right.
    invariant are_all_counted(ballots.bundles, count.rounds, precision)
    decreases piles.moves_left(count.statuses)

    spec before = piles
    transfer = piles.make_next_move(edit count, quota, precision)
    next = piles.round(quota, transfer, count.statuses)
    proof move_is_followed(before, piles, ballots.bundles, count.rounds, next, precision)

    // The new round is right for the same reason as the first.
    proof round_is_counted(piles, ballots.bundles, count.rounds, next, precision)
    count.add_round(next)
  }
}

fn quota_for(valid_ballots: Size, seats: Size, precision: Precision) -> Int {
  claim result >= 1 and is_quota(result, valid_ballots, seats, precision)

  (valid_ballots / (seats + 1) + 1) * precision.one_vote()
}

// Ballots that have the same ranking always move together. They have no holder once they're
// exhausted.
type Parcel { ranking: List<Candidate>, size: Size, value: Int, holder: Candidate? }

fn Parcel.worth(self) -> Int { @size * @value }

spec fn worth_of(parcels: [Parcel]) -> Int { parcels.sum(parcel => parcel.size * parcel.value) }

spec fn worth_held(parcels: [Parcel], holder: Candidate?) -> Int {
  parcels.sum(parcel => if parcel.holder == holder { parcel.size * parcel.value } else { 0 })
}

spec fn ballots_held(parcels: [Parcel], holder: Candidate) -> Int {
  parcels.sum(parcel => if parcel.holder == holder { parcel.size } else { 0 })
}

type Piles {
  parcels: List<Parcel>,
  kept: List<Int>,  // What each winner kept when their ballots moved on.
  lost: Int = 0,
}

spec fn Piles.total(self) -> Int { worth_of(@parcels) + @kept.sum() + @lost }

spec fn Piles.are_counted_in(self, tally: Tally) -> Bool {
  tally.votes.size == @kept.size
    and tally.exhausted == worth_held(@parcels, none)
    and every candidate, kept in @kept {
      tally.votes[candidate] == kept + worth_held(@parcels, candidate)
    }
}

// Only a winner keeps anything. It's a quota, and then they hold no ballots.
spec fn Piles.keep_only_quotas(self, statuses: [Status], quota: Int) -> Bool {
  @kept.size == statuses.size and every candidate, kept in @kept {
    kept == 0
      or (kept == quota
        and statuses[candidate] == :elected
        and every parcel in @parcels { parcel.holder != candidate })
  }
}

spec fn Parcel.place(self) -> Place { Place { holder: @holder, value: @value } }

spec fn Parcel.is_at(self, bundle: Bundle, place: Place) -> Bool {
  @ranking == bundle.ranking and @size == bundle.size and @place() == place
}

spec fn Piles.are_moved_from(
  self,
  before: Piles,
  transfer: Transfer,
  statuses: [Status],
  precision: Precision,
) -> Bool {
  @parcels.size == before.parcels.size
    and @kept.size == before.kept.size
    and (every at, parcel in before.parcels {
      @parcels[at].ranking == parcel.ranking
        and @parcels[at].size == parcel.size
        and @parcels[at].place()
          == moved(parcel.place(), parcel.ranking, transfer, statuses, precision)
    })
    and every candidate, kept in @kept {
      (kept != 0)
        == (before.kept[candidate] != 0
          or (transfer is :surplus(surplus) and surplus.winner == candidate))
    }
}

fn next_preference(ranking: [Candidate], statuses: [Status]) -> Candidate? {
  claim result == first_continuing(ranking, statuses)

  ranking.first_where(candidate => statuses[candidate] == :continuing)
}

fn Piles.new(ballots: Ballots, statuses: [Status], one_vote: Int) -> Piles {
  claim result.total() == ballots.total * one_vote
  claim result.kept.size == statuses.size and result.kept.all(kept => kept == 0)
  claim result.parcels.size == ballots.bundles.size and every at, bundle in ballots.bundles {
    result.parcels[at].is_at(bundle, Place {
      holder: first_continuing(bundle.ranking, statuses),
      value: one_vote,
    })
  }

  parcels = ballots.bundles.map(bundle => Parcel {
    ranking: bundle.ranking,
    size: bundle.size,
    value: one_vote,
    holder: next_preference(bundle.ranking, statuses),
  })

  Piles { parcels, kept: List.filled(statuses.size, 0) }
}

// Each move eliminates someone, or passes on a surplus that hadn't moved before.
spec fn Piles.moves_left(self, statuses: [Status]) -> Int {
  how_many(statuses, :continuing) + @kept.count(kept => kept == 0)
}

// Passes on the largest surplus, or if there's none, the ballots of whoever is eliminated.
fn Piles.make_next_move(
  edit self,
  edit count: Count,
  quota: Int,
  precision: Precision,
) -> Transfer {
  proved require count.rounds.last() is some(round) and only_elects(round.statuses, count.statuses)
  proved require count.can_eliminate(), quota >= 1, @keep_only_quotas(count.statuses, quota)
  proved require count.rounds.last() is some(round)
    and round.quota == quota
    and @are_counted_in(round.tally)

  claim if count.terms.breaker.lot is not none { succeeds }
  claim if fails NeedsLot(needs_lot) { count.is_stopped_by(needs_lot) }
  claim if succeeds { count.calls_for(result) }
  claim @total() == old @total()
  claim @keep_only_quotas(count.statuses, quota)
  claim if succeeds {
    is_due(result, count.statuses, count.rounds[count.rounds.size - 1])
  }

  claim if succeeds { @are_moved_from(old self, result, count.statuses, precision) }
  claim if succeeds {
    @moves_left(count.statuses) < (old self).moves_left(old count.statuses)
  }

  over_quota = count.winners_over_quota()
  if over_quota.is_empty() {
    losers = count.eliminate()
    @move_on(losers, count.statuses)
    return :elimination(losers)
  }

  winner = count.choose_largest_surplus(over_quota)

  // A winner who has kept a quota holds nothing more, so no surplus moves twice.
  prove @kept[winner] == 0
  surplus = @keep_quota(winner, quota, precision)
  @move_on([winner], count.statuses)
  :surplus(surplus)
}

fn Piles.round(self, quota: Int, take transfer: Transfer, statuses: [Status]) -> Round {
  Round { tally: @tally(), quota, transfer, statuses: proof_only(statuses) }
}

fn Piles.tally(self) -> Tally {
  claim result.accounts_for(@total())
  claim result.lost == @lost
  claim @are_counted_in(result)

  var tally = Tally { votes: @kept, lost: @lost }
  for parcel in @parcels {
    if parcel.holder is some(holder) {
      tally.votes[holder] += parcel.worth()
    } else {
      tally.exhausted += parcel.worth()
    }
  }

  tally
}

// Moves these candidates' ballots to their next preferences, at the value that they have.
fn Piles.move_on(edit self, from: [Candidate], statuses: [Status]) {
  claim @total() == old @total()
  claim @lost == old @lost
  claim @parcels.size == (old @parcels).size and every at, before in old @parcels {
    @parcels[at]
      == if before.holder is some(holder) and from.has(holder) {
        Parcel { ..before, holder: first_continuing(before.ranking, statuses) }
      } else {
        before
      }
  }

  for edit parcel in @parcels {
    if parcel.holder is some(holder) and from.has(holder) {
      parcel.holder = next_preference(parcel.ranking, statuses)
    }
  }
}

// Sets a quota aside for the winner, and reduces their ballots' values to share out the surplus.
fn Piles.keep_quota(edit self, winner: Candidate, quota: Int, precision: Precision) -> Surplus {
  require quota >= 1

  claim @total() == old @total()
  claim winner < @kept.size
    and @kept == (old @kept).with_item_at(winner, (old @kept)[winner] + quota)
  claim result.winner == winner and result.held == worth_held(old @parcels, winner)
  claim 0 < result.amount == result.held - quota
  claim are_revalued(old @parcels, @parcels, winner, result.amount, result.held, precision)

  // Rounding costs or adds less than a unit for each ballot that moves.
  claim (@lost - old @lost).abs() < ballots_held(old @parcels, winner)
  claim if precision.rounding == :down { @lost >= old @lost }

  held = @parcels.sum(parcel => if parcel.holder == winner { parcel.worth() } else { 0 })
  amount = held - quota
  revaluations = @ballots_by_value(winner).map(((before, ballots)) => {
    Revaluation { ballots, before, after: precision.share(before, amount, held) }
  })

  passed = revalue(edit @parcels, winner, amount, held, precision)
  @kept[winner] += quota
  @lost += amount - passed
  Surplus { winner, amount, held, revaluations }
}

spec fn are_revalued(
  before: [Parcel],
  after: [Parcel],
  winner: Candidate,
  amount: Int,
  held: Int,
  precision: Precision,
) -> Bool {
  after.size == before.size and every at, parcel in before {
    after[at].ranking == parcel.ranking
      and after[at].size == parcel.size
      and after[at].holder == parcel.holder
      and after[at].value
        == if parcel.holder == winner {
          precision.exact_share(parcel.value, amount, held)
        } else {
          parcel.value
        }
  }
}

// Reduces each of the winner's ballots to `amount / held` of its value, and returns their new
// worth.
fn revalue(
  edit parcels: List<Parcel>,
  winner: Candidate,
  amount: Int,
  held: Int,
  precision: Precision,
) -> Int {
  require 0 < amount < held
  proved require held == worth_held(parcels, winner)

  claim are_revalued(old parcels, parcels, winner, amount, held, precision)
  claim worth_of(parcels) == worth_of(old parcels) - held + result
  claim (amount - result).abs() < ballots_held(old parcels, winner)
  claim if precision.rounding == :down { result <= amount }

  var passed = 0
  for at in 0..parcels.size {
    invariant parcels.size == (old parcels).size and parcels[at..] == (old parcels)[at..]
    invariant are_revalued((old parcels)[..at], parcels[..at], winner, amount, held, precision)
    invariant worth_of(parcels)
      == worth_of(old parcels) - worth_held((old parcels)[..at], winner) + passed
    invariant (worth_held((old parcels)[..at], winner) * amount - passed * held).abs()
      <= ballots_held((old parcels)[..at], winner) * (held - 1)
    invariant if precision.rounding == :down {
      passed * held <= worth_held((old parcels)[..at], winner) * amount
    }

    if parcels[at].holder != winner { continue }
    parcels[at].value = precision.share(parcels[at].value, amount, held)
    passed += parcels[at].worth()
  }

  passed
}

// Returns how many ballots a candidate holds at each value, the highest value first.
fn Piles.ballots_by_value(self, holder: Candidate) -> List<(Int, Int)> {
  var sizes = Map<Int, Int>()
  for parcel in @parcels {
    if parcel.holder == holder { sizes.get_or_insert(parcel.value, 0) += parcel.size }
  }

  sizes.map((value, size) => (value, size)).sorted().reversed()
}
