// The weighted inclusive Gregory method, as in Scottish council elections. The quota is fixed, and
// a surplus is passed on by moving all of the winner's ballots, each at a share of its own value.
import ./ballots { Ballots }
import ./count { Count, Status }
import ./marks { Candidate }
import ./precision { Precision }
import ./round { Revaluation, Round, Surplus, Tally, Transfer }
import ./ties { NeedsLot }

// Adds rounds to a new count until its seats are filled.
pub fn run(edit count: Count, ballots: Ballots, precision: Precision) {
  proved require count.total == ballots.total * precision.one_vote(), count.rounds.is_empty()

  claim if succeeds { count.vacancies() == 0 }
  claim if count.breaker.lot is not none { succeeds }
  claim if fails NeedsLot(needs_lot) { count.is_stopped_by(needs_lot) }
  claim every round in count.rounds { is_quota(round.quota, ballots.total, count.seats, precision) }

  quota = (ballots.total / (count.seats + 1) + 1) * precision.one_vote()
  var piles = Piles.new(ballots, count.statuses, precision.one_vote())
  count.add_round(Round { tally: piles.tally(), quota, transfer: :first_preferences })
  while count.vacancies() > 0 {
    // No move changes the total, which is why every round adds up.
    invariant piles.total() == count.total

    over_quota = count.winners_over_quota()
    transfer: Transfer = if over_quota.is_empty() {
      loser = count.eliminate_lowest()
      piles.move_on(loser, count.statuses)
      :elimination(loser)
    } else {
      winner = count.choose_largest_surplus(over_quota)
      surplus = piles.keep_quota(winner, quota, precision)
      piles.move_on(winner, count.statuses)
      :surplus(surplus)
    }

    count.add_round(Round { tally: piles.tally(), quota, transfer })
  }
}

// The quota is the fewest whole votes that can't be held by more candidates than there are seats.
pub spec fn is_quota(quota: Int, valid_ballots: Int, seats: Size, precision: Precision) -> Bool {
  one_vote = precision.one_vote()
  votes = quota / one_vote
  quota == votes * one_vote and (votes - 1) * (seats + 1) <= valid_ballots < votes * (seats + 1)
}

// Ballots that have the same ranking always move together. They have no holder once they're
// exhausted.
type Parcel { ranking: List<Candidate>, size: Size, value: Int, holder: Candidate? }

fn Parcel.worth(self) -> Int { @size * @value }

spec fn worth_of(parcels: [Parcel]) -> Int { parcels.sum(parcel => parcel.size * parcel.value) }

spec fn worth_held(parcels: [Parcel], holder: Candidate) -> Int {
  parcels.sum(parcel => if parcel.holder == holder { parcel.size * parcel.value } else { 0 })
}

spec fn ballots_held(parcels: [Parcel], holder: Candidate) -> Int {
  parcels.sum(parcel => if parcel.holder == holder { parcel.size } else { 0 })
}

type Piles {
  parcels: List<Parcel>,
  kept: List<Int>,  // What each winner kept when their ballots moved on.
  lost: Int = 0,
}

spec fn Piles.total(self) -> Int { worth_of(@parcels) + @kept.sum() + @lost }

fn next_preference(ranking: [Candidate], statuses: [Status]) -> Candidate? {
  ranking.first_where(candidate => statuses[candidate] == :continuing)
}

fn Piles.new(ballots: Ballots, statuses: [Status], one_vote: Int) -> Piles {
  claim result.total() == ballots.total * one_vote

  parcels = ballots.bundles.map(bundle => Parcel {
    ranking: bundle.ranking,
    size: bundle.size,
    value: one_vote,
    holder: next_preference(bundle.ranking, statuses),
  })

  Piles { parcels, kept: List.filled(statuses.size, 0) }
}

fn Piles.tally(self) -> Tally {
  claim result.accounts_for(@total())
  claim result.lost == @lost

  var tally = Tally { votes: @kept, lost: @lost }
  for parcel in @parcels {
    if parcel.holder is some(holder) {
      tally.votes[holder] += parcel.worth()
    } else {
      tally.exhausted += parcel.worth()
    }
  }

  tally
}

// Moves a candidate's ballots to their next preferences, at the value that they have.
fn Piles.move_on(edit self, from: Candidate, statuses: [Status]) {
  claim @total() == old @total()
  claim @lost == old @lost

  for edit parcel in @parcels {
    if parcel.holder == from { parcel.holder = next_preference(parcel.ranking, statuses) }
  }
}

// Sets a quota aside for the winner, and reduces their ballots' values to share out the surplus.
fn Piles.keep_quota(edit self, winner: Candidate, quota: Int, precision: Precision) -> Surplus {
  require quota >= 1

  claim @total() == old @total()

  // Rounding costs or adds less than a unit for each ballot that moves.
  claim (@lost - old @lost).abs() < ballots_held(old @parcels, winner)
  claim if precision.rounding == :down { @lost >= old @lost }

  held = @parcels.sum(parcel => if parcel.holder == winner { parcel.worth() } else { 0 })
  amount = held - quota
  revaluations = @ballots_by_value(winner).map(((before, ballots)) => {
    Revaluation { ballots, before, after: precision.share(before, amount, held) }
  })

  passed = revalue(edit @parcels, winner, amount, held, precision)
  @kept[winner] += quota
  @lost += amount - passed
  Surplus { winner, amount, held, revaluations }
}

// Reduces each of the winner's ballots to `amount / held` of its value, and returns their new
// worth.
fn revalue(
  edit parcels: List<Parcel>,
  winner: Candidate,
  amount: Int,
  held: Int,
  precision: Precision,
) -> Int {
  require 0 < amount < held
  proved require held == worth_held(parcels, winner)

  claim worth_of(parcels) == worth_of(old parcels) - held + result
  claim (amount - result).abs() < ballots_held(old parcels, winner)
  claim if precision.rounding == :down { result <= amount }

  var passed = 0
  for at in 0..parcels.size {
    invariant parcels.size == (old parcels).size and parcels[at..] == (old parcels)[at..]
    invariant worth_of(parcels)
      == worth_of(old parcels) - worth_held((old parcels)[..at], winner) + passed
    invariant (worth_held((old parcels)[..at], winner) * amount - passed * held).abs()
      <= ballots_held((old parcels)[..at], winner) * (held - 1)
    invariant if precision.rounding == :down {
      passed * held <= worth_held((old parcels)[..at], winner) * amount
    }

    if parcels[at].holder != winner { continue }
    parcels[at].value = precision.share(parcels[at].value, amount, held)
    passed += parcels[at].worth()
  }

  passed
}

// Returns how many ballots a candidate holds at each value, the highest value first.
fn Piles.ballots_by_value(self, holder: Candidate) -> List<(Int, Int)> {
  var sizes = Map<Int, Int>()
  for parcel in @parcels {
    if parcel.holder == holder { sizes.get_or_insert(parcel.value, 0) += parcel.size }
  }

  sizes.map((value, size) => (value, size)).sorted().reversed()
}
