// The record of a count, and the decisions that are the same under every method: who's elected,
// who's eliminated and when it's over. A method only moves the votes, and adds a round each time.
import ./decision_rules {
  are_in_the_count, are_put_out, has_group, is_contested, is_justified, listed, newcomers,
  only_elects, over_quota, statuses_after, vacancies_left, without_votes,
}
import ./marks { Candidate }
import ./round { Round, Transfer, votes_of }
import ./ties { Choice, NeedsLot, TieBreaker, with_extreme }

pub type Status = continuing | elected | eliminated | withdrawn

// What can be decided about a candidate, and the status that it gives them.
pub table Action      | status: Status? {
  elect_with_quota    | :elected
  elect_to_last_seats | :elected
  keep_seat           | :elected
  pass_surplus        | none
  eliminate           | :eliminated
  eliminate_together  | :eliminated
}

// The round is the one whose figures led to the decision. A group has one for each of its members.
pub data Decision { round: Size, action: Action, choice: Choice }

// What a count's decisions depend on, besides the votes. It's fixed before the first round.
pub data Terms {
  seats: Size,
  sitting: Set<Candidate>,  // They keep their seats, and the others are newcomers.
  drop_zeros: Bool,         // Whether newcomers with no votes are eliminated together.
  breaker: TieBreaker,
}

pub type Count {
  pub readonly total: Int,  // The valid ballots, in units.
  pub readonly terms: Terms,
  pub readonly seats_to_fill: Int,  // Fewer than the seats only if too few candidates stand.
  pub readonly statuses: List<Status>,
  pub readonly rounds: List<Round> = [],
  pub readonly decisions: List<Decision> = [],
  pub readonly first_statuses: ProofOnly<List<Status>>,
}
  claim every round in @rounds { round.tally.accounts_for(@total) }
  // There are never too many winners, and always enough candidates left to fill the seats.
  claim how_many(@statuses, :elected) <= @seats_to_fill
  claim @seats_to_fill
    == min(@terms.seats, how_many(@statuses, :elected) + how_many(@statuses, :continuing))
  // A sitting member is never out, and the newcomers never take a seat that's kept for one.
  claim are_in_the_count(@terms.sitting, @statuses)
  claim vacancies_left(@statuses, @terms) >= 0
  // Everyone who's left is a sitting member or a newcomer.
  claim how_many(@statuses, :elected) + how_many(@statuses, :continuing)
    == @terms.sitting.size
      + newcomers(@statuses, :elected, @terms.sitting).size
      + newcomers(@statuses, :continuing, @terms.sitting).size
  // Only a recorded decision changes a status, and each was right when it was made.
  claim @statuses == statuses_after(@first_statuses, @decisions)
  claim every at, decision in @decisions {
    decision.round < @rounds.size
      and is_justified(
        decision,
        statuses_after(@first_statuses, @decisions[..at]),
        @terms,
        @rounds[..decision.round + 1],
      )
  }
  claim every at, round in @rounds {
    round.statuses
      == statuses_after(@first_statuses, @decisions.filter(decision => decision.round < at))
  }
  // No newcomer wins without having held a quota, unless nobody is left who could take their seat.
  claim every candidate, status in @statuses {
    if status == :elected and not @terms.sitting.has(candidate) {
      (any round in @rounds { votes_of(round.tally.votes, candidate) >= round.quota })
        or how_many(@statuses, :elected) + how_many(@statuses, :continuing) == @seats_to_fill
    }
  }
  // Nobody who holds any part of a vote goes out in a group, and nobody does unless it was asked
  // for.
  claim every decision in @decisions {
    if decision.action == :eliminate_together {
      @terms.drop_zeros
        and @rounds.get(decision.round) is some(round)
        and votes_of(round.tally.votes, decision.choice.candidate) == 0
    }
  }

pub fn how_many(statuses: [Status], wanted: Status) -> Int {
  statuses.count(status => status == wanted)
}

pub fn Count.new(total: Int, take statuses: List<Status>, take terms: Terms) -> Count {
  require not statuses.has(:elected)
  require terms.sitting.size <= terms.seats
  require terms.sitting.all(member => statuses.get(member) == :continuing)

  proof decision_rules.members_are_counted(statuses, terms.sitting)
  seats_to_fill = min(terms.seats, how_many(statuses, :continuing))
  Count { total, terms, seats_to_fill, first_statuses: proof_only(statuses), statuses }
}

// Returns how many more will be elected, whether sitting members or newcomers. The count ends at 0.
pub fn Count.winners_to_come(self) -> Int { @seats_to_fill - how_many(@statuses, :elected) }

// Returns how many more newcomers there's a seat for. Unlike `winners_to_come`, this leaves out the
// sitting members who aren't yet elected, and includes any seats that too few stand to fill.
pub fn Count.vacancies(self) -> Int {
  claim result == vacancies_left(@statuses, @terms)

  @terms.seats - @terms.sitting.size - @newcomers(:elected).size
}

pub fn Count.newcomers(self, wanted: Status) -> List<Candidate> {
  claim result == newcomers(@statuses, wanted, @terms.sitting)

  @with_status(wanted).filter(candidate => not @terms.sitting.has(candidate))
}

pub fn Count.with_status(self, wanted: Status) -> List<Candidate> {
  claim result == listed(@statuses, wanted)

  // This follows from the first claim, but `elect_sitting_members` isn't proved without it.
  claim result.size == how_many(@statuses, wanted)

  // So does this, which `elect_with_quota`, `eliminate_lowest` and `meek.settle` need.
  claim every candidate in 0..@statuses.size {
    if @statuses[candidate] == wanted { result.has(candidate) }
  }

  // And this, without which `meek.settle`'s proof takes five times as long.
  claim every at in 0..result.size { not result[..at].has(result[at]) }

  var found = List<Candidate>()
  for candidate, status in @statuses {
    if status == wanted { found.push(candidate) }
  }

  found
}

pub fn Count.latest(self) -> read Round {
  require not @rounds.is_empty()

  @rounds[@rounds.size - 1]
}

// Records a round, and elects everyone whom its figures elect.
pub fn Count.add_round(edit self, take round: Round) {
  proved require round.tally.accounts_for(@total)
  proved require round.statuses == @statuses, @calls_for(round.transfer)

  claim terminates
  claim @rounds == old @rounds + [round]
  claim only_elects(old @statuses, @statuses)
  claim how_many(@statuses, :continuing) <= how_many(old @statuses, :continuing)
  claim if succeeds { @winners_to_come() == 0 or @can_eliminate() }
  claim if @terms.breaker.lot is not none { succeeds }
  claim if fails NeedsLot(needs_lot) { @is_stopped_by(needs_lot) }

  @rounds.push(round)
  @elect_with_quota()
  if @newcomers(:continuing).size <= @vacancies() { @elect_to_last_seats() }
  if @vacancies() == 0 or @newcomers(:continuing).is_empty() { @elect_sitting_members() }
}

// The transfer carries out the decision that has just been made.
pub spec fn Count.calls_for(self, transfer: Transfer) -> Bool {
  match transfer {
    :first_preferences => @rounds.is_empty()
    :elimination(losers) => @has_just_eliminated(losers)
    :surplus(surplus) => @has_just_decided(:pass_surplus, surplus.winner)
    :settling(settling) => if settling.eliminated.is_empty() {
      @has_new_winner()
    } else {
      @has_just_eliminated(settling.eliminated) and not @has_new_winner()
    }
  }
}

spec fn Count.has_new_winner(self) -> Bool {
  @rounds.last() is some(round)
    and how_many(round.statuses, :elected) < how_many(@statuses, :elected)
}

pub spec fn Count.has_just_decided(self, action: Action, candidate: Candidate) -> Bool {
  @decisions.last() is some(decision)
    and decision.round == @rounds.size - 1
    and decision.action == action
    and decision.choice.candidate == candidate
}

spec fn Count.has_just_eliminated(self, losers: [Candidate]) -> Bool {
  if losers is [loser] { return @has_just_decided(:eliminate, loser) }
  start = @decisions.size - losers.size
  losers.size >= 2 and start >= 0 and every at, loser in losers {
    decision = @decisions[start + at]
    decision.round == @rounds.size - 1
      and decision.action == :eliminate_together
      and decision.choice.candidate == loser
  }
}

// There are more newcomers than vacancies, and no continuing candidate has reached the quota.
pub spec fn Count.can_eliminate(self) -> Bool {
  is_contested(@statuses, @terms) and @nobody_has_quota()
}

spec fn Count.must_drop_group(self) -> Bool {
  @rounds.last() is some(round) and has_group(@statuses, @terms, round)
}

spec fn Count.nobody_has_quota(self) -> Bool {
  @rounds.last() is some(round) and decision_rules.nobody_has_quota(@statuses, round)
}

// The next decision hangs on this tie, which only a lot can break.
pub spec fn Count.is_stopped_by(self, needs_lot: NeedsLot) -> Bool {
  decision_rules.is_stopped_by(needs_lot, @statuses, @terms, @rounds)
}

// Elects the highest first, and sitting members first among equals. In a recount, or through
// rounding, more newcomers can reach the quota than there are vacancies, and only then does a tie
// between winners have to be broken.
fn Count.elect_with_quota(edit self) {
  require not @rounds.is_empty()

  claim terminates
  claim only_elects(old @statuses, @statuses)
  claim how_many(@statuses, :continuing) <= how_many(old @statuses, :continuing)
  claim if succeeds { @vacancies() == 0 or @nobody_has_quota() }
  claim if @terms.breaker.lot is not none { succeeds }
  claim if fails NeedsLot(needs_lot) { @is_stopped_by(needs_lot) }

  while @vacancies() > 0 and how_many(@statuses, :continuing) > 0 {
    decreases how_many(@statuses, :continuing)

    leaders = with_extreme(@with_status(:continuing), :most, @latest().tally.votes)
    if @latest().tally.votes[leaders[0]] < @latest().quota { return }
    choice = if leaders.first_where(leader => @terms.sitting.has(leader)) is some(member) {
      Choice { candidate: member }
    } else if leaders.size <= @vacancies() {
      Choice { candidate: leaders[0] }
    } else {
      // These leaders are all newcomers, so the vacancies are contested.
      proof decision_rules.leaders_are_newcomers(@statuses, @latest().tally.votes, @terms.sitting)
      @terms.breaker.choose(leaders, :most, @rounds)
    }

    @decide(:elect_with_quota, choice)
  }
}

fn Count.elect_to_last_seats(edit self) {
  proved require @newcomers(:continuing).size <= @vacancies()

  claim terminates
  claim only_elects(old @statuses, @statuses)
  claim @newcomers(:continuing).is_empty()

  while not @newcomers(:continuing).is_empty() {
    // Each winner takes one vacancy, so there's still one for each of the rest.
    invariant @newcomers(:continuing).size <= @vacancies()
    decreases newcomers(@statuses, :continuing, @terms.sitting).size

    leaders = with_extreme(@newcomers(:continuing), :most, @latest().tally.votes)
    prove not @terms.sitting.has(leaders[0])
    @decide(:elect_to_last_seats, Choice { candidate: leaders[0] })
  }
}

// Ends the count, by electing the sitting members who aren't yet, in order of number.
fn Count.elect_sitting_members(edit self) {
  require not @rounds.is_empty()
  proved require @vacancies() == 0 or @newcomers(:continuing).is_empty()

  claim terminates
  claim only_elects(old @statuses, @statuses)
  claim @winners_to_come() == 0

  while @with_status(:continuing).first_where(each => @terms.sitting.has(each)) is some(member) {
    invariant @vacancies() == 0 or @newcomers(:continuing).is_empty()
    decreases how_many(@statuses, :continuing)

    @decide(:keep_seat, Choice { candidate: member })
  }
}

// Returns the winners who hold more than a quota.
pub fn Count.winners_over_quota(self) -> List<Candidate> {
  require not @rounds.is_empty()

  claim result == over_quota(@statuses, @rounds[@rounds.size - 1])

  // This spares Gregory's proof a long search for why no surplus waits at an elimination.
  claim if result.is_empty() {
    every candidate, status in @statuses {
      if status == :elected {
        votes_of(@latest().tally.votes, candidate) <= @latest().quota
      }
    }
  }

  round = @latest()
  @with_status(:elected).filter(winner => round.tally.votes[winner] > round.quota)
}

// Picks which of these winners has their surplus passed on next.
pub fn Count.choose_largest_surplus(edit self, winners: [Candidate]) -> Candidate {
  proved require @can_eliminate(), winners == over_quota(@statuses, @rounds[@rounds.size - 1])

  claim @statuses == old @statuses
  claim if succeeds {
    winners.has(result) and @has_just_decided(:pass_surplus, result)
  }

  claim if fails NeedsLot(needs_lot) { @is_stopped_by(needs_lot) }

  choice = @terms.breaker.choose(winners, :most, @rounds)
  @decide(:pass_surplus, choice)
  choice.candidate
}

// Eliminates the group with no votes if there is one, or else the lowest newcomer. The count has to
// fill every seat, so there's no group if too few newcomers would be left for the vacancies.
pub fn Count.eliminate(edit self) -> List<Candidate> {
  proved require @can_eliminate()

  claim terminates
  claim if (old self).must_drop_group() {
    succeeds and result == without_votes(old @statuses, @terms.sitting, @rounds[@rounds.size - 1])
  } else if succeeds {
    result.size == 1
  }

  claim if succeeds { are_put_out(result, old @statuses, @statuses) }
  claim if succeeds { @has_just_eliminated(result) }
  claim if succeeds {
    how_many(@statuses, :continuing) == how_many(old @statuses, :continuing) - result.size
  }

  claim how_many(@statuses, :elected) == how_many(old @statuses, :elected)
  claim if @terms.breaker.lot is not none { succeeds }
  claim if fails NeedsLot(needs_lot) { @statuses == old @statuses and @is_stopped_by(needs_lot) }

  contenders = @newcomers(:continuing)
  votes = @latest().tally.votes
  zeros = contenders.filter(candidate => votes[candidate] == 0)
  if @terms.drop_zeros and zeros.size >= 2 and contenders.size - zeros.size >= @vacancies() {
    @eliminate_together(zeros)
    return zeros
  }

  [@eliminate_lowest()]
}

fn Count.eliminate_together(edit self, losers: [Candidate]) {
  proved require @can_eliminate(), @must_drop_group()
  proved require losers == without_votes(@statuses, @terms.sitting, @rounds[@rounds.size - 1])

  claim are_put_out(losers, old @statuses, @statuses)
  claim @has_just_eliminated(losers)
  claim how_many(@statuses, :continuing) == how_many(old @statuses, :continuing) - losers.size
  claim how_many(@statuses, :elected) == how_many(old @statuses, :elected)

  proof decision_rules.group_is_in_order(@statuses, @terms.sitting, @rounds[@rounds.size - 1])
  for at, loser in losers {
    invariant are_put_out(losers[..at], old @statuses, @statuses)
    invariant how_many(@statuses, :continuing) == how_many(old @statuses, :continuing) - at
    invariant how_many(@statuses, :elected) == how_many(old @statuses, :elected)

    // The vacancies stay contested until the last of the group has gone.
    invariant vacancies_left(@statuses, @terms) == vacancies_left(old @statuses, @terms)
    invariant @decisions.size == (old @decisions).size + at and every done in 0..at {
      @decisions[(old @decisions).size + done] == Decision {
        round: @rounds.size - 1,
        action: :eliminate_together,
        choice: Choice { candidate: losers[done] },
      }
    }

    proof decision_rules.newcomer_is_listed(@statuses, loser, @terms.sitting)
    @decide(:eliminate_together, Choice { candidate: loser })
  }
}

fn Count.eliminate_lowest(edit self) -> Candidate {
  proved require @can_eliminate(), not @must_drop_group()

  claim if succeeds {
    votes = @latest().tally.votes
    (old @statuses)[result] == :continuing
      and @statuses[result] == :eliminated
      and votes[result] < @latest().quota
      and every rival in 0..@statuses.size {
        if @statuses[rival] == :continuing and not @terms.sitting.has(rival) {
          votes[result] <= votes[rival]
        }
      }
  }

  claim if succeeds {
    @statuses == (old @statuses).with_item_at(result, :eliminated)
      and @has_just_decided(:eliminate, result)
  }

  claim if fails NeedsLot(needs_lot) { @is_stopped_by(needs_lot) }

  choice = @terms.breaker.choose(@newcomers(:continuing), :fewest, @rounds)

  // Without these steps, the claims take a long search.
  prove choice.candidate < @statuses.size and @statuses[choice.candidate] == :continuing
  prove choice.candidate < @latest().tally.votes.size
  @decide(:eliminate, choice)
  choice.candidate
}

fn Count.decide(edit self, action: Action, choice: Choice) {
  proved require not @rounds.is_empty()
  proved require is_justified(
    Decision { round: @rounds.size - 1, action, choice },
    @statuses,
    @terms,
    @rounds,
  )

  claim @statuses
    == if action.status is some(status) {
      (old @statuses).with_item_at(choice.candidate, status)
    } else {
      old @statuses
    }

  claim @decisions == old @decisions + [Decision { round: @rounds.size - 1, action, choice }]
  claim if action.status == :elected {
    filled = if @terms.sitting.has(choice.candidate) { 0 } else { 1 }
    only_elects(old @statuses, @statuses)
      and how_many(@statuses, :continuing) == how_many(old @statuses, :continuing) - 1
      and newcomers(@statuses, :continuing, @terms.sitting).size
        == newcomers(old @statuses, :continuing, @terms.sitting).size - filled
      and vacancies_left(@statuses, @terms) == vacancies_left(old @statuses, @terms) - filled
  }

  claim if action.status == :eliminated {
    vacancies_left(@statuses, @terms) == vacancies_left(old @statuses, @terms)
  }

  if action.status is some(status) {
    proof decision_rules.one_changes(@statuses, choice.candidate, status, @terms.sitting)
    @statuses[choice.candidate] = status
  }

  @decisions.push(Decision { round: @rounds.size - 1, action, choice })
}
