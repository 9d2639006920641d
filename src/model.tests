// A slow, plain count that follows README.md one ballot at a time, and uses none of the real code.

pub data Contest {
  ballots: List<List<Int>>,
  standing: List<Int>,  // In the order of the lot, the most favored first.
  seats: Int,
  is_meek: Bool,
  one_vote: Int,
  rounding: Text,
  ties: Text,
}

pub const candidates = 5

pub data Figures { quota: Int, votes: List<Int>, exhausted: Int, lost: Int }
pub data Answer { rounds: List<Figures>, winners: List<Int> }

type Model {
  contest: Contest,
  hopeful: List<Int>,
  winners: List<Int> = [],
  rounds: List<Figures> = [],
  holders: List<Int?>,        // Gregory: who holds each ballot.
  values: List<Int>,          // Gregory: what each ballot is worth.
  passed_on: List<Int> = [],  // Gregory: the winners whose surplus has moved.
  keep: List<Int>,            // Meek: the fraction that each candidate keeps.
}

pub fn count(contest: Contest) -> Answer {
  var model = Model {
    contest,
    hopeful: contest.standing,
    holders: contest.ballots.map(ballot => ballot.first_where(each => contest.standing.has(each))),
    values: List.filled(contest.ballots.size, contest.one_vote),
    keep: List.filled_by(candidates, each => if contest.standing.has(each) {
      contest.one_vote
    } else {
      0
    }),
  }

  loop {
    model.rounds.push(if contest.is_meek { model.settle() } else { model.add_up_piles() })
    winners_before = model.winners.size
    model.elect()
    if model.winners.size == contest.seats or model.hopeful.is_empty() { break }
    if not contest.is_meek {
      model.move_a_pile()
    } else if model.winners.size == winners_before {
      loser = model.eliminate()
      model.keep[loser] = 0
    }
  }

  Answer { rounds: model.rounds, winners: model.winners.sorted() }
}

fn Model.divide(self, top: i128, bottom: Int) -> Int {
  remainder = top % bottom
  goes_up = (@contest.rounding == "up" and remainder > 0)
    or (@contest.rounding == "nearest" and 2 * remainder >= bottom)
  Int(top / bottom) + if goes_up { 1 } else { 0 }
}

fn Model.now(self) -> Figures { @rounds[@rounds.size - 1] }

// Orders candidates by their votes, then by the rounds that the rule looks at, and then by the lot.
fn Model.weakest_first(self, among: [Int]) -> List<Int> {
  among.sorted_by(candidate => {
    history = @rounds.map(round => round.votes[candidate])
    var key: List<Int> = [@now().votes[candidate]]
    if @contest.ties == "backward" { key += history.reversed() }
    if @contest.ties == "forward" { key += history }
    key.push(-(@contest.standing.find(candidate) else panic("they're standing")))
    key
  })
}

fn Model.elect(edit self) {
  is_seat_for_all = @winners.size + @hopeful.size <= @contest.seats
  for candidate in @weakest_first(@hopeful).reversed() {
    if @winners.size == @contest.seats { break }
    if is_seat_for_all or @now().votes[candidate] >= @now().quota {
      @winners.push(candidate)
      @hopeful.retain(each => each != candidate)
    }
  }
}

fn Model.eliminate(edit self) -> Int {
  loser = @weakest_first(@hopeful)[0]
  @hopeful.retain(each => each != loser)
  loser
}

fn Model.add_up_piles(self) -> Figures {
  quota = (@contest.ballots.size / (@contest.seats + 1) + 1) * @contest.one_vote
  var votes = List.filled(candidates, 0), exhausted = 0
  for winner in @passed_on { votes[winner] = quota }
  for at, value in @values {
    if @holders[at] is some(holder) { votes[holder] += value } else { exhausted += value }
  }

  lost = @contest.ballots.size * @contest.one_vote - votes.sum() - exhausted
  Figures { quota, votes, exhausted, lost }
}

fn Model.move_a_pile(edit self) {
  now = @now()
  richest = copy @weakest_first(@winners.filter(winner => now.votes[winner] > now.quota)).last()
  from = richest else @eliminate()
  if richest is not none { @passed_on.push(from) }
  for at in 0..@values.size {
    if @holders[at] != from { continue }
    @holders[at] = @contest.ballots[at].first_where(each => @hopeful.has(each))
    if richest is none { continue }
    @values[at] = @divide(i128(@values[at]) * (now.votes[from] - now.quota), now.votes[from])
  }
}

fn Model.settle(edit self) -> Figures {
  loop {
    var votes = List.filled(candidates, 0), exhausted = 0
    for ballot in @contest.ballots {
      var left = @contest.one_vote
      for candidate in ballot {
        kept = @divide(i128(left) * @keep[candidate], @contest.one_vote)
        votes[candidate] += kept
        left -= kept
      }

      exhausted += left
    }

    quota = (@contest.ballots.size * @contest.one_vote - exhausted) / (@contest.seats + 1) + 1
    var next = @keep
    for winner in @winners {
      if votes[winner] > quota {
        next[winner] = @divide(i128(@keep[winner]) * quota, votes[winner])
      }
    }

    if next == @keep { return Figures { quota, votes, exhausted, lost: 0 } }
    @keep = next
  }
}
