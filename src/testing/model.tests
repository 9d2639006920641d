// A slow, plain count that follows README.md one ballot at a time, and uses none of the real code.

pub data Contest {
  ballots: List<List<Int>>,
  standing: List<Int>,
  sitting: List<Int>,  // Empty unless it's a recount.
  lot: List<Int>?,     // The most favored first.
  seats: Int,
  is_meek: Bool,
  one_vote: Int,
  rounding: Text,
  ties: Text,
  drop_zeros: Bool,
}

pub const names = "ABCDEFG"

pub data Figures { quota: Int, votes: List<Int>, exhausted: Int, lost: Int }

pub data Answer {
  rounds: List<Figures> = [],
  reasons: List<(Int, Text)> = [],  // Each line about a tie or a decision, and its round's number.
  transfers: List<Text> = [],  // Each round's heading, and the lines that say how its votes moved.
  winners: List<Int> = [],
  warning: Text? = none,
}

// The labels are the rows of the sheet that count this paper.
pub data Paper { ranking: List<Int>, labels: List<Text> }

// Takes the candidates who are marked at each rank.
pub fn read_paper(ranks: [List<Int>], standing: [Int]) -> Paper {
  overvote = ranks.find_where(rank => rank.any(mark => mark != rank[0]))
  usable = ranks[..overvote else ranks.size]
  marked = usable.filter_map(rank => rank.first())
  marked_standing = marked.filter(mark => standing.has(mark))
  var ranking = List<Int>()
  for mark in marked_standing { ranking.push_unique(mark) }

  is_valid = not ranking.is_empty()
  last_mark = usable.find_last_where(rank => not rank.is_empty())
  has_gap = usable[..last_mark else 0].any(rank => rank.is_empty())
  rows: List<(Text, Bool)> = [
    ("Ballots cast", true),
    ("Valid ballots", is_valid),
    ("Rejected: no candidate is marked", ranks.all(rank => rank.is_empty())),
    (
      "Rejected: an overvote comes before any usable preference",
      not is_valid and overvote is not none,
    ),
    (
      "Rejected: only withdrawn candidates are marked",
      not is_valid and overvote is none and not marked.is_empty(),
    ),
    ("Valid, but counted only as far as an overvote", is_valid and overvote is not none),
    ("Valid, with a skipped rank closed up", is_valid and has_gap),
    ("Valid, with a repeated candidate ignored", marked_standing.size > ranking.size),
  ]

  Paper { ranking, labels: rows.filter(row => row.1).map(row => row.0) }
}

type Stopped {}  // The count needs a lot, and has none.

type Model {
  contest: Contest,
  hopeful: List<Int>,
  winners: List<Int> = [],
  rounds: List<Figures> = [],
  reasons: List<(Int, Text)> = [],
  transfers: List<Text> = ["Round 1: first preferences"],
  holders: List<Int?>,        // Gregory: who holds each ballot.
  values: List<Int>,          // Gregory: what each ballot is worth.
  passed_on: List<Int> = [],  // Gregory: the winners whose surplus has moved.
  keep: List<Int>,            // Meek: the fraction that each candidate keeps.
}

pub fn count(contest: Contest) -> Answer {
  var model = Model {
    contest,
    hopeful: contest.standing,
    holders: contest.ballots.map(ballot => ballot.first_where(each => contest.standing.has(each))),
    values: List.filled(contest.ballots.size, contest.one_vote),
    keep: List.filled_by(names.size, each => if contest.standing.has(each) {
      contest.one_vote
    } else {
      0
    }),
  }

  _ = model.fill_seats() catch _ { model.winners.clear() }
  Answer {
    rounds: model.rounds,
    reasons: model.reasons,
    transfers: model.transfers,
    winners: model.winners.sorted(),
    warning: model.warning(),
  }
}

fn Model.warning(self) -> Text? {
  valid = @contest.ballots.size
  if @contest.one_vote >= valid { return none }
  if not @contest.is_meek and @passed_on.is_empty() { return none }
  method = if @contest.is_meek { "Meek" } else { "Gregory" }
  digits = "{valid - 1}".size
  "WARNING: rounding may have changed the result. "
    + "A {method} count of {valid} valid ballots needs --places {digits} or more.\n"
}

fn Model.fill_seats(edit self) {
  loop {
    @rounds.push(if @contest.is_meek { @settle() } else { @add_up_piles() })
    winners_before = @winners.size
    if @contest.sitting.is_empty() { @elect() } else { @elect_in_recount() }
    if @winners.size == @contest.seats or @hopeful.is_empty() { break }
    if not @contest.is_meek {
      @move_a_pile()
    } else if @winners.size == winners_before {
      for loser in @eliminate() { @keep[loser] = 0 }
    } else {
      @begin_round("the winners' surpluses move on")
    }
  }
}

fn Model.divide(self, top: i128, bottom: Int) -> Int {
  remainder = top % bottom
  goes_up = (@contest.rounding == "up" and remainder > 0)
    or (@contest.rounding == "nearest" and 2 * remainder >= bottom)
  Int(top / bottom) + if goes_up { 1 } else { 0 }
}

fn Model.now(self) -> Figures { @rounds[@rounds.size - 1] }

fn Model.say(edit self, line: Str) { @reasons.push((@rounds.size, line)) }

fn Model.begin_round(edit self, title: Str) { @transfers.push("Round {@rounds.size + 1}: {title}") }

fn Model.amount(self, units: Int) -> Text {
  one_vote = @contest.one_vote
  "{units / one_vote}.{"{one_vote + units % one_vote}"[1..]}"
}

fn name(candidate: Int) -> Text { names[candidate..candidate + 1] }

fn listed(items: [Text]) -> Text {
  match items {
    [only] => only
    [first, second] => "{first} and {second}"
    else => "{items[0]}, {listed(items[1..])}"
  }
}

// Orders candidates by their votes, then by the rounds that the rule looks at, and then by the lot.
fn Model.weakest_first(self, among: [Int]) -> List<Int> {
  among.sorted_by(candidate => {
    history = @rounds.map(round => round.votes[candidate])
    var key: List<Int> = [@now().votes[candidate]]
    if @contest.ties == "backward" { key += history.reversed() }
    if @contest.ties == "forward" { key += history }
    if @contest.lot is some(lot) {
      key.push(-(lot.find(candidate) else panic("they're standing")))
    }

    key
  })
}

// Picks the candidate with the "fewest" or the "most" votes. The reason is worked out afterward,
// from the rounds in which their rivals' figures differ from theirs.
fn Model.pick(edit self, among: [Int], extreme: Str) -> Int {
  picked = @weakest_first(among)[if extreme == "fewest" { 0 } else { among.size - 1 }]
  var tied = among.filter(each => @now().votes[each] == @now().votes[picked]).sorted()
  if tied.size == 1 { return picked }
  @say("{listed(tied.map(name))} are tied on {@amount(@now().votes[picked])} votes.")

  var earlier = List.filled_by(if @contest.ties == "lot" { 0 } else { @rounds.size - 1 }, at => at)
  if @contest.ties == "backward" { earlier.reverse() }
  for round in earlier {
    votes = @rounds[round].votes
    level = tied.filter(each => votes[each] == votes[picked])
    if level == tied { continue }
    figures = listed(tied.map(each => "{name(each)} had {@amount(votes[each])}"))
    @say("In round {round + 1}, {figures}. The {extreme}: {listed(level.map(name))}.")
    tied = level
  }

  if tied.size == 1 { return picked }
  if @contest.lot is none {
    @say("NO RESULT: only a lot can separate {listed(tied.map(name))}.")
    fail Stopped {}
  }

  @say("By lot among {listed(tied.map(name))}: {name(picked)}.")
  picked
}

fn Model.elect(edit self) {
  is_seat_for_all = @winners.size + @hopeful.size <= @contest.seats
  votes = @now().votes
  while @winners.size < @contest.seats and not @hopeful.is_empty() {
    leaders = @hopeful.filter(each => @hopeful.all(rival => votes[each] >= votes[rival])).sorted()
    has_quota = votes[leaders[0]] >= @now().quota
    if not has_quota and not is_seat_for_all { break }
    are_too_many = @winners.size + leaders.size > @contest.seats
    winner = if are_too_many { @pick(leaders, "most") } else { leaders[0] }
    @say(
      if has_quota {
        "{name(winner)} has reached the quota, and is elected."
      } else {
        "{name(winner)} is elected, since there's a seat for everyone who's left."
      }
    )

    @winners.push(winner)
    @hopeful.retain(each => each != winner)
  }
}

fn Model.newcomers(self) -> List<Int> { @hopeful.filter(each => not @contest.sitting.has(each)) }

fn Model.vacancies(self) -> Int {
  @contest.seats - @contest.sitting.size - @winners.count(each => not @contest.sitting.has(each))
}

fn Model.seat(edit self, winner: Int, why: Str) {
  @say("{name(winner)} {why}.")
  @winners.push(winner)
  @hopeful.retain(each => each != winner)
}

fn Model.elect_in_recount(edit self) {
  now = @now()
  loop {
    with_quota = @hopeful.filter(each => now.votes[each] >= now.quota)
    first =
      with_quota.min_by(each => (-now.votes[each], not @contest.sitting.has(each), each)) else break
    if @vacancies() == 0 { break }
    equals = @newcomers().filter(each => now.votes[each] == now.votes[first])
    is_tie = not @contest.sitting.has(first) and equals.size > @vacancies()
    winner = if is_tie { @pick(equals, "most") } else { first }
    @seat(winner, "has reached the quota, and is elected")
  }

  if @newcomers().size <= @vacancies() {
    for winner in @newcomers().sorted_by(each => (-now.votes[each], each)) {
      @seat(winner, "is elected, since there's a seat for everyone who's left")
    }
  }

  if @vacancies() > 0 and not @newcomers().is_empty() { return }
  for member in @contest.sitting.sorted() {
    if not @winners.has(member) { @seat(member, "is a sitting member, and keeps the seat") }
  }
}

fn Model.eliminate(edit self) -> List<Int> {
  zeros = @newcomers().filter(each => @now().votes[each] == 0).sorted()
  others = @hopeful.filter(each => not zeros.has(each))
  if @contest.drop_zeros and zeros.size > 1 and @winners.size + others.size >= @contest.seats {
    @say("{listed(zeros.map(name))} have no votes, and are eliminated together.")
    @begin_round("the ballots of {listed(zeros.map(name))} move on")
    @hopeful = others
    return zeros
  }

  loser = @pick(@newcomers(), "fewest")
  among = if @contest.sitting.is_empty() { "" } else { " of the newcomers" }
  @say("{name(loser)} has the fewest votes{among}, and is eliminated.")
  @begin_round("the ballots of {name(loser)} move on")
  @hopeful.retain(each => each != loser)
  [loser]
}

fn Model.add_up_piles(self) -> Figures {
  quota = (@contest.ballots.size / (@contest.seats + 1) + 1) * @contest.one_vote
  var votes = List.filled(names.size, 0), exhausted = 0
  for winner in @passed_on { votes[winner] = quota }
  for at, value in @values {
    if @holders[at] is some(holder) { votes[holder] += value } else { exhausted += value }
  }

  lost = @contest.ballots.size * @contest.one_vote - votes.sum() - exhausted
  Figures { quota, votes, exhausted, lost }
}

fn Model.move_a_pile(edit self) {
  now = @now()
  over_quota = @winners.filter(winner => now.votes[winner] > now.quota)
  from: List<Int> = if over_quota.is_empty() {
    @eliminate()
  } else {
    winner = @pick(over_quota, "most")
    @share_surplus(winner, now.votes[winner] - now.quota, now.votes[winner])
    [winner]
  }

  for at, ballot in @contest.ballots {
    if @holders[at] is some(holder) and from.has(holder) {
      @holders[at] = ballot.first_where(each => @hopeful.has(each))
    }
  }
}

fn Model.share_surplus(edit self, winner: Int, surplus: Int, held: Int) {
  @say("{name(winner)} has the largest surplus, which moves on next.")
  @begin_round("the surplus of {name(winner)} moves on")
  @transfers.push("Surplus: {@amount(surplus)} of {@amount(held)} votes")
  @passed_on.push(winner)

  var changes = List<(Int, Int)>()
  for at in 0..@values.size {
    if @holders[at] != winner { continue }
    before = @values[at]
    @values[at] = @divide(i128(before) * surplus, held)
    changes.push((before, @values[at]))
  }

  for same in changes.sorted().reversed().chunks_by(change => change.0) {
    ballots = if same.size == 1 { "1 ballot" } else { "{same.size.with_commas()} ballots" }
    @transfers.push("Value of {ballots}: {@amount(same[0].0)} each, now {@amount(same[0].1)}")
  }
}

fn Model.report_fractions(edit self, adjustments: Int) {
  if @winners.is_empty() { return }
  @transfers.push(
    "Settled after {adjustments.with_commas()} adjustment{if adjustments == 1 { "" } else { "s" }}"
  )
  for winner in @winners.sorted() {
    @transfers.push("Fraction that {name(winner)} keeps: {@amount(@keep[winner])}")
  }
}

fn Model.settle(edit self) -> Figures {
  var adjustments = 0
  loop {
    var votes = List.filled(names.size, 0), exhausted = 0
    for ballot in @contest.ballots {
      var left = @contest.one_vote
      for candidate in ballot {
        kept = @divide(i128(left) * @keep[candidate], @contest.one_vote)
        votes[candidate] += kept
        left -= kept
      }

      exhausted += left
    }

    quota = (@contest.ballots.size * @contest.one_vote - exhausted) / (@contest.seats + 1) + 1
    var next = @keep
    for winner in @winners {
      if votes[winner] > quota {
        next[winner] = @divide(i128(@keep[winner]) * quota, votes[winner])
      }
    }

    if next == @keep {
      @report_fractions(adjustments)
      return Figures { quota, votes, exhausted, lost: 0 }
    }

    @keep = next
    adjustments += 1
  }
}
