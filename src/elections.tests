// Counts generated elections from the file's text to the printed sheet, and checks what's printed.
import random
import ./blt
import ./model { Answer, Contest, Figures, candidates }
import ./precision { Places, Precision, Rounding }
import ./sheet
import ./tabulate { Method, Rules, tabulate }
import ./ties { TieBreaker, TieRule }

// Small numbers make ties, and totals that just reach the quota, common.
type Candidate = Size where it < candidates
type Voters = Int where 1 <= it <= 9
type Seats = Int where 1 <= it <= 5

data Line { voters: Voters, marks: List<Candidate> }

data Setup {
  seats: Seats,
  withdrawn: Candidate?,
  method: Method,
  places: Places,
  rounding: Rounding,
  ties: TieRule,
}

const names = "ABCDE"
const lot: List<Size> = [3, 0, 4, 2, 1]

fn Setup.standing(self) -> List<Size> { lot.filter(each => each != @withdrawn) }

// Returns one ranking for each valid ballot.
fn Setup.ballots(self, lines: [Line]) -> List<List<Int>> {
  lines.flat_map(line => {
    var ranking = List<Int>()
    for mark in line.marks {
      if mark != @withdrawn { ranking.push_unique(mark) }
    }

    List.filled(if ranking.is_empty() { 0 } else { line.voters }, ranking)
  })
}

fn Setup.printed_sheet(self, lines: [Line]) -> Text {
  var file = "{candidates} {@seats}\n"
  if @withdrawn is some(candidate) { file += "-{candidate + 1}\n" }
  for line in lines {
    file += "{line.voters} {line.marks.map(mark => "{mark + 1}").join(" ")} 0\n"
  }

  file += "0\n{names.char_list().map(name => "\"{name}\"\n").join("")}\"Title\""

  election = blt.parse(file)
  precision = Precision { places: @places, rounding: @rounding }
  rules = Rules {
    method: @method,
    precision,
    breaker: TieBreaker { rule: @ties, lot: @standing() },
  }

  sheet.write(election, rules, tabulate(election, rules))
}

// Returns the last figure on a line, in units.
fn last_figure(line: Str) -> Int {
  line.words().filter_map(word => word.replace(".", "").to_int()).last() else panic("no figure")
}

fn candidate_named(line: Str) -> Int { names.find(line.trim()[0]) else panic("no name") }

fn read_back(text: Str) -> Answer {
  var answer = Answer { rounds: [], winners: [] }, quota = 0
  for block in text.split_text("\n\n") {
    lines = block.lines()
    if block.starts_with("Round") { quota = last_figure(lines[lines.size - 1]) }
    if block.starts_with("Elected") { answer.winners = lines[1..].map(candidate_named).sorted() }
    if block.starts_with("  Candidate") {
      var votes = List.filled(candidates, 0)
      for line in lines[1..lines.size - 3] { votes[candidate_named(line)] = last_figure(line) }
      exhausted = last_figure(lines[lines.size - 3])
      answer.rounds.push(Figures {
        quota,
        votes,
        exhausted,
        lost: last_figure(lines[lines.size - 2]),
      })
    }
  }

  answer
}

test "every printed figure and winner matches a plain model" (setup: Setup, lines: List<Line>) {
  ballots = setup.ballots(lines)
  if ballots.is_empty() {
    expect setup.printed_sheet(lines) fails blt.Problem {
      message: "there are no valid ballots",
      ..,
    }

    return
  }

  contest = Contest {
    ballots,
    standing: setup.standing().map(each => Int(each)),
    seats: setup.seats,
    is_meek: setup.method == :meek,
    one_vote: 10.pow(setup.places),
    rounding: setup.rounding.name,
    ties: setup.ties.name,
  }

  expect read_back(setup.printed_sheet(lines)) == model.count(contest)
}

test "the printed figures add up, and nobody holds less than nothing" (
  setup: Setup,
  lines: List<Line>,
) {
  valid = setup.ballots(lines).size
  if valid == 0 { return }
  for round in read_back(setup.printed_sheet(lines)).rounds {
    expect round.votes.sum() + round.exhausted + round.lost == valid * 10.pow(setup.places)
    expect round.votes.all(votes => votes >= 0) and round.exhausted >= 0
  }
}

test "shuffling the ballots changes nothing on the sheet" (
  setup: Setup,
  lines: List<Line>,
  seed: u32,
) {
  if setup.ballots(lines).is_empty() { return }
  var one_by_one = lines.flat_map(line => List.filled(line.voters, Line { ..line, voters: 1 }))
  var rng = random.new(seed)
  rng.shuffle(edit one_by_one)
  expect setup.printed_sheet(one_by_one) == setup.printed_sheet(lines)
}

// This is what a transferable vote is for. The voters need a little over their quotas, since
// rounding may take a fraction of a vote from them.
test "voters who rank a slate first win a seat for each quota that they make up" (
  generated: Setup,
  lines: List<Line>,
) {
  setup = Setup { ..generated, places: max(generated.places, 5) }
  ballots = setup.ballots(lines)
  if ballots.is_empty() { return }
  winners = read_back(setup.printed_sheet(lines)).winners
  quota = ballots.size / (setup.seats + 1) + 1
  for ballot in ballots {
    for size in 1..=ballot.size {
      slate = ballot[..size].sorted()
      voters = ballots.count(each => each.first_items(size).sorted() == slate)
      expect winners.count(winner => slate.has(winner)) >= min(size, (voters - 1) / quota)
    }
  }
}
