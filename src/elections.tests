// Counts generated elections from the file's text to the printed sheet, and checks what's printed.
import random
import ./blt
import ./precision { Rounding }
import ./tabulate { Method }
import ./testing/drawn {
  close_election, close_setup, each_way_to_count, lopsided_election, setup_dropping_zeros,
  two_step_tie,
}
import ./testing/model { names }
import ./testing/setup { Candidate, Line, Setup, candidates }
import ./testing/sheet_reader {
  candidate_named, figures, is_election, last_figure, losers_in, read_back,
}
import ./ties { TieRule }

test "every printed figure, reason, winner and warning matches a plain model" (
  setup: Setup,
  lines: List<Line>,
) {
  ballots = setup.ballots(lines)
  if ballots.is_empty() {
    expect setup.printed_sheet(lines) fails blt.Problem {
      message: "there are no valid ballots",
      ..,
    }

    return
  }

  for counted in [setup.plain(), setup] {
    expect read_back(counted.printed_sheet(lines)) == counted.modeled(lines)
  }
}

// These elections are made close, and the test checks that each way of ending a tie came up.
test "the ties of close elections are broken and explained as the model does" {
  way = each_way_to_count()
  var rng = random.new(1), sheets = List<Text>()
  for lot_seed in 0..150 {
    lines = close_election(edit rng, fewest_papers: 6, fewest_marks: 3)
    setup = close_setup(edit rng, way, seats: (1, 3), lot_seed: lot_seed)
    printed = setup.printed_sheet(lines)
    expect read_back(printed) == setup.modeled(lines)
    sheets.push(printed)
  }

  expect sheets.any(text => text.contains(if way.has_lot { "By lot among" } else { "NO RESULT" }))
  expect sheets.any(text => text.contains("The fewest: ")) == (way.ties != :lot)
}

test "a tie that takes two earlier rounds to break gives the figures of each" {
  ties = each(TieRule.backward, TieRule.forward)
  lines = two_step_tie(ties)
  setup = Setup { method: each(Method.all), ties }
  printed = read_back(setup.printed_sheet(lines))
  expect printed == setup.modeled(lines)
  expect printed.reasons.count(((round, line)) => round == 3 and line.starts_with("In round")) == 2
}

test "each table's changes and statuses, and the result, follow from the rest of the sheet" (
  generated: Setup,
  lines: List<Line>,
) {
  setup = each(generated.plain(), generated)
  if setup.ballots(lines).is_empty() { return }
  printed = setup.printed_sheet(lines)
  sitting = setup.sitting().map(member => Int(member))
  reasons = read_back(printed).reasons
  tables = printed.split_text("\n\n").filter(block => block.starts_with("  Candidate"))
  for at, text in tables {
    rows = text.lines()[1..]
    rows_before = tables[max(at - 1, 0)].lines()[1..]
    losers =
      reasons.filter(((round, _)) => round <= at + 1).flat_map(((_, line)) => losers_in(line))
    expect rows.size == setup.standing().size + 3
    for position, row in rows {
      change = last_figure(row) - last_figure(rows_before[position])
      expect figures(row)
        == if change == 0 { [last_figure(row)] } else { [change, last_figure(row)] }
      decided = reasons.filter(((round, line)) => round <= at + 1 and line.starts_with(row[2..4]))
      is_elected = decided.any(((_, line)) => is_election(line))
      is_sitting = names.find(row[2]) is some(candidate) and sitting.has(candidate)
      expect row.ends_with("elected") == is_elected
      expect row.ends_with("eliminated") == losers.any(loser => names[loser] == row[2])
      expect row.ends_with("sitting") == (is_sitting and not is_elected)
    }
  }

  if not printed.contains("NO RESULT") {
    result = reasons.filter(((_, line)) => is_election(line)).map(((round, line)) => {
      kind = if sitting.has(candidate_named(line)) { "  sitting" } else { "  new" }
      "  {line[..1]}  in round {round}{if sitting.is_empty() { "" } else { kind }}\n"
    })

    expect printed.contains("\nElected\n{result.join("")}")
  }
}

test "the sheet says how many papers had each mismark" (setup: Setup, lines: List<Line>) {
  if setup.ballots(lines).is_empty() { return }
  var expected = Map<Text, Int>()
  for line in lines {
    for label in model.read_paper(line.ranks(), setup.standing().map(each => Int(each))).labels {
      expected.get_or_insert(label, 0) += line.voters
    }
  }

  rows = setup.printed_sheet(lines).split_text("\n\n").list()[2].lines()
  expect Map.of(rows, row => (copy row.cut_last(' ').0.trim(), last_figure(row))) == expected
}

test "the printed figures add up, and nobody holds less than nothing" (
  generated: Setup,
  lines: List<Line>,
) {
  setup = each(generated.plain(), generated)
  valid = setup.ballots(lines).size
  if valid == 0 { return }
  for round in read_back(setup.printed_sheet(lines)).rounds {
    expect round.votes.sum() + round.exhausted + round.lost == valid * 10.pow(setup.places)
    expect round.votes.all(votes => votes >= 0) and round.exhausted >= 0
  }
}

test "shuffling the ballots changes nothing on the sheet" (
  generated: Setup,
  lines: List<Line>,
  seed: u32,
) {
  setup = each(generated.plain(), generated)
  if setup.ballots(lines).is_empty() { return }
  var one_by_one = lines.flat_map(line => List.filled(line.voters, Line { ..line, voters: 1 }))
  var rng = random.new(seed)
  rng.shuffle(edit one_by_one)
  expect setup.printed_sheet(one_by_one) == setup.printed_sheet(lines)
}

// This is what a transferable vote is for. The voters need a little over their quotas, since
// rounding may take a fraction of a vote from them. It isn't promised of a recount, where a sitting
// member keeps a seat whatever the votes.
test "voters who rank a slate first win a seat for each quota that they make up" (
  generated: Setup,
  lines: List<Line>,
) {
  setup = Setup { ..generated.plain(), places: max(generated.places, 5), has_lot: true }
  ballots = setup.ballots(lines)
  if ballots.is_empty() { return }
  winners = read_back(setup.printed_sheet(lines)).winners
  quota = ballots.size / (setup.seats + 1) + 1
  for ballot in ballots {
    for size in 1..=ballot.size {
      slate = ballot[..size].sorted()
      voters = ballots.count(each => each.first_items(size).sorted() == slate)
      expect winners.count(winner => slate.has(winner)) >= min(size, (voters - 1) / quota)
    }
  }
}

// A very close count can turn on rounding without a warning, so the elections come from a fixed
// seed. The test checks that rounding did change some of them.
test "where few places change who wins a large count, the sheet warns" {
  (method, rounding) = (each(Method.all), each(Rounding.all))
  var rng = random.new(1), changed = 0
  for _ in 0..100 {
    lines = List.filled_by(300, _ => {
      var marks: List<Candidate> = List.filled_by(3, _ => rng.below(candidates))
      if rng.below(3) == 0 { marks[0] = 0 }  // A front runner has a surplus to round.
      Line { voters: 1 + rng.below(9), marks }
    })

    setup = Setup { seats: 2 + rng.below(2), method, rounding, ties: :lot, has_lot: true }
    winners = read_back(Setup { ..setup, places: 9 }.printed_sheet(lines)).winners
    for places in 1..=5 {
      printed = read_back(Setup { ..setup, places }.printed_sheet(lines))
      if printed.winners == winners { continue }
      expect printed.warning is not none
      changed += 1
    }
  }

  expect changed > 0
}

test "with no warning, rounding never loses or makes a whole vote in a round" (
  setup: Setup,
  lines: List<Line>,
) {
  if setup.ballots(lines).is_empty() { return }
  for places in 1..=3 {
    printed = read_back(Setup { ..setup, places }.printed_sheet(lines))
    if printed.warning is not none { continue }
    for at in 1..printed.rounds.size {
      expect (printed.rounds[at].lost - printed.rounds[at - 1].lost).abs() < 10.pow(places)
    }
  }
}

test "withdrawing candidates from outside the file reads it as if it had withdrawn them" (
  setup: Setup,
  lines: List<Line>,
  leaving: List<Candidate>,
) {
  also = leaving.first_items(3).map(each => Size(each))
  (header, some(rest)) = setup.file(lines).cut('\n') else panic("no header")
  edited = "{header}\n{also.map(each => "-{each + 1}\n").join("")}{rest}"
  expected = blt.parse(edited) catch problem {
    expect blt.parse(setup.file(lines), also) fails blt.Problem { line: none, .. }
    expect problem.message == "there are no valid ballots"
    return
  }

  expect blt.parse(setup.file(lines), also) == expected
}

// The test checks that each of a recount's own turns came up.
test "close recounts are decided and explained as the model does" {
  way = each_way_to_count()
  var rng = random.new(2), sheets = List<Text>()
  for lot_seed in 0..300 {
    lines = close_election(edit rng)
    setup = Setup {
      ..close_setup(edit rng, way, seats: (2, 5), lot_seed: lot_seed),
      members: List.filled_by(1 + rng.below(5), _ => rng.below(candidates)),
    }

    printed = setup.printed_sheet(lines)
    expect read_back(printed) == setup.modeled(lines)
    sheets.push(printed)
  }

  for words in ["keeps the seat", "of the newcomers", "a seat for everyone", "are tied"] {
    expect sheets.any(text => text.contains(words))
  }

  // Equal newcomers had a quota, and outnumbered the vacancies.
  expect not way.has_lot or sheets.any(text => {
    lines = text.lines()
    lines[1..].find_where(line => line.contains("By lot")) is some(at)
      and lines[at + 2].contains("reached the quota")
  })
}

// Recounts with each choice of sitting members, and checks what a recount promises. Returns how
// many of those recounts had to overrule the plain count.
fn check_every_recount(generated: Setup, lines: [Line]) -> Int {
  plain = generated.plain()
  plain_winners = read_back(plain.printed_sheet(lines)).winners
  everyone: List<Candidate> = List.filled_by(candidates, each => each)
  var overruled = 0
  for choice in 1..2.pow(candidates) {
    setup = Setup { ..plain, members: everyone.filter(each => ((choice >> each) & 1) == 1) }
    sitting = setup.sitting().map(member => Int(member))
    if sitting.size < setup.members.size { continue }  // The command would refuse these.

    printed = read_back(setup.printed_sheet(lines))
    for (_, line) in printed.reasons { expect losers_in(line).all(loser => not sitting.has(loser)) }

    are_elected_anyway = sitting.all(member => plain_winners.has(member))
    if are_elected_anyway { expect printed.winners == plain_winners }
    if printed.winners.is_empty() {
      expect not setup.has_lot
      continue
    }

    expect sitting.all(member => printed.winners.has(member))
    expect printed.winners.size == min(setup.seats, setup.standing().size)
    if not are_elected_anyway and not plain_winners.is_empty() { overruled += 1 }
  }

  overruled
}

test "a recount unseats nobody, and changes no result that unseats nobody" (
  setup: Setup,
  lines: List<Line>,
) {
  if setup.ballots(lines).is_empty() { return }
  _ = check_every_recount(setup, lines)
}

test "a recount keeps those promises in close elections, where ties and rounding decide" {
  way = each_way_to_count()
  var rng = random.new(3), overruled = 0
  for lot_seed in 0..40 {
    setup = close_setup(edit rng, way, seats: (2, 4), lot_seed: lot_seed)
    overruled += check_every_recount(setup, close_election(edit rng))
  }

  expect overruled > 0
}

// The test checks that groups came up, and so did zeros who were needed for the seats.
test "groups with no votes are eliminated and explained as the model does" {
  method = each(Method.all)
  var rng = random.new(4), sheets = List<Text>()
  for _ in 0..1000 {
    lines = lopsided_election(edit rng)
    setup = setup_dropping_zeros(edit rng, method)
    printed = setup.printed_sheet(lines)
    answer = read_back(printed)
    expect answer == setup.modeled(lines)
    for (round, line) in answer.reasons {
      losers = losers_in(line)
      expect losers.size <= 1 or losers.all(loser => answer.rounds[round - 1].votes[loser] == 0)
    }

    sheets.push(printed)
  }

  expect sheets.any(text => text.contains("have no votes") and text.contains("surplus"))
  expect sheets.any(text => text.contains("are tied on 0.0 votes"))
  expect sheets.any(text => text.contains("have no votes") and text.contains(" 0.0  sitting"))
}

// Eliminating someone who has no votes changes nobody's figures, so the others would follow them.
test "--drop-zeros changes no winner, whichever lot the count would have needed" {
  method = each(Method.all)
  var rng = random.new(5)
  for _ in 0..1000 {
    lines = lopsided_election(edit rng)
    setup = setup_dropping_zeros(edit rng, method)
    one_by_one = Setup { ..setup, drop_zeros: false }
    winners = read_back(setup.printed_sheet(lines)).winners
    if winners.is_empty() {
      expect one_by_one.printed_sheet(lines).contains("NO RESULT")
    } else {
      expect winners
        == read_back(Setup { ..one_by_one, has_lot: true }.printed_sheet(lines)).winners
    }
  }
}

test "a recount keeps its promises when groups are eliminated" {
  method = each(Method.all)
  var rng = random.new(6), overruled = 0
  for _ in 0..200 {
    lines = lopsided_election(edit rng)
    overruled += check_every_recount(setup_dropping_zeros(edit rng, method), lines)
  }

  expect overruled > 0
}

// Takes a sheet whose names are an @ and a letter, and returns what it should be if one of them had
// a comma or an "and". It finds the lists by their shape, whichever line they're on.
fn with_awkward_name(printed: Str, plain: Str, awkward: Str) -> Text {
  var expected = "", rest = printed
  while rest.find('@') is some(at) {
    expected += rest[..at]
    var list: List<Text> = [rest[at..at + 2]], end = at + 2
    while [", @", " and @"].first_where(joint => rest[end..].starts_with(joint)) is some(joint) {
      end += joint.size + 1
      list.push(rest[end - 2..end])
    }

    var written: Text = rest[at..end]
    if list.size > 1 and list.has(plain) {
      for name in list { written = written.replace(name, "\"{name}\"") }
    }

    expected += written.replace(plain, awkward)
    rest = rest[end..]
  }

  expected + rest
}

// The test checks that each kind of list came up.
test "a name with a comma or an and quotes every list that it's in, and changes nothing else" {
  (method, ending) = (each(Method.all), each(", Jo", " and Jo"))
  var rng = random.new(7), quoted = Set<Text>()
  for _ in 0..500 {
    setup = setup_dropping_zeros(edit rng, method)
    elections = [close_election(edit rng), lopsided_election(edit rng), two_step_tie(:backward)]
    lines = elections[rng.below(3)]
    file = setup.file(lines).replace("\n\"", "\n\"@")
    plain = "@{Char(names[rng.below(candidates)])}"
    printed = setup.sheet_for(file.replace(plain, plain + ending))

    // The tables are padded to fit the longer name.
    expect printed.words().list()
      == with_awkward_name(setup.sheet_for(file), plain, plain + ending).words().list()
    for line in printed.lines() {
      if line.has('"') { quoted.add(line) }
    }
  }

  kinds = [
    "Lot, most", "Sitting members", "the ballots of", "have no votes", "are tied", "The fewest: \"",
    "By lot among", "NO RESULT",
  ]

  expect kinds.filter(kind => not quoted.any(line => line.contains(kind))) == []
}
