// Writes the count sheet, and holds its wording.
import unicode
import ./count { Count, Decision, Status }
import ./election { Election }
import ./marks { Candidate, Flaw }
import ./precision { Rounding }
import ./printable { without_invisible }
import ./round { Settling, Surplus, Tally }
import ./tabulate { Method, Outcome, Rules, first_statuses }
import ./ties { Extreme, NeedsLot, Tie, TieRule }

pub fn write(election: Election, rules: Rules, outcome: Outcome) -> Text {
  sheet = Sheet { election, rules, count: outcome.count }
  var blocks: List<Text> = ["{election.title}\n", sheet.rules_table(), sheet.papers_table()]
  blocks.append(sheet.rounds())
  blocks.push(if outcome.needs_lot is some(tie) { sheet.no_result(tie) } else { sheet.result() })
  if sheet.warning() is some(warning) { blocks.push(warning) }
  blocks.join("\n")
}

type Sheet { election: read Election, rules: read Rules, count: read Count }

// `lines` would take a U+FEFF that begins a name for a byte order mark, and drop it.
fn indented(text: Str) -> Text {
  text.split('\n').filter(line => not line.is_empty()).map(line => "  {line}\n").join("")
}

// Joins items as a sentence does, as in "Ada, Bo and Cy".
fn listed(items: [Text]) -> Text {
  if items.size <= 1 { return items.join("") }
  "{items[..items.size - 1].join(", ")} and {items[items.size - 1]}"
}

// Such a name has one of the joints that `listed` puts between items.
fn looks_like_a_list(name: Str) -> Bool {
  visible = without_invisible(name)
  words = unicode.split_where(visible, char => char.is_space())
  name.has(',') or (words.size > 2 and words[1..words.size - 1].has("and"))
}

fn Sheet.name(self, candidate: Candidate) -> Text { @election.names[candidate] }

fn Sheet.names(self, candidates: [Candidate]) -> Text {
  names = candidates.map(each => @name(each))
  needs_quotes = names.size > 1 and names.any(name => looks_like_a_list(name))
  listed(if needs_quotes { names.map(name => "\"{name}\"") } else { names })
}

fn Sheet.is_recount(self) -> Bool { not @rules.sitting.is_empty() }

fn Sheet.amount(self, units: Int) -> Text { @rules.precision.format(units) }

fn Sheet.rules_table(self) -> Text {
  precision = @rules.precision
  var rows: List<List<Text>> = [
    ["Method", method_in_rules_table(@rules.method)],
    ["Seats", "{@election.seats}"],
    ["Decimal places", "{precision.places}"],
    ["Rounding", rounding_in_rules_table(precision.rounding)],
  ]

  if @rules.drop_zeros { rows.push(["With no votes", "eliminated together"]) }
  rows.push(["Ties", ties_in_rules_table(@rules.breaker.rule)])
  if @rules.seed is some(seed) { rows.push(["Seed of the lot", "\"{seed}\""]) }
  if @rules.breaker.lot is some(lot) { rows.push(["Lot, most favored first", @names(lot)]) }
  if not @election.withdrawn.is_empty() {
    rows.push(["Withdrawn", @names(@count.with_status(:withdrawn))])
  }

  if @is_recount() {
    rows.push(["Sitting members", @names(@rules.sitting.keys().sorted())])
  }

  unicode.format_table(rows, [])
}

table method_in_rules_table(method: Method) -> Str {
  :gregory => "weighted inclusive Gregory"
  :meek    => "Meek"
}

table rounding_in_rules_table(rounding: Rounding) -> Str {
  :down    => "down"
  :up      => "up"
  :nearest => "to the nearest, with halves going up"
}

table ties_in_rules_table(rule: TieRule) -> Str {
  :backward => "by earlier rounds, the latest first, and then by lot"
  :forward  => "by earlier rounds, the earliest first, and then by lot"
  :lot      => "by lot"
}

fn Sheet.papers_table(self) -> Text {
  var rows: List<List<Text>> = [
    ["Ballots cast", "{@election.papers}"],
    ["Valid ballots", "{@election.ballots.total}"],
  ]

  for at, papers in @election.flaws {
    if papers > 0 { rows.push([flaw_in_papers_table(Flaw.all[at]), "{papers}"]) }
  }

  unicode.format_table(rows, [:left, :right])
}

table flaw_in_papers_table(flaw: Flaw) -> Str {
  :blank              => "Rejected: no candidate is marked"
  :overvote_first     => "Rejected: an overvote comes before any usable preference"
  :only_withdrawn     => "Rejected: only withdrawn candidates are marked"
  :overvote_later     => "Valid, but counted only as far as an overvote"
  :skipped_rank       => "Valid, with a skipped rank closed up"
  :repeated_candidate => "Valid, with a repeated candidate ignored"
}

// Returns the blocks of every round. A table shows the statuses after its own round's decisions.
fn Sheet.rounds(self) -> List<Text> {
  var blocks = List<Text>(), statuses = first_statuses(@election)
  for round in 0..@count.rounds.size {
    decisions = @count.decisions.filter(decision => decision.round == round)
    replay(decisions, edit statuses)
    blocks.push(@round_heading(round))
    blocks.push(indented(@round_table(round, statuses)))
    if not decisions.is_empty() { blocks.push(indented(@decisions(decisions))) }
  }

  blocks
}

fn replay(decisions: [Decision], edit statuses: List<Status>) {
  for decision in decisions {
    if decision.action.status is some(status) { statuses[decision.choice.candidate] = status }
  }
}

fn Sheet.round_heading(self, round: Size) -> Text {
  (title, details) = match @count.rounds[round].transfer {
    :first_preferences => ("first preferences", "")
    :elimination(losers) => ("the ballots of {@names(losers)} move on", "")
    :surplus(surplus) => ("the surplus of {@name(surplus.winner)} moves on", @surplus(surplus))
    :settling(settling) => if settling.eliminated.is_empty() {
      ("the winners' surpluses move on", @settling(settling))
    } else {
      ("the ballots of {@names(settling.eliminated)} move on", @settling(settling))
    }
  }

  quota = "Quota: {@amount(@count.rounds[round].quota)}\n"
  "Round {round + 1}: {title}\n{indented(details + quota)}"
}

fn Sheet.surplus(self, surplus: Surplus) -> Text {
  var text = "Surplus: {@amount(surplus.amount)} of {@amount(surplus.held)} votes\n"
  for each in surplus.revaluations {
    ballots = each.ballots.with_noun("ballot")
    text += "Value of {ballots}: {@amount(each.before)} each, now {@amount(each.after)}\n"
  }

  text
}

fn Sheet.settling(self, settling: Settling) -> Text {
  if settling.fractions.is_empty() { return "" }
  var text = "Settled after {settling.adjustments.with_noun("adjustment")}\n"
  for (winner, fraction) in settling.fractions {
    text += "Fraction that {@name(winner)} keeps: {@amount(fraction)}\n"
  }

  text
}

fn total_of(tally: Tally) -> Int { tally.votes.sum() + tally.exhausted + tally.lost }

fn Sheet.round_table(self, round: Size, statuses: [Status]) -> Text {
  now = @count.rounds[round].tally
  before = @count.rounds[max(round - 1, 0)].tally  // The first round shows no changes.
  var rows: List<List<Text>> = [["Candidate", "Change", "Votes"]]
  for candidate, status in statuses {
    if status == :withdrawn { continue }
    var row = @row(@name(candidate), before.votes[candidate], now.votes[candidate])
    if status != :continuing {
      row.push(status.name)
    } else if @rules.sitting.has(candidate) {
      row.push("sitting")
    }

    rows.push(row)
  }

  rows.push(@row("(no preference left)", before.exhausted, now.exhausted))
  rows.push(@row("(lost to rounding)", before.lost, now.lost))
  rows.push(@row("(total)", total_of(before), total_of(now)))
  unicode.format_table(rows, [:left, :right, :right])
}

fn Sheet.row(self, label: Str, before: Int, now: Int) -> List<Text> {
  sign = if now > before { "+" } else { "" }
  change = if now == before { "" } else { "{sign}{@amount(now - before)}" }
  [label, change, @amount(now)]
}

fn Sheet.decisions(self, decisions: [Decision]) -> Text {
  var text = ""
  for alike in decisions.chunks_by(decision => decision.action) {
    text += match alike[0].action {
      :elect_with_quota => @line_for_each(alike, "has reached the quota, and is elected")
      :elect_to_last_seats =>
        @line_for_each(alike, "is elected, since there's a seat for everyone who's left")
      :keep_seat => @line_for_each(alike, "is a sitting member, and keeps the seat")
      :pass_surplus => @line_for_each(alike, "has the largest surplus, which moves on next")
      :eliminate if @is_recount() =>
        @line_for_each(alike, "has the fewest votes of the newcomers, and is eliminated")
      :eliminate => @line_for_each(alike, "has the fewest votes, and is eliminated")
      :eliminate_together => @line_for_all(alike, "have no votes, and are eliminated together")
    }
  }

  text
}

fn Sheet.line_for_each(self, decisions: [Decision], words: Str) -> Text {
  decisions.map(each => "{@tie_behind(each)}{@name(each.choice.candidate)} {words}.\n").join("")
}

fn Sheet.line_for_all(self, decisions: [Decision], words: Str) -> Text {
  "{@names(decisions.map(each => each.choice.candidate))} {words}.\n"
}

// Says how the decision's tie was broken, if it had one.
fn Sheet.tie_behind(self, decision: Decision) -> Text {
  tie = decision.choice.tie else return ""
  extreme: Extreme = if decision.action == :eliminate { :fewest } else { :most }
  text = @tie(tie, extreme, decision.round)
  if tie.left().size <= 1 { return text }
  text + "  By lot among {@names(tie.left())}: {@name(decision.choice.candidate)}.\n"
}

// Says who was tied, and what each earlier round that told them apart showed.
fn Sheet.tie(self, tie: Tie, extreme: Extreme, round: Size) -> Text {
  votes = @amount(@count.rounds[round].tally.votes[tie.tied[0]])
  var text = "{@names(tie.tied)} are tied on {votes} votes.\n", compared = tie.tied
  for comparison in tie.comparisons {
    earlier = @count.rounds[comparison.round].tally.votes
    figures = listed(compared.map(each => "{@name(each)} had {@amount(earlier[each])}"))
    text += "  In round {comparison.round + 1}, {figures}. "
    text += "The {extreme.name}: {@names(comparison.left)}.\n"
    compared = comparison.left
  }

  text
}

fn Sheet.result(self) -> Text {
  var rows = List<List<Text>>()
  for decision in @count.decisions {
    if decision.action.status == :elected {
      winner = decision.choice.candidate
      var row: List<Text> = [@name(winner), "in round {decision.round + 1}"]
      if @is_recount() {
        row.push(if @rules.sitting.has(winner) { "sitting" } else { "new" })
      }

      rows.push(row)
    }
  }

  var text = "Elected\n{indented(unicode.format_table(rows, []))}"
  unfilled = @count.terms.seats - @count.seats_to_fill
  if unfilled > 0 {
    text += "\nToo few candidates stood to fill {unfilled.with_noun("more seat")}.\n"
  }

  text
}

fn Sheet.no_result(self, needs_lot: NeedsLot) -> Text {
  tie = @tie(needs_lot.tie, needs_lot.extreme, @count.rounds.size - 1)
  "{indented(tie)}\nNO RESULT: only a lot can separate {@names(needs_lot.tie.left())}.\n"
}

fn Sheet.warning(self) -> Text? {
  ballots = @election.ballots.total
  places = try @rules.places_needed(ballots, @count.rounds)
  "WARNING: rounding may have changed the result. A {method_in_warning(@rules.method)} count of "
    + "{ballots} valid ballots needs --places {places} or more.\n"
}

table method_in_warning(method: Method) -> Str {
  :gregory => "Gregory"
  :meek    => "Meek"
}
