// Reads a printed sheet back, in the form that the model answers in.
import ./model { Answer, Figures, names }

// Returns the figures on a line, in units.
pub fn figures(line: Str) -> List<Int> {
  line.words().filter_map(word => word.replace(".", "").to_int())
}

pub fn last_figure(line: Str) -> Int { figures(line).last() else panic("no figure") }

pub fn candidate_named(line: Str) -> Int { names.find(line.trim()[0]) else panic("no name") }

pub fn read_back(text: Str) -> Answer {
  var answer = Answer {}, quota = 0
  for block in text.split_text("\n\n") {
    lines = block.lines()
    if block.starts_with("Round") {
      quota = last_figure(lines[lines.size - 1])
      for line in lines[..lines.size - 1] { answer.transfers.push(line.trim()) }
    }

    if block.starts_with("Elected") { answer.winners = lines[1..].map(candidate_named).sorted() }
    if block.starts_with("WARNING") { answer.warning = block }
    if block.starts_with("  Candidate") {
      var votes = List.filled(names.size, 0)
      for line in lines[1..lines.size - 3] { votes[candidate_named(line)] = last_figure(line) }
      exhausted = last_figure(lines[lines.size - 3])
      answer.rounds.push(Figures {
        quota,
        votes,
        exhausted,
        lost: last_figure(lines[lines.size - 2]),
      })
    } else if block.starts_with("  ") or block.starts_with("NO RESULT") {
      for line in lines { answer.reasons.push((answer.rounds.size, line.trim())) }
    }
  }

  answer
}

pub fn is_election(line: Str) -> Bool {
  line.contains("is elected") or line.contains("keeps the seat")
}

// Returns those whom this line eliminates.
pub fn losers_in(line: Str) -> List<Int> {
  if line.contains("is eliminated") { return [candidate_named(line)] }
  group = line.strip_suffix(" have no votes, and are eliminated together.") else return []
  group.words().filter(word => word != "and").map(candidate_named)
}
