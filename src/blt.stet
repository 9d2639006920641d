// Reads a ballot file in the BLT format, which README.md describes.
import ./ballots { max_ballots }
import ./candidate_number
import ./election { Election, Seats }
import ./marks { Candidate, Mark, read_marks }
import ./names { BadName, is_legible }
import ./papers { Papers }

// Why a file was refused. There's no line if the fault is in the file as a whole.
pub data Problem { line: Int?, message: Text }

// A withdrawal changes which papers are valid, so any that the file doesn't have are given here.
pub fn parse(input: [u8], also_withdrawn: [Candidate] = []) -> Election {
  claim if succeeds {
    is_legible(result.title) and every name in result.names { is_legible(name) }
  }

  var reader = Reader(input)
  (candidates, seats) = reader.read_header()
  var withdrawn = reader.read_withdrawals(candidates)
  withdrawn.extend(also_withdrawn)
  papers = reader.read_papers(candidates, withdrawn)
  names = reader.read_names(candidates)
  title = reader.read_name("the election's title")
  if reader.peek() is not none {
    fail reader.problem("nothing may follow the election's title")
  }

  ballots = papers.ballots()
  if ballots.total == 0 {
    fail Problem { line: none, message: "there are no valid ballots" }
  }

  Election { title, seats, names, withdrawn, ballots, papers: papers.total, flaws: papers.flaws }
}

// Reads only as far as the number of candidates.
pub fn number_of_candidates(input: [u8]) -> Size {
  var reader = Reader(input)
  reader.read_header().0
}

type Reader {
  lines: List<Str>,
  next: Size = 0,        // The index of the first line that hasn't been read.
  line_number: Int = 0,  // The line that was looked at last, which is the one that a problem is in.
}

fn Reader.new(input: [u8]) -> Reader {
  text = input.utf8() else fail Problem { line: none, message: "the file isn't UTF-8 text" }
  Reader { lines: text.lines() }
}

fn Reader.problem(self, message: Str) -> Problem { Problem { line: @line_number, message } }

// Returns the next line that isn't blank or a comment, and leaves it to be read. Its comment is cut
// off, unless that has to be left to `read_name`.
fn Reader.peek(edit self) -> Text? {
  while @lines.get(@next)?.trim() is some(line) {
    @line_number = @next + 1
    if names.is_quoted(line) { return line }
    end = line.find_or_end('#')
    @check_comment(line[end..])
    if end > 0 { return line[..end].trim() }
    @next += 1
  }

  none
}

fn Reader.read_line(edit self, expected: Str) -> Text {
  line = @peek() else fail Problem { line: none, message: "the file ends before {expected}" }
  @next += 1
  line
}

fn Reader.check_comment(self, comment: Str) {
  if comment.char_list().any(may_hide_lines) {
    fail @problem("a comment has a control character, or a line ending other than LF or CR LF")
  }
}

// A comment that runs on past another system's line ending, or into damage, may hold ballots.
fn may_hide_lines(char: Char) -> Bool {
  (char < ' ' and char != '\t') or char is '\u{7f}' | '\u{85}' | '\u{2028}' | '\u{2029}'
}

fn Reader.read_header(edit self) -> (Size, Seats) {
  line = @read_line("the numbers of candidates and seats")
  [some(candidates), some(seats)] = line.words().map(word => positive_number(word))
    else fail @problem("expected the numbers of candidates and seats, each at least 1, as in 5 2")

  (candidates, seats)
}

fn positive_number(word: Str) -> Size? {
  number = try word.parse_digits(10)
  if number >= 1 { Size.of(number) } else { none }
}

fn Reader.candidate(self, word: Str, candidates: Size) -> Candidate {
  candidate_number.parse(word, candidates)
    else fail @problem(candidate_number.refusal(word, candidates))
}

fn Reader.read_withdrawals(edit self, candidates: Size) -> Set<Candidate> {
  var withdrawn = Set<Candidate>()
  while @peek() is some(line) and line.starts_with("-") {
    for word in line.words() {
      number = word.strip_prefix("-")
        else fail @problem("expected only withdrawn candidates on this line, as in -2 -5")
      withdrawn.add(@candidate(number, candidates))
    }

    @next += 1
  }

  withdrawn
}

fn Reader.read_papers(edit self, candidates: Size, withdrawn: Set<Candidate>) -> Papers {
  var papers = Papers()
  loop {
    line = @read_line("the line with only 0 that ends the ballots")
    if line == "0" { return papers }
    words = line.words().list()
    size = positive_number(words[0])
      else fail @problem("expected a whole number of ballots, or only 0 to end the ballots")
    if words.last() != "0" { fail @problem("a line of ballots has to end with 0") }
    if size > max_ballots - papers.total {
      fail @problem("there are more than {max_ballots.with_commas()} ballots")
    }

    marks = words[1..words.size - 1].map(word => @mark(word, candidates))
    papers.add(read_marks(marks, withdrawn), size)
  }
}

fn Reader.mark(self, word: Str, candidates: Size) -> Mark {
  if word == "-" { return :skipped }
  if not word.has('=') { return :single(@candidate(word, candidates)) }
  marked = word.split('=').map(part => @candidate(part, candidates))
  if marked.all(candidate => candidate == marked[0]) { :single(marked[0]) } else { :overvote }
}

fn Reader.read_names(edit self, candidates: Size) -> List<Text> {
  claim if succeeds {
    every name in result { is_legible(name) }
  }

  var found = List<Text>(), keys = Set<Text>()
  for number in 1..=candidates {
    name = @read_name("the name of candidate {number}")
    key = names.comparison_key(name)
    if keys.has(key) { fail @problem("another candidate is also called \"{name}\"") }
    keys.add(key)
    found.push(name)
  }

  found
}

fn Reader.read_name(edit self, expected: Str) -> Text {
  claim if succeeds { is_legible(result) }

  line = @read_line(expected)
  {
    (quoted, comment) = names.split_line(line)
    @check_comment(comment)
    names.parse(quoted)
  } catch BadName(fault) {
    fail @problem(fault.message(expected))
  }
}
