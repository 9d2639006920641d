// Reads a ballot file in the BLT format, which README.md describes.
import unicode
import ./ballots { max_ballots }
import ./election { Election, Seats }
import ./invisible { looks_blank, without_invisible }
import ./marks { Candidate, Mark, read_marks }
import ./papers { Papers }

// Why a file was refused. There's no line if the fault is in the file as a whole.
pub data Problem { line: Int?, message: Text }

// A withdrawal changes which papers are valid, so any that the file doesn't have are given here.
pub fn parse(input: [u8], also_withdrawn: [Candidate] = []) -> Election {
  claim if succeeds {
    is_legible(result.title) and every name in result.names { is_legible(name) }
  }

  var reader = Reader(input)
  (candidates, seats) = reader.read_header()
  var withdrawn = reader.read_withdrawals(candidates)
  withdrawn.extend(also_withdrawn)
  papers = reader.read_papers(candidates, withdrawn)
  names = reader.read_names(candidates)
  title = reader.read_quoted("the election's title")
  if reader.peek() is not none {
    fail reader.problem("nothing may follow the election's title")
  }

  ballots = papers.ballots()
  if ballots.total == 0 {
    fail Problem { line: none, message: "there are no valid ballots" }
  }

  Election { title, seats, names, withdrawn, ballots, papers: papers.total, flaws: papers.flaws }
}

// Reads only as far as the number of candidates.
pub fn number_of_candidates(input: [u8]) -> Size {
  var reader = Reader(input)
  reader.read_header().0
}

// It's one item, and a reader of the sheet can see it.
spec fn is_legible(text: Str) -> Bool {
  not has_two_items(text) and any char in text.char_list() {
    not char.is_space() and not unicode.is_default_ignorable(char)
  }
}

type Reader {
  lines: List<Str>,
  next: Size = 0,        // The index of the first line that hasn't been read.
  line_number: Int = 0,  // The line that was looked at last, which is the one that a problem is in.
}

fn Reader.new(input: [u8]) -> Reader {
  text = input.utf8() else fail Problem { line: none, message: "the file isn't UTF-8 text" }
  Reader { lines: text.lines() }
}

fn Reader.problem(self, message: Str) -> Problem { Problem { line: @line_number, message } }

// Returns the next line that isn't blank or a comment, and leaves it to be read.
fn Reader.peek(edit self) -> Text? {
  while @lines.get(@next) is some(line) {
    @line_number = @next + 1
    (content, comment) = @split_comment(line.trim())
    if comment.char_list().any(may_hide_lines) {
      fail @problem("a comment has a control character, or a line ending other than LF or CR LF")
    }

    if not content.is_empty() { return content.trim() }
    @next += 1
  }

  none
}

fn Reader.read_line(edit self, expected: Str) -> Text {
  line = @peek() else fail Problem { line: none, message: "the file ends before {expected}" }
  @next += 1
  line
}

fn Reader.split_comment(self, line: Str) -> (Str, Str) {
  end = if line.starts_with("\"") { @end_of_quoted(line) } else { line.find_or_end('#') }
  (line[..end], line[end..])
}

// A name may have quotes and # of its own, so several quotes may look like its last. Then it ends
// at the first of them that makes a pair.
fn Reader.end_of_quoted(self, line: Str) -> Size {
  var ends = List<Size>(), is_paired = false
  for at in 1..line.size {
    if line[at] != '"' { continue }
    is_paired = not is_paired
    if not may_be_last_quote(line, at) { continue }
    if is_paired { return at + 1 }
    ends.push(at + 1)
  }

  if ends.size > 1 {
    fail @problem("the quotes don't show where a comment begins, so give it a line of its own")
  }

  ends.first() else line.size
}

// Only a comment may follow the last quote. The second quote of "Ann "#1" Lee" begins a word, so
// its # isn't one.
fn may_be_last_quote(line: Str, at: Size) -> Bool {
  rest = line[at + 1..]
  begins_word = at == 1 or line[at - 1] is ' ' | '(' | '[' | '/' | '-'
  if rest.starts_with("#") { return not begins_word }
  rest.is_empty() or rest.trim_start().starts_with("#")
}

// A comment that runs on past another system's line ending, or into damage, may hold ballots.
fn may_hide_lines(char: Char) -> Bool {
  (char < ' ' and char != '\t') or char is '\u{7f}' | '\u{85}' | '\u{2028}' | '\u{2029}'
}

fn Reader.read_header(edit self) -> (Size, Seats) {
  line = @read_line("the numbers of candidates and seats")
  [some(candidates), some(seats)] = line.words().map(word => positive_number(word))
    else fail @problem("expected the numbers of candidates and seats, each at least 1, as in 5 2")

  (candidates, seats)
}

fn positive_number(word: Str) -> Size? {
  number = try word.parse_digits(10)
  if number >= 1 { Size.of(number) } else { none }
}

fn Reader.candidate(self, word: Str, candidates: Size) -> Candidate {
  if positive_number(word) is some(number) and number <= candidates { return number - 1 }
  fail @problem("expected a candidate's number from 1 to {candidates}, but found \"{word}\"")
}

fn Reader.read_withdrawals(edit self, candidates: Size) -> Set<Candidate> {
  var withdrawn = Set<Candidate>()
  while @peek() is some(line) and line.starts_with("-") {
    for word in line.words() {
      number = word.strip_prefix("-")
        else fail @problem("expected only withdrawn candidates on this line, as in -2 -5")
      withdrawn.add(@candidate(number, candidates))
    }

    @next += 1
  }

  withdrawn
}

fn Reader.read_papers(edit self, candidates: Size, withdrawn: Set<Candidate>) -> Papers {
  var papers = Papers()
  loop {
    line = @read_line("the line with only 0 that ends the ballots")
    if line == "0" { return papers }
    words = line.words().list()
    size = positive_number(words[0])
      else fail @problem("expected a whole number of ballots, or only 0 to end the ballots")
    if words.last() != "0" { fail @problem("a line of ballots has to end with 0") }
    if size > max_ballots - papers.total {
      fail @problem("there are more than {max_ballots.with_commas()} ballots")
    }

    marks = words[1..words.size - 1].map(word => @mark(word, candidates))
    papers.add(read_marks(marks, withdrawn), size)
  }
}

fn Reader.mark(self, word: Str, candidates: Size) -> Mark {
  if word == "-" { return :skipped }
  if not word.has('=') { return :single(@candidate(word, candidates)) }
  marked = word.split('=').map(part => @candidate(part, candidates))
  if marked.all(candidate => candidate == marked[0]) { :single(marked[0]) } else { :overvote }
}

fn Reader.read_names(edit self, candidates: Size) -> List<Text> {
  claim if succeeds {
    every name in result { is_legible(name) }
  }

  var names = List<Text>(), keys = Set<Text>()
  for number in 1..=candidates {
    name = @read_quoted("the name of candidate {number}")
    key = unicode.name_key(without_invisible(name))
    if keys.has(key) { fail @problem("another candidate is also called \"{name}\"") }
    keys.add(key)
    names.push(name)
  }

  names
}

fn Reader.read_quoted(edit self, expected: Str) -> Text {
  claim if succeeds { is_legible(result) }

  line = @read_line(expected)
  quoted = line.strip_prefix("\"")?.strip_suffix("\"")
    else fail @problem("expected {expected}, in double quotes")
  text = unicode.trim(quoted)
  if looks_blank(text) { fail @problem("{expected} is blank") }

  // Such a character could make the count sheet show something that it doesn't say.
  if text.char_list().any(char => char.is_unsafe_to_print()) {
    fail @problem("{expected} has a control character")
  }

  if has_two_items(text) {
    fail @problem(
      "{expected} looks like two quoted items: give each its own line, "
        + `or write a party as in "Ann A (Green)"`
    )
  }

  text
}

// Takes what's inside a line's outer quotes. Two quotes with only spaces between them end one item
// and begin another.
fn has_two_items(text: Str) -> Bool {
  parts = text.split('"').list()
  parts.size > 2
    and parts[1..parts.size - 1].any(gap => not gap.is_empty() and unicode.trim(gap).is_empty())
}
