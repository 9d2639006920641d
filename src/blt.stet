// Reads a ballot file in the BLT format, which README.md describes.
import unicode
import ./ballots { max_ballots }
import ./candidate_number
import ./election { Election, Seats }
import ./marks { Candidate, Mark, read_marks }
import ./papers { Papers }
import ./printable { why_unprintable, without_invisible }

// Why a file was refused. There's no line if the fault is in the file as a whole.
pub data Problem { line: Int?, message: Text }

// A withdrawal changes which papers are valid, so any that the file doesn't have are given here.
pub fn parse(input: [u8], also_withdrawn: [Candidate] = []) -> Election {
  claim if succeeds {
    is_legible(result.title) and every name in result.names { is_legible(name) }
  }

  var reader = Reader(input)
  (candidates, seats) = reader.read_header()
  var withdrawn = reader.read_withdrawals(candidates)
  withdrawn.extend(also_withdrawn)
  papers = reader.read_papers(candidates, withdrawn)
  names = reader.read_names(candidates)
  title = reader.read_quoted("the election's title")
  if reader.peek() is not none {
    fail reader.problem("nothing may follow the election's title")
  }

  ballots = papers.ballots()
  if ballots.total == 0 {
    fail Problem { line: none, message: "there are no valid ballots" }
  }

  Election { title, seats, names, withdrawn, ballots, papers: papers.total, flaws: papers.flaws }
}

// Reads only as far as the number of candidates.
pub fn number_of_candidates(input: [u8]) -> Size {
  var reader = Reader(input)
  reader.read_header().0
}

// It's one item, and a reader of the sheet can see it.
spec fn is_legible(text: Str) -> Bool {
  not has_two_items(text) and any char in text.char_list() {
    not char.is_space() and not unicode.is_default_ignorable(char)
  }
}

type Reader {
  lines: List<Str>,
  next: Size = 0,        // The index of the first line that hasn't been read.
  line_number: Int = 0,  // The line that was looked at last, which is the one that a problem is in.
}

fn Reader.new(input: [u8]) -> Reader {
  text = input.utf8() else fail Problem { line: none, message: "the file isn't UTF-8 text" }
  Reader { lines: text.lines() }
}

fn Reader.problem(self, message: Str) -> Problem { Problem { line: @line_number, message } }

// Returns the next line that isn't blank or a comment, and leaves it to be read. A line that begins
// with a quote keeps its comment, since only `read_quoted` can tell where that begins.
fn Reader.peek(edit self) -> Text? {
  while @lines.get(@next)?.trim() is some(line) {
    @line_number = @next + 1
    if line.starts_with("\"") { return line }
    end = line.find_or_end('#')
    @check_comment(line[end..])
    if end > 0 { return line[..end].trim() }
    @next += 1
  }

  none
}

fn Reader.read_line(edit self, expected: Str) -> Text {
  line = @peek() else fail Problem { line: none, message: "the file ends before {expected}" }
  @next += 1
  line
}

fn Reader.check_comment(self, comment: Str) {
  if comment.char_list().any(may_hide_lines) {
    fail @problem("a comment has a control character, or a line ending other than LF or CR LF")
  }
}

// A comment that runs on past another system's line ending, or into damage, may hold ballots.
fn may_hide_lines(char: Char) -> Bool {
  (char < ' ' and char != '\t') or char is '\u{7f}' | '\u{85}' | '\u{2028}' | '\u{2029}'
}

fn Reader.read_header(edit self) -> (Size, Seats) {
  line = @read_line("the numbers of candidates and seats")
  [some(candidates), some(seats)] = line.words().map(word => positive_number(word))
    else fail @problem("expected the numbers of candidates and seats, each at least 1, as in 5 2")

  (candidates, seats)
}

fn positive_number(word: Str) -> Size? {
  number = try word.parse_digits(10)
  if number >= 1 { Size.of(number) } else { none }
}

fn Reader.candidate(self, word: Str, candidates: Size) -> Candidate {
  candidate_number.parse(word, candidates)
    else fail @problem(candidate_number.refusal(word, candidates))
}

fn Reader.read_withdrawals(edit self, candidates: Size) -> Set<Candidate> {
  var withdrawn = Set<Candidate>()
  while @peek() is some(line) and line.starts_with("-") {
    for word in line.words() {
      number = word.strip_prefix("-")
        else fail @problem("expected only withdrawn candidates on this line, as in -2 -5")
      withdrawn.add(@candidate(number, candidates))
    }

    @next += 1
  }

  withdrawn
}

fn Reader.read_papers(edit self, candidates: Size, withdrawn: Set<Candidate>) -> Papers {
  var papers = Papers()
  loop {
    line = @read_line("the line with only 0 that ends the ballots")
    if line == "0" { return papers }
    words = line.words().list()
    size = positive_number(words[0])
      else fail @problem("expected a whole number of ballots, or only 0 to end the ballots")
    if words.last() != "0" { fail @problem("a line of ballots has to end with 0") }
    if size > max_ballots - papers.total {
      fail @problem("there are more than {max_ballots.with_commas()} ballots")
    }

    marks = words[1..words.size - 1].map(word => @mark(word, candidates))
    papers.add(read_marks(marks, withdrawn), size)
  }
}

fn Reader.mark(self, word: Str, candidates: Size) -> Mark {
  if word == "-" { return :skipped }
  if not word.has('=') { return :single(@candidate(word, candidates)) }
  marked = word.split('=').map(part => @candidate(part, candidates))
  if marked.all(candidate => candidate == marked[0]) { :single(marked[0]) } else { :overvote }
}

fn Reader.read_names(edit self, candidates: Size) -> List<Text> {
  claim if succeeds {
    every name in result { is_legible(name) }
  }

  var names = List<Text>(), keys = Set<Text>()
  for number in 1..=candidates {
    name = @read_quoted("the name of candidate {number}")
    key = comparison_key(name)
    if keys.has(key) { fail @problem("another candidate is also called \"{name}\"") }
    keys.add(key)
    names.push(name)
  }

  names
}

// Invisible characters go first, since one may be in the middle of a run of spaces.
fn comparison_key(name: Str) -> Text {
  visible = without_invisible(name)
  unicode.name_key(unicode.words(visible).join(" "))
}

fn Reader.read_quoted(edit self, expected: Str) -> Text {
  claim if succeeds { is_legible(result) }

  line = @read_line(expected)
  (quoted, comment) = split_quoted(line) else fail @wrong_quotes(line, expected)
  @check_comment(comment)
  text = unicode.trim(quoted)
  if why_unprintable(text) is some(reason) { fail @problem("{expected} {reason.complaint}") }
  if has_two_items(text) { fail @two_items(expected) }
  text
}

// Returns what's between a line's outer quotes, and its comment, or none if it breaks the rule.
fn split_quoted(line: Str) -> (Str, Str)? {
  rest = try line.strip_prefix("\"")
  end = try find_closing_quote(rest)
  (gap, comment) = unicode.split_prefix_where(rest[end + 1..], char => char.is_space())
  if not comment.is_empty() and not comment.starts_with("#") { return none }

  // In "Ann "#1" Lee", what looks like a comment may be the rest of the name.
  if gap.is_empty() and comment.has('"') { return none }
  (rest[..end], comment)
}

// Takes what follows the opening quote, and passes over any nicknames.
fn find_closing_quote(text: Str) -> Size? {
  var is_in_nickname = false
  for at, byte in text.bytes {
    if byte != '"' { continue }
    if not is_in_nickname and not starts_with_letter_or_digit(text[at + 1..]) { return at }
    is_in_nickname = not is_in_nickname
  }

  none
}

fn starts_with_letter_or_digit(text: Str) -> Bool {
  text.bytes.decode_char(0) is some((char, _))
    and (unicode.is_letter(char) or unicode.is_digit(char))
}

// Chooses the message for a line that `split_quoted` can't read.
fn Reader.wrong_quotes(self, line: Str, expected: Str) -> Problem {
  if not line.starts_with("\"") or line.count("\"") <= 2 {
    return @problem("expected {expected}, in double quotes")
  }

  if has_two_items(line[1..]) { return @two_items(expected) }
  @problem(
    "{expected} has a stray quote: use single or curly quotes inside it, "
      + "and put a space before any comment"
  )
}

fn Reader.two_items(self, expected: Str) -> Problem {
  @problem(
    "{expected} looks like two quoted items: give each its own line, "
      + `or write a party as in "Ann A (Green)"`
  )
}

// Takes text from after a line's opening quote. Two quotes with only spaces between them end one
// item and begin another.
fn has_two_items(text: Str) -> Bool {
  parts = text.split('"').list()
  parts.size > 2
    and parts[1..parts.size - 1].any(gap => not gap.is_empty() and unicode.trim(gap).is_empty())
}
