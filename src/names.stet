// The rules for a candidate's name: how it's quoted, what it may hold, and when two are the same.
// The election's title is read as a name is.
import unicode
import ./printable { Unprintable, why_unprintable, without_invisible }

pub type BadName = not_quoted | stray_quote | two_items | unprintable(Unprintable)

// The subject says which name it is, as in "the name of candidate 2".
pub fn BadName.message(self, subject: Str) -> Text {
  match self {
    :not_quoted => "expected {subject}, in double quotes"
    :stray_quote => "{subject} has a stray quote: use single or curly quotes inside it, "
      + "and put a space before any comment"
    :two_items => "{subject} looks like two quoted items: give each its own line, "
      + `or write a party as in "Ann A (Green)"`
    :unprintable(reason) => "{subject} {reason.complaint}"
  }
}

// On such a line a # may be part of the name, so only `split_line` can tell where a comment begins.
pub fn is_quoted(line: Str) -> Bool { line.starts_with("\"") }

// This is README.md's rule for quotes. Returns what's between the outer quotes, and the comment.
pub fn split_line(line: Str) -> (Str, Str) {
  rest = line.strip_prefix("\"") else fail BadName.not_quoted
  end = find_closing_quote(rest) else fail likeliest_mistake(rest)
  (gap, comment) = unicode.split_prefix_where(rest[end + 1..], char => char.is_space())
  if not comment.is_empty() and not comment.starts_with("#") { fail likeliest_mistake(rest) }

  // In "Ann "#1" Lee", what looks like a comment may be the rest of the name.
  if gap.is_empty() and comment.has('"') { fail likeliest_mistake(rest) }
  (rest[..end], comment)
}

// Takes what follows the opening quote, and passes over any nicknames.
fn find_closing_quote(rest: Str) -> Size? {
  var is_in_nickname = false
  for at, byte in rest.bytes {
    if byte != '"' { continue }
    if not is_in_nickname and not starts_with_letter_or_digit(rest[at + 1..]) { return at }
    is_in_nickname = not is_in_nickname
  }

  none
}

fn starts_with_letter_or_digit(text: Str) -> Bool {
  text.bytes.decode_char(0) is some((char, _))
    and (unicode.is_letter(char) or unicode.is_digit(char))
}

// Takes what follows the opening quote of a line that's refused, and only chooses its message.
fn likeliest_mistake(rest: Str) -> BadName {
  // The closing quote accounts for one, so with fewer than two there's none inside the name.
  if rest.count("\"") < 2 { return :not_quoted }
  if has_gap_between_quotes(rest) { :two_items } else { :stray_quote }
}

// Takes what `split_line` found between the outer quotes, and returns the name for the sheet.
pub fn parse(quoted: Str) -> Text {
  claim if succeeds { is_legible(result) }

  name = unicode.trim(quoted)
  if why_unprintable(name) is some(reason) { fail BadName.unprintable(reason) }

  // `split_line` takes the quotes in "Ann "A" "Green"" for two nicknames.
  if has_gap_between_quotes(name) { fail BadName.two_items }
  name
}

// It's one item, and a reader of the sheet can see it.
pub spec fn is_legible(name: Str) -> Bool {
  not has_gap_between_quotes(name) and any char in name.char_list() {
    not char.is_space() and not unicode.is_default_ignorable(char)
  }
}

// Looks anywhere in the text for two quotes that have spaces between them, and nothing else.
fn has_gap_between_quotes(text: Str) -> Bool {
  parts = text.split('"').list()
  parts.size > 2
    and parts[1..parts.size - 1].any(gap => not gap.is_empty() and unicode.trim(gap).is_empty())
}

// Two names are the same if their keys are. Invisible characters go first, since one may be in the
// middle of a run of spaces.
pub fn comparison_key(name: Str) -> Text {
  visible = without_invisible(name)
  unicode.name_key(unicode.words(visible).join(" "))
}
