import random
import ./ballots { Bundle }

const club = """
  # Three stood for two seats, and Basil withdrew.
  3 2
  -2

  4 1 3 0  # Four voters put Ada first and Cy second.
  2 2 - 3 3 0
  3 3=3 1=2 0
  1 1=3 0
  5 0
  1 2 0
  0
  "Ada"
  "Basil"
  "Cy "Junior" Lee"
  "Club #1"
  """

fn refusal(text: Str) -> Text {
  _ = parse(text) catch problem {
    return if problem.line is some(line) { "{line}: {problem.message}" } else { problem.message }
  }

  "accepted"
}

test "a file with every part of the format" {
  election = parse(club)
  expect election.title == "Club #1"
  expect election.seats == 2
  expect election.names == ["Ada", "Basil", "Cy \"Junior\" Lee"]
  expect election.withdrawn == Set.of([1])
  expect election.papers == 16
  expect election.ballots.bundles
    == [Bundle { ranking: [0, 2], size: 4 }, Bundle { ranking: [2], size: 5 }]
  expect election.flaws == [5, 1, 1, 3, 2, 2]
}

test "a file from Windows reads the same" {
  expect parse("\u{feff}" + club.replace("\n", "\r\n")) == parse(club)
}

test "a file that's cut off anywhere is refused" {
  expect parse(club.bytes[..each(0..club.size)]) fails Problem { .. }
}

test "a file that's cut off in its title's nicknames is refused, unless a whole title is left" {
  title = `"The "Big" and "2nd" vote"`
  left = title[..each(1..title.size)]
  is_whole = [`"The "`, `"The "Big" and "`].has(left)
  expect (refusal(club.replace(`"Club #1"`, left)) == "accepted") == is_whole
}

test "a comment can't hide the ballots after it" {
  // The second box's lines end with CR alone, or a crash has left zeros in place of them.
  second_box = each("# Box 2\r9 2 0\r1 1 0\r", "# Box" + "\u{0}".repeat(14))
  expect refusal("2 1\n3 1 0\n{second_box}\n0\n\"Ada\"\n\"Bo\"\n\"Club\"")
    == "3: a comment has a control character, or a line ending other than LF or CR LF"
}

// Returns the club's file with a comment on every line, and another ending on some of them.
fn commented_club(ending: Str = "\n", first: Int = 0, last: Int = 0) -> Text {
  var text = ""
  for at, line in club.lines() {
    text += "{line} #\tchecked{if first <= at <= last { ending } else { "\n" }}"
  }

  text
}

// These are all of the line endings that Unicode has, and the one that a double conversion leaves.
test "however some of its lines end, a file is read whole or refused" {
  ending = each("\n", "\r\n", "\r\r\n", "\r", "\u{b}", "\u{c}", "\u{85}", "\u{2028}", "\u{2029}")
  lines = club.lines().size
  for first in 0..lines {
    for last in first..lines {
      file = commented_club(ending, first, last)
      if ending.ends_with("\n") or refusal(file) == "accepted" { expect parse(file) == parse(club) }
    }
  }
}

test "a file with zeros in place of any part is refused" {
  var input = commented_club().into_bytes()
  for at in each(0..input.size)..input.size {
    input[at] = 0
    expect parse(input) fails Problem { .. }
  }
}

test "a wrong header or withdrawal is refused" {
  expect refusal("") == "the file ends before the numbers of candidates and seats"
  expect refusal(each("3", "3 0", "0 1", "3 2 1", "3 x", "3 99999999999999999999"))
    == "1: expected the numbers of candidates and seats, each at least 1, as in 5 2"
  expect refusal("3 2\n-4") == "2: expected a candidate's number from 1 to 3, but found \"4\""
  expect refusal("3 2\n-1 2") == "2: expected only withdrawn candidates on this line, as in -2 -5"
}

test "a wrong line of ballots is refused" {
  expect refusal("3 2\n1 1 0\n" + each("0 1 0", "1.5 1 0", "-1 1 0", "\"Ada\""))
    == "3: expected a whole number of ballots, or only 0 to end the ballots"
  expect refusal("3 2\n" + each("1", "1 1 2")) == "2: a line of ballots has to end with 0"
  (ranks, culprit) = each(("4", "4"), ("1 0 2", "0"), ("1=4", "4"), ("1=", ""), ("1=2 x", "x"))
  expect refusal("3 2\n1 {ranks} 0")
    == "2: expected a candidate's number from 1 to 3, but found \"{culprit}\""
  expect refusal("3 2\n1000000000 1 0\n1 0") == "3: there are more than 1,000,000,000 ballots"
}

test "wrong names are refused" {
  start = "2 1\n1 1 0\n0\n\"Ada\"\n"
  expect refusal(start + "Bo") == "5: expected the name of candidate 2, in double quotes"
  expect refusal(start + "\" \"") == "5: the name of candidate 2 is blank"
  expect refusal(start + "\"B\u{1b}o\"") == "5: the name of candidate 2 has a control character"
  expect refusal(start + "\"ADA\"") == "5: another candidate is also called \"ADA\""
  expect refusal(start + "\"Bo\"") == "the file ends before the election's title"
  expect refusal(start + "\"Bo\"\n\"Club\"\n2 1") == "7: nothing may follow the election's title"
}

test "a # between a name's or a title's own quotes doesn't begin a comment" {
  election = parse("""
    2 1
    1 1 0
    0
    "Ann "No #1" Lee"
    "Bo"
    "Vote for the “#1 Fan” of 2026"
    """)

  expect election.names[0] == `Ann "No #1" Lee`
  expect election.title == `Vote for the “#1 Fan” of 2026`
}

// Makes a file in which this line is both the only candidate's name and the title.
fn file_naming(line: Str) -> Text { "1 1\n1 1 0\n0\n{line}\n{line}" }

const words: List<Text> = ["Ann", "#1", `"Ace"`, `"#1"`, `"the #1"`, `("#1")`]

const comments: List<Text> = [
  "",
  " # sitting",
  `  #known as "Al"`,
  `#known as "Al"`,
  ` # "#2" last year`,
  ` # 5'11"`,
]

const two_items =
  "looks like two quoted items: give each its own line, or write a party as in " + `"Ann A (Green)"`

const stray_quote =
  "has a stray quote: use single or curly quotes inside it, " + "and put a space before any comment"

test "a name or a title is read as it was written, unless a # touches a quote and hides another" {
  name = [each(words), each(words), each(words)].first_items(each(1..=3)).join(" ")
  comment = each(comments)
  file = file_naming("\"{name}\"{comment}")
  if name.contains(`" "`) {
    expect refusal(file) == "4: the name of candidate 1 {two_items}"
  } else if name.contains(`"#`) or comment == `#known as "Al"` {
    expect refusal(file) == "4: the name of candidate 1 {stray_quote}"
  } else {
    election = parse(file)
    expect election.names == [name] and election.title == name
  }
}

test "any two items on one line are refused, as a name or as the title" {
  items: List<Text> = words + ["", " ", "Ann A"]
  gap = each(" ", "   ", "\u{a0}", " \u{3000}")
  line = "\"{each(items)}\"{gap}\"{each(items)}\"{each(comments)}"
  start = "2 1\n1 1 0\n0\n\"Ada\"\n"
  expect refusal("{start}{line}\n\"Club\"") == "5: the name of candidate 2 {two_items}"
  expect refusal("{start}\"Bo\"\n{line}") == "6: the election's title {two_items}"
}

test "nicknames, and any quotes in a comment, don't make two items" {
  name = each(`Ann "Nan" Lee`, `Ann "Nan""Jo"`, `"Ann", "Bo"`, `"Ann" & "Bo"`, `"Nan"`)
  padding = each("", " ")
  election = parse(file_naming("\"{padding}{name}{padding}\"  # was \"Ann\" \"Green\""))
  expect election.names == [name] and election.title == name
}

test "a name with a lone quote, or one that begins no nickname, is refused" {
  name = each(`ש"ס`, `The 12" Party`, `Ann ""Nan""`, `Ann""Bo`, `Ann", "Bo`)
  comment = each("", " # sitting", "#sitting", ` # known as "Al"`)
  expect refusal(file_naming("\"{name}\"{comment}")) == "4: the name of candidate 1 {stray_quote}"
}

test "a letter or a digit in any script begins a nickname, and nothing else does" {
  for first in "zÉßЖשع李ひ𐐀7٣७３".chars {
    expect parse(file_naming("\"Ann \"{first}x\" Lee\"")).title == "Ann \"{first}x\" Lee"
  }

  for first in "#(_'.\\¿“²Ⅷ★ \u{a0}\u{301}\u{200b}".chars {
    expect refusal(file_naming("\"Ann \"{first}x\" Lee\""))
      == "4: the name of candidate 1 {stray_quote}"
  }
}

test "any white space may follow a name, and sets a comment off" {
  space = each("\t", "\u{a0}", " \u{3000} ")
  expect parse(file_naming("\"Ann\"{space}{each("", "# 5'11\"")}")).title == "Ann"
}

// Tries each quote as the last, and returns the names that README.md's rule allows. It knows only
// ASCII's letters and spaces.
fn readings(line: Str) -> List<Text> {
  var names = List<Text>()
  for end in 1..line.size {
    if line[end] != '"' { continue }
    (name, rest) = (line[1..end], line[end + 1..])
    parts = name.split('"').list()
    var are_nicknames = parts.size % 2 == 1
    for at in 1..parts.size by 2 {
      if parts[at].is_empty() or not parts[at][0].is_letter() { are_nicknames = false }
    }

    is_comment = rest.trim().starts_with("#") and (rest.starts_with(" ") or not rest.has('"'))
    if are_nicknames and (rest.is_blank() or is_comment) { names.push(name.trim()) }
  }

  names.filter(name => not name.is_empty() and not name.words().list().join(" ").contains(`" "`))
}

// Returns every line of up to this many characters after its opening quote.
fn every_line(size: Int) -> List<Text> {
  if size == 0 { return ["\""] }
  shorter = every_line(size - 1)
  ["\""] + shorter.flat_map(line => `"a #,`.char_list().map(char => "{line}{char}"))
}

test "every short line is read whole by the rule, or refused with its number" {
  is_title = each(false, true)
  for line in every_line(7) {
    (last_lines, number) = if is_title { ("\"Bo\"\n{line}", 5) } else { ("{line}\n\"Club\"", 4) }
    file = "1 1\n1 1 0\n0\n{last_lines}"
    expected = readings(line)
    if expected.is_empty() {
      expect refusal(file).starts_with("{number}: ")
    } else {
      election = parse(file)
      expect expected == [if is_title { election.title } else { election.names[0] }]
    }
  }
}

// Unicode's Default_Ignorable_Code_Point ranges, written out so as not to rely on the library.
const ignorable_ranges: List<(u32, u32)> = [
  (0xad, 0xad),
  (0x34f, 0x34f),
  (0x61c, 0x61c),
  (0x115f, 0x1160),
  (0x17b4, 0x17b5),
  (0x180b, 0x180f),
  (0x200b, 0x200f),
  (0x202a, 0x202e),
  (0x2060, 0x206f),
  (0x3164, 0x3164),
  (0xfe00, 0xfe0f),
  (0xfeff, 0xfeff),
  (0xffa0, 0xffa0),
  (0xfff0, 0xfff8),
  (0x1bca0, 0x1bca3),
  (0x1d173, 0x1d17a),
  (0xe0000, 0xe0fff),
]

fn invisible_chars() -> List<Char> {
  var chars = List<Char>()
  for (first, last) in ignorable_ranges {
    for code in first..=last { chars.push(Char.of(code) else panic("it's a character")) }
  }

  chars
}

fn is_direction_mark(char: Char) -> Bool {
  char is '\u{61c}' | '\u{200e}' | '\u{200f}' | '\u{202a}'..='\u{202e}' | '\u{2066}'..='\u{2069}'
}

fn file_with_names(first: Str, second: Str, title: Str = "Club") -> Text {
  "2 1\n1 1 0\n0\n\"{first}\"\n\"{second}\"\n\"{title}\""
}

test "a name or a title with only invisible characters and white space is blank" {
  for char in invisible_chars() {
    for blank in ["{char}", " {char}\u{a0}\t\u{200d} "] {
      expect refusal(file_with_names("Ada", blank)) == "5: the name of candidate 2 is blank"
      expect refusal(file_with_names("Ada", "Bo", blank)) == "6: the election's title is blank"
    }
  }
}

test "names that differ only by invisible characters and case are the same" {
  (before, after) = each(("", "Zoé"), ("", " ZOÉ"), ("z", "oé"), ("Zoe", "\u{301}"), ("Zoé ", ""))
  for char in invisible_chars().filter(char => not is_direction_mark(char)) {
    name = "{before}{char}{after}"
    expect refusal(file_with_names("Zoé", name)) == "5: another candidate is also called \"{name}\""
    expect refusal(file_with_names(name, "Zoé")) == "5: another candidate is also called \"Zoé\""
  }
}

// Unicode's White_Space characters, less those that a name can't hold.
const spaces = " \u{a0}\u{1680}\u{2000}\u{2001}\u{2002}\u{2003}\u{2004}\u{2005}\u{2006}\u{2007}"
  + "\u{2008}\u{2009}\u{200a}\u{202f}\u{205f}\u{3000}"

// Writes these words in any case, with any runs of spaces between them, and invisible characters
// here and there.
fn disguised(name: Str, edit rng: random.Rng) -> Text {
  var written = ""
  for char in name.chars {
    for _ in 0..if char == ' ' { 1 + rng.below(3) } else { 1 } {
      options = if char == ' ' { spaces } else { "{char}{char.lower_ascii()}" }
      written.push_char(options.char_list()[rng.below(options.char_count())])
      written += ["", "", "\u{200b}", "\u{ad}", "\u{feff}"][rng.below(5)]
    }
  }

  written
}

test "however names are written, they're refused just when they read the same" (seed: u32) {
  var rng = random.new(seed)
  alike = ["BO LEE", "BOLEE", "B OLEE", "BO L EE", "BO-LEE", "LEE BO"]
  for first in alike {
    for last in alike {
      names: List<Text> = [disguised(first, edit rng), "Ada", disguised(last, edit rng)]
      file = "3 1\n1 1 0\n0\n{names.map(name => "\"{name}\"\n").join("")}\"Club\""
      if first == last {
        expect refusal(file) == "6: another candidate is also called \"{names[2]}\""
      } else {
        expect parse(file).names == names
      }
    }
  }
}

test "a visible name keeps its invisible characters, but may not have a direction mark" {
  for char in invisible_chars() {
    name = "{char}Zo{char}é{char}"
    file = file_with_names(name, "Zoe", name)
    if is_direction_mark(char) {
      expect refusal(file) == "4: the name of candidate 1 has a control character"
    } else {
      election = parse(file)
      expect election.names == [name, "Zoe"] and election.title == name
    }
  }
}

test "a file with nothing to count is refused" {
  expect refusal("1 1\n3 0\n0\n\"Ada\"\n\"Club\"") == "there are no valid ballots"
  expect parse([0xff]) fails Problem { message: "the file isn't UTF-8 text", .. }
}

test "a damaged byte never causes a panic" (position: u16, byte: u8) {
  var input = copy club.bytes
  input[Int(position) % input.size] = byte
  _ = parse(input) catch Problem { .. } {}
}
