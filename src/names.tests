// These tests read whole files, so they check each message and its line's number too.
import random
import ./blt { refusal }

test "wrong names are refused" {
  start = "2 1\n1 1 0\n0\n\"Ada\"\n"
  expect refusal(start + "Bo") == "5: expected the name of candidate 2, in double quotes"
  expect refusal(start + "\" \"") == "5: the name of candidate 2 is blank"
  expect refusal(start + "\"B\u{1b}o\"") == "5: the name of candidate 2 has a control character"
  expect refusal(start + "\"ADA\"") == "5: another candidate is also called \"ADA\""
  expect refusal(start + "\"Bo\"") == "the file ends before the election's title"
  expect refusal(start + "\"Bo\"\n\"Club\"\n2 1") == "7: nothing may follow the election's title"
}

test "a # between a name's or a title's own quotes doesn't begin a comment" {
  election = blt.parse("""
    2 1
    1 1 0
    0
    "Ann "No #1" Lee"
    "Bo"
    "Vote for the “#1 Fan” of 2026"
    """)

  expect election.names[0] == `Ann "No #1" Lee`
  expect election.title == `Vote for the “#1 Fan” of 2026`
}

// Makes a file in which this line is both the only candidate's name and the title.
fn file_naming(line: Str) -> Text { "1 1\n1 1 0\n0\n{line}\n{line}" }

const words: List<Text> = ["Ann", "#1", `"Ace"`, `"#1"`, `"the #1"`, `("#1")`]

const comments: List<Text> = [
  "",
  " # sitting",
  `  #known as "Al"`,
  `#known as "Al"`,
  ` # "#2" last year`,
  ` # 5'11"`,
]

const two_items =
  "looks like two quoted items: give each its own line, or write a party as in " + `"Ann A (Green)"`

const stray_quote =
  "has a stray quote: use single or curly quotes inside it, " + "and put a space before any comment"

test "a name or a title is read as it was written, unless a # touches a quote and hides another" {
  name = [each(words), each(words), each(words)].first_items(each(1..=3)).join(" ")
  comment = each(comments)
  file = file_naming("\"{name}\"{comment}")
  if name.contains(`" "`) {
    expect refusal(file) == "4: the name of candidate 1 {two_items}"
  } else if name.contains(`"#`) or comment == `#known as "Al"` {
    expect refusal(file) == "4: the name of candidate 1 {stray_quote}"
  } else {
    election = blt.parse(file)
    expect election.names == [name] and election.title == name
  }
}

test "any two items on one line are refused, as a name or as the title" {
  items: List<Text> = words + ["", " ", "Ann A"]
  gap = each(" ", "   ", "\u{a0}", " \u{3000}")
  line = "\"{each(items)}\"{gap}\"{each(items)}\"{each(comments)}"
  start = "2 1\n1 1 0\n0\n\"Ada\"\n"
  expect refusal("{start}{line}\n\"Club\"") == "5: the name of candidate 2 {two_items}"
  expect refusal("{start}\"Bo\"\n{line}") == "6: the election's title {two_items}"
}

test "nicknames, and any quotes in a comment, don't make two items" {
  name = each(`Ann "Nan" Lee`, `Ann "Nan""Jo"`, `"Ann", "Bo"`, `"Ann" & "Bo"`, `"Nan"`)
  padding = each("", " ")
  election = blt.parse(file_naming("\"{padding}{name}{padding}\"  # was \"Ann\" \"Green\""))
  expect election.names == [name] and election.title == name
}

test "a name with a lone quote, or one that begins no nickname, is refused" {
  name = each(`ש"ס`, `The 12" Party`, `Ann ""Nan""`, `Ann""Bo`, `Ann", "Bo`)
  comment = each("", " # sitting", "#sitting", ` # known as "Al"`)
  expect refusal(file_naming("\"{name}\"{comment}")) == "4: the name of candidate 1 {stray_quote}"
}

test "a letter or a digit in any script begins a nickname, and nothing else does" {
  for first in "zÉßЖשع李ひ𐐀7٣७３".chars {
    expect blt.parse(file_naming("\"Ann \"{first}x\" Lee\"")).title == "Ann \"{first}x\" Lee"
  }

  for first in "#(_'.\\¿“²Ⅷ★ \u{a0}\u{301}\u{200b}".chars {
    expect refusal(file_naming("\"Ann \"{first}x\" Lee\""))
      == "4: the name of candidate 1 {stray_quote}"
  }
}

test "any white space may follow a name, and sets a comment off" {
  space = each("\t", "\u{a0}", " \u{3000} ")
  expect blt.parse(file_naming("\"Ann\"{space}{each("", "# 5'11\"")}")).title == "Ann"
}

// Tries each quote as the last, and returns the names that README.md's rule allows. It knows only
// ASCII's letters and spaces.
fn readings(line: Str) -> List<Text> {
  var names = List<Text>()
  for end in 1..line.size {
    if line[end] != '"' { continue }
    (name, rest) = (line[1..end], line[end + 1..])
    parts = name.split('"').list()
    var are_nicknames = parts.size % 2 == 1
    for at in 1..parts.size by 2 {
      if parts[at].is_empty() or not parts[at][0].is_letter() { are_nicknames = false }
    }

    is_comment = rest.trim().starts_with("#") and (rest.starts_with(" ") or not rest.has('"'))
    if are_nicknames and (rest.is_blank() or is_comment) { names.push(name.trim()) }
  }

  names.filter(name => not name.is_empty() and not name.words().list().join(" ").contains(`" "`))
}

// Returns every line of up to this many characters after its opening quote.
fn every_line(size: Int) -> List<Text> {
  if size == 0 { return ["\""] }
  shorter = every_line(size - 1)
  ["\""] + shorter.flat_map(line => `"a #,`.char_list().map(char => "{line}{char}"))
}

test "every short line is read whole by the rule, or refused with its number" {
  is_title = each(false, true)
  for line in every_line(7) {
    (last_lines, number) = if is_title { ("\"Bo\"\n{line}", 5) } else { ("{line}\n\"Club\"", 4) }
    file = "1 1\n1 1 0\n0\n{last_lines}"
    expected = readings(line)
    if expected.is_empty() {
      expect refusal(file).starts_with("{number}: ")
    } else {
      election = blt.parse(file)
      expect expected == [if is_title { election.title } else { election.names[0] }]
    }
  }
}

// Unicode's Default_Ignorable_Code_Point ranges, written out so as not to rely on the library.
const ignorable_ranges: List<(u32, u32)> = [
  (0xad, 0xad),
  (0x34f, 0x34f),
  (0x61c, 0x61c),
  (0x115f, 0x1160),
  (0x17b4, 0x17b5),
  (0x180b, 0x180f),
  (0x200b, 0x200f),
  (0x202a, 0x202e),
  (0x2060, 0x206f),
  (0x3164, 0x3164),
  (0xfe00, 0xfe0f),
  (0xfeff, 0xfeff),
  (0xffa0, 0xffa0),
  (0xfff0, 0xfff8),
  (0x1bca0, 0x1bca3),
  (0x1d173, 0x1d17a),
  (0xe0000, 0xe0fff),
]

fn invisible_chars() -> List<Char> {
  var chars = List<Char>()
  for (first, last) in ignorable_ranges {
    for code in first..=last { chars.push(Char.of(code) else panic("it's a character")) }
  }

  chars
}

fn is_direction_mark(char: Char) -> Bool {
  char is '\u{61c}' | '\u{200e}' | '\u{200f}' | '\u{202a}'..='\u{202e}' | '\u{2066}'..='\u{2069}'
}

fn file_with_names(first: Str, second: Str, title: Str = "Club") -> Text {
  "2 1\n1 1 0\n0\n\"{first}\"\n\"{second}\"\n\"{title}\""
}

test "a name or a title with only invisible characters and white space is blank" {
  for char in invisible_chars() {
    for blank in ["{char}", " {char}\u{a0}\t\u{200d} "] {
      expect refusal(file_with_names("Ada", blank)) == "5: the name of candidate 2 is blank"
      expect refusal(file_with_names("Ada", "Bo", blank)) == "6: the election's title is blank"
    }
  }
}

test "names that differ only by invisible characters and case are the same" {
  (before, after) = each(("", "Zoé"), ("", " ZOÉ"), ("z", "oé"), ("Zoe", "\u{301}"), ("Zoé ", ""))
  for char in invisible_chars().filter(char => not is_direction_mark(char)) {
    name = "{before}{char}{after}"
    expect refusal(file_with_names("Zoé", name)) == "5: another candidate is also called \"{name}\""
    expect refusal(file_with_names(name, "Zoé")) == "5: another candidate is also called \"Zoé\""
  }
}

// Unicode's White_Space characters, less those that a name can't hold.
const spaces = " \u{a0}\u{1680}\u{2000}\u{2001}\u{2002}\u{2003}\u{2004}\u{2005}\u{2006}\u{2007}"
  + "\u{2008}\u{2009}\u{200a}\u{202f}\u{205f}\u{3000}"

// Writes these words in any case, with any runs of spaces between them, and invisible characters
// here and there.
fn disguised(name: Str, edit rng: random.Rng) -> Text {
  var written = ""
  for char in name.chars {
    for _ in 0..if char == ' ' { 1 + rng.below(3) } else { 1 } {
      options = if char == ' ' { spaces } else { "{char}{char.lower_ascii()}" }
      written.push_char(options.char_list()[rng.below(options.char_count())])
      written += ["", "", "\u{200b}", "\u{ad}", "\u{feff}"][rng.below(5)]
    }
  }

  written
}

test "however names are written, they're refused just when they read the same" (seed: u32) {
  var rng = random.new(seed)
  alike = ["BO LEE", "BOLEE", "B OLEE", "BO L EE", "BO-LEE", "LEE BO"]
  for first in alike {
    for last in alike {
      names: List<Text> = [disguised(first, edit rng), "Ada", disguised(last, edit rng)]
      file = "3 1\n1 1 0\n0\n{names.map(name => "\"{name}\"\n").join("")}\"Club\""
      if first == last {
        expect refusal(file) == "6: another candidate is also called \"{names[2]}\""
      } else {
        expect blt.parse(file).names == names
      }
    }
  }
}

test "a visible name keeps its invisible characters, but may not have a direction mark" {
  for char in invisible_chars() {
    name = "{char}Zo{char}é{char}"
    file = file_with_names(name, "Zoe", name)
    if is_direction_mark(char) {
      expect refusal(file) == "4: the name of candidate 1 has a control character"
    } else {
      election = blt.parse(file)
      expect election.names == [name, "Zoe"] and election.title == name
    }
  }
}
