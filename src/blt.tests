import ./ballots { Bundle }

const club = """
  # Three stood for two seats, and Basil withdrew.
  3 2
  -2

  4 1 3 0  # Four voters put Ada first and Cy second.
  2 2 - 3 3 0
  3 3=3 1=2 0
  1 1=3 0
  5 0
  1 2 0
  0
  "Ada"
  "Basil"
  "Cy "Junior" Lee"
  "Club #1"
  """

pub fn refusal(text: Str) -> Text {
  _ = parse(text) catch problem {
    return if problem.line is some(line) { "{line}: {problem.message}" } else { problem.message }
  }

  "accepted"
}

test "a file with every part of the format" {
  election = parse(club)
  expect election.title == "Club #1"
  expect election.seats == 2
  expect election.names == ["Ada", "Basil", "Cy \"Junior\" Lee"]
  expect election.withdrawn == Set.of([1])
  expect election.papers == 16
  expect election.ballots.bundles
    == [Bundle { ranking: [0, 2], size: 4 }, Bundle { ranking: [2], size: 5 }]
  expect election.flaws == [5, 1, 1, 3, 2, 2]
}

test "a file from Windows reads the same" {
  expect parse("\u{feff}" + club.replace("\n", "\r\n")) == parse(club)
}

test "a file that's cut off anywhere is refused" {
  expect parse(club.bytes[..each(0..club.size)]) fails Problem { .. }
}

test "a file that's cut off in its title's nicknames is refused, unless a whole title is left" {
  title = `"The "Big" and "2nd" vote"`
  left = title[..each(1..title.size)]
  is_whole = [`"The "`, `"The "Big" and "`].has(left)
  expect (refusal(club.replace(`"Club #1"`, left)) == "accepted") == is_whole
}

test "a comment can't hide the ballots after it" {
  // The second box's lines end with CR alone, or a crash has left zeros in place of them.
  second_box = each("# Box 2\r9 2 0\r1 1 0\r", "# Box" + "\u{0}".repeat(14))
  expect refusal("2 1\n3 1 0\n{second_box}\n0\n\"Ada\"\n\"Bo\"\n\"Club\"")
    == "3: a comment has a control character, or a line ending other than LF or CR LF"
}

// Returns the club's file with a comment on every line, and another ending on some of them.
fn commented_club(ending: Str = "\n", first: Int = 0, last: Int = 0) -> Text {
  var text = ""
  for at, line in club.lines() {
    text += "{line} #\tchecked{if first <= at <= last { ending } else { "\n" }}"
  }

  text
}

// These are all of the line endings that Unicode has, and the one that a double conversion leaves.
test "however some of its lines end, a file is read whole or refused" {
  ending = each("\n", "\r\n", "\r\r\n", "\r", "\u{b}", "\u{c}", "\u{85}", "\u{2028}", "\u{2029}")
  lines = club.lines().size
  for first in 0..lines {
    for last in first..lines {
      file = commented_club(ending, first, last)
      if ending.ends_with("\n") or refusal(file) == "accepted" { expect parse(file) == parse(club) }
    }
  }
}

test "a file with zeros in place of any part is refused" {
  var input = commented_club().into_bytes()
  for at in each(0..input.size)..input.size {
    input[at] = 0
    expect parse(input) fails Problem { .. }
  }
}

test "a wrong header or withdrawal is refused" {
  expect refusal("") == "the file ends before the numbers of candidates and seats"
  expect refusal(each("3", "3 0", "0 1", "3 2 1", "3 x", "3 99999999999999999999"))
    == "1: expected the numbers of candidates and seats, each at least 1, as in 5 2"
  expect refusal("3 2\n-4") == "2: expected a candidate's number from 1 to 3, but found \"4\""
  expect refusal("3 2\n-1 2") == "2: expected only withdrawn candidates on this line, as in -2 -5"
}

test "a wrong line of ballots is refused" {
  expect refusal("3 2\n1 1 0\n" + each("0 1 0", "1.5 1 0", "-1 1 0", "\"Ada\""))
    == "3: expected a whole number of ballots, or only 0 to end the ballots"
  expect refusal("3 2\n" + each("1", "1 1 2")) == "2: a line of ballots has to end with 0"
  (ranks, culprit) = each(("4", "4"), ("1 0 2", "0"), ("1=4", "4"), ("1=", ""), ("1=2 x", "x"))
  expect refusal("3 2\n1 {ranks} 0")
    == "2: expected a candidate's number from 1 to 3, but found \"{culprit}\""
  expect refusal("3 2\n1000000000 1 0\n1 0") == "3: there are more than 1,000,000,000 ballots"
}

test "a file with nothing to count is refused" {
  expect refusal("1 1\n3 0\n0\n\"Ada\"\n\"Club\"") == "there are no valid ballots"
  expect parse([0xff]) fails Problem { message: "the file isn't UTF-8 text", .. }
}

test "a damaged byte never causes a panic" (position: u16, byte: u8) {
  var input = copy club.bytes
  input[Int(position) % input.size] = byte
  _ = parse(input) catch Problem { .. } {}
}
