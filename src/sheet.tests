import ./blt
import ./precision { Precision }
import ./tabulate { tabulate }
import ./testing/samples { sample }
import ./ties { TieBreaker }

fn sheet_for(
  file: [u8],
  method: Method,
  lot: List<Candidate>? = none,
  precision: Precision? = none,
) -> Text {
  election = blt.parse(file)
  breaker = TieBreaker { rule: :backward, lot }
  rules = Rules { method, precision: precision else method.usual_precision, breaker }
  write(election, rules, tabulate(election, rules))
}

test "the example's sheet under Gregory rules" {
  expect sheet_for(sample("club.blt"), :gregory) == sample("club.gregory.txt")
}

// Makes a file for one seat and five candidates.
fn file_with_ballots(lines: Str) -> Text {
  "5 1\n{lines}\n0\n\"Ada\"\n\"Bo\"\n\"Cy\"\n\"Dee\"\n\"Eli\"\n\"Club\""
}

// Eli's ballot brings Ada level with Bo and Cy, who have been level all along.
const three_way_tie = file_with_ballots("2 1 0\n3 2 0\n3 3 0\n4 4 0\n1 5 1 0")

test "a tie's reason gives the earlier round and its figures" {
  expect sheet_for(three_way_tie, :gregory).contains("""
      Ada, Bo and Cy are tied on 3.00000 votes.
        In round 1, Ada had 2.00000, Bo had 3.00000 and Cy had 3.00000. The fewest: Ada.
      Ada has the fewest votes, and is eliminated.
    """)
}

test "a tie's reason says when the lot decided, and the sheet gives the lot" {
  text = sheet_for(three_way_tie, :gregory, lot: [4, 2, 3, 1, 0])
  expect text.contains("Lot, most favored first  Eli, Cy, Dee, Bo and Ada\n")
  expect text.contains("""
      Bo and Cy are tied on 3.00000 votes.
        By lot among Bo and Cy: Bo.
      Bo has the fewest votes, and is eliminated.
    """)
}

test "a sheet that stops for a lot declares no result" {
  expect sheet_for(three_way_tie, :gregory).ends_with("""
      Bo and Cy are tied on 3.00000 votes.

    NO RESULT: only a lot can separate Bo and Cy.

    """)
}

test "withdrawals and seats that can't be filled are reported" {
  text = sheet_for("2 3\n-1\n1 2 0\n0\n\"Ada\"\n\"Bo\"\n\"Club\"", :gregory)
  expect text.contains("Withdrawn       Ada\n")
  expect text.ends_with("  Bo  in round 1\n\nToo few candidates stood to fill 2 more seats.\n")
}

test "a sheet ends with the warning exactly when it has too few places, by either method" {
  (method, title) = each((Method.gregory, "Gregory"), (Method.meek, "Meek"))
  (rounding, needed) = (each(Rounding.all), each(1..=9))

  // Ada has a surplus either way, but it only has to move if there's a second seat.
  (seats, last_winner) = each((1, "Ada"), (2, "Bo"))

  // These are the fewest and the most valid ballots that need that many places.
  valid = each(if needed == 1 { 1 } else { 10.pow(needed - 1) + 1 }, 10.pow(needed))
  file = "3 {seats}\n{valid} 1 2 0\n0\n\"Ada\"\n\"Bo\"\n\"Cy\"\n\"Club\""
  warning = "\nWARNING: rounding may have changed the result. "
    + "A {title} count of {valid} valid ballots needs --places {needed} or more.\n"
  for places in 1..=9 {
    text = sheet_for(file, method, lot: [0, 1, 2], precision: Precision { places, rounding })
    result = text.cut_text("\nElected\n").1?.cut_text(last_winner).1
    expect result?.cut('\n').1
      == if places < needed and (method == :meek or seats == 2) { warning } else { "" }
  }
}

test "the warning follows the seats that couldn't be filled" {
  precision = Precision { places: 1, rounding: :up }
  expect sheet_for("1 2\n11 1 0\n0\n\"Ada\"\n\"Club\"", :meek, precision: precision)
    .contains("\nToo few candidates stood to fill 1 more seat.\n\nWARNING: ")
}

test "a winner whose name begins with U+FEFF is declared by that name" {
  text = sheet_for("1 1\n1 1 0\n0\n\"\u{feff}Ada\"\n\"Club\"", :gregory)
  expect text.ends_with("\nElected\n  \u{feff}Ada  in round 1\n")
}

test "wherever the sheet has a name or the title, it has their invisible characters too" {
  (method, lot): (Method, List<Candidate>?) = (each(Method.all), each(none, [4, 2, 3, 1, 0]))
  char = each("\u{ad}", "\u{200b}", "\u{200c}", "\u{200d}", "\u{2060}", "\u{fe0f}", "\u{feff}")
  var file = three_way_tie, expected = sheet_for(three_way_tie, method, lot)
  for name in ["Ada", "Bo", "Cy", "Dee", "Eli", "Club"] {
    written = "{char}{name[..1]}{char}{name[1..]}{char}"
    file = file.replace(name, written)
    expected = expected.replace(name, written)
  }

  // The padding may differ, since a terminal gives a soft hyphen a column.
  expect sheet_for(file, method, lot).words().list() == expected.words().list()
}

test "a list is quoted just when one of its names has a comma, or an and between spaces" {
  (name, is_quoted) = each(
    ("Lee, Ann", true),
    ("Lee,Ann", true),
    ("Lee \"Nan\", Ann", true),
    ("Al and Jo", true),
    ("Al\u{a0}and\u{3000}Jo", true),
    ("Al and\u{200b} Jo", true),
    ("Sandy Rand Jr", false),
    ("Al And Jo", false),
    ("Al-and-Jo", false),
    ("and Jo", false),
    ("Al and", false),
    ("Ann \"Nan\" Lee", false),
  )

  text = sheet_for(three_way_tie.replace("Dee", name), :gregory, lot: [4, 2, 3, 1, 0])
  lot = if is_quoted {
    "\"Eli\", \"Cy\", \"{name}\", \"Bo\" and \"Ada\""
  } else {
    "Eli, Cy, {name}, Bo and Ada"
  }

  expect text.contains("Lot, most favored first  {lot}\n")
  expect text.contains("\n  Ada, Bo and Cy are tied on 3.00000 votes.\n")
}

test "the withdrawn are quoted as any list is, but not if there's just one" {
  (withdrawn, row) = each(("-1", "Lee, Ann"), ("-1 -2", "\"Lee, Ann\" and \"Bo\""))
  file = file_with_ballots("{withdrawn}\n1 3 0").replace("Ada", "Lee, Ann")
  expect sheet_for(file, :gregory).contains("Withdrawn       {row}\n")
}
