// Runs the command on names that are hard to read from a file, or to show on a sheet.
import server/scenarios { CommandResult, run_command }
import ../main { with_tool }
import ../testing/samples { sample }

test "two quoted items on a line aren't counted as one name" with scenarios {
  with_tool(() => {
    names = each(
      "\"Ann A\" \"Green\"\n\"Bo B\" \"Red\"\n\"Board\"",
      "\"Ann\" \"Bo\"\n\"Board\"\n\"Source\"",
    )
    stderr = "tally: -:5: the name of candidate 1 looks like two quoted items: give each its own "
      + "line, or write a party as in \"Ann A (Green)\"\n"
    expect run_command("--method gregory -", input: "2 1\n3 1 0\n2 2 0\n0\n{names}\n")
      == CommandResult { exit_code: 1, stderr }
  })
}

test "nicknames and comments are told from the end of a name" with scenarios {
  with_tool(() => {
    input = sample("quoted_names.blt")
    expect run_command("--method gregory --places 1 -", input: input)
      == CommandResult { stdout: sample("quoted_names.txt") }
  })
}

test "a line whose quotes could be misread is refused, with its number" with scenarios {
  with_tool(() => {
    (lines, number) = each(
      ([`"Ann "# 5'11"`, `"Bo"`, `"Club"`], 5),
      ([`"Bo"`, `"Ann \"#1\" Lee"`, `"Club"`], 6),
      ([`"Ann","Bo"`, `"Club"`, `"Source"`], 5),
      ([`"Ann"`, `"Bo"`, `"The "Big"`], 7),
      ([`"Ann "#1" Lee"`, `"Bo"`, `"Club"`], 5),
      ([`"Ann""Bo"`, `"Club"`, `"Source"`], 5),
    )

    ran = run_command("--method gregory -", input: "2 1\n2 1 0\n3 2 0\n0\n{lines.join("\n")}\n")
    expect ran.exit_code == 1 and ran.stdout == ""
    expect ran.stderr.starts_with("tally: -:{number}: ")
  })
}

test "a stray quote is refused with advice" with scenarios {
  with_tool(() => {
    input = "2 1\n2 1 0\n3 2 0\n0\n\"Ann\"\n\"The 12\" Party\"\n\"Club\"\n"
    stderr = "tally: -:6: the name of candidate 2 has a stray quote: use single or curly quotes "
      + "inside it, and put a space before any comment\n"
    expect run_command("--method gregory -", input: input) == CommandResult { exit_code: 1, stderr }
  })
}

test "a name that can't be seen, or told from another, is refused" with scenarios {
  with_tool(() => {
    start = "2 1\n3 1 0\n2 2 0\n0\n"
    input = "{start}\"{each("\u{200b}", "\u{200b} \u{3164}")}\"\n\"Bo\"\n\"Board\"\n"
    expect run_command("--method gregory -", input: input)
      == CommandResult { exit_code: 1, stderr: "tally: -:5: the name of candidate 1 is blank\n" }

    ran = run_command("--method gregory -", input: "{start}\"Bo\"\n\"bo\u{200b}\"\n\"Board\"\n")
    expect ran.exit_code == 1 and ran.stdout == ""
    expect ran.stderr.starts_with("tally: -:6: another candidate is also called ")
  })
}

test "names that differ only in the kind or length of a space are refused" with scenarios {
  with_tool(() => {
    second = each("Bo\u{a0}Lee", "Bo  Lee", "Bo\u{a0} Lee")
    input = "2 1\n2 1 0\n3 2 0\n0\n\"Bo Lee\"\n\"{second}\"\n\"Club\"\n"
    ran = run_command("--method gregory -", input: input)
    expect ran.exit_code == 1 and ran.stdout == ""
    expect ran.stderr.starts_with("tally: -:6: another candidate is also called ")
  })
}

test "case follows Unicode's default rules, and not Turkish ones" with scenarios {
  with_tool(() => {
    expect run_command("--method meek --places 1 --lot 3,2,1 -", input: sample("turkish_names.blt"))
      == CommandResult { stdout: sample("turkish_names.txt") }
  })
}

test "lists can be read when surnames come first" with scenarios {
  with_tool(() => {
    input = sample("surnames_first.blt")
    expect run_command("--method gregory --places 2 --lot 3,1,2,4,5,6 -", input: input)
      == CommandResult { stdout: sample("surnames_first.txt") }
  })
}
