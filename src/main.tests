// These tests run the real main on a simulated machine.
import server/scenarios { CommandResult, run_command, start_command }
import ./testing/samples { sample }

const club = sample("club.blt")
const allotment = sample("allotment.blt")
const level = "2 1\n1 1 0\n1 2 0\n0\n\"Ada\"\n\"Bo\"\n\"Club\"\n"

fn with_tool(scene: fn()) {
  files = [
    ("allotment.blt", allotment),
    ("club.blt", club),
    ("level.blt", level),
    ("wrong.blt", "2 1\n1 3 0\n"),
  ]

  scenarios.run(main, autostart: false, files: files.map(x => (x.0, x.1.bytes)), scene)
}

test "a file or standard input is counted" with scenarios {
  with_tool(() => {
    expect run_command("--method gregory club.blt")
      == CommandResult { stdout: sample("club.gregory.txt") }
    expect run_command("--method gregory -", input: club)
      == CommandResult { stdout: sample("club.gregory.txt") }
  })
}

test "the example's sheet under Meek rules" with scenarios {
  with_tool(() => {
    expect run_command("--method meek --seed 4162 club.blt")
      == CommandResult { stdout: sample("club.meek.txt") }
  })
}

test "the officials choose the places, the rounding and the rule for ties" with scenarios {
  with_tool(() => {
    ran = run_command("--method gregory --places 2 --rounding up --ties forward club.blt")
    expect ran.exit_code == 0
    expect ran.stdout.contains("Value of 13 ballots: 1.00 each, now 0.16\n")
    expect ran.stdout.contains("(lost to rounding)     -0.08  -0.08\n")
    expect ran.stdout.contains("the earliest first")
  })
}

// With one place, Bo is eliminated while Ada holds the surplus that would elect Bo.
test "a count whose few places elect the wrong person ends with a warning" with scenarios {
  with_tool(() => {
    input = "3 2\n369 1 2 0\n305 2 0\n326 3 0\n5 0\n0\n\"Ada\"\n\"Bo\"\n\"Cy\"\n\"Board\"\n"
    ran = run_command("--method meek --places 1 -", input: input)
    expect ran.exit_code == 0 and ran.stderr == ""
    expect ran.stdout.ends_with(
      "\nElected\n  Ada  in round 1\n  Cy   in round 3\n\nWARNING: rounding may have changed the "
        + "result. A Meek count of 1000 valid ballots needs --places 3 or more.\n"
    )

    expect run_command("--method meek --places 3 -", input: input).stdout
      .ends_with("\nElected\n  Ada  in round 1\n  Bo   in round 2\n")
    expect run_command("--method gregory --places 1 -", input: input).stdout.ends_with(
      "\nElected\n  Ada  in round 1\n  Cy   in round 3\n\nWARNING: rounding may have changed the "
        + "result. A Gregory count of 1000 valid ballots needs --places 3 or more.\n"
    )
  })
}

// Cy should beat Dee by 12 votes, but more than that are lost to rounding at 5 places.
test "a Gregory count warns when even its default places are too few" with scenarios {
  with_tool(() => {
    input = sample("lost_to_rounding.blt")
    expect run_command("--method gregory -", input: input)
      == CommandResult { stdout: sample("lost_to_rounding.txt") }
    expect run_command("--method gregory --places 6 -", input: input)
      == CommandResult { stdout: sample("lost_to_rounding.6_places.txt") }
  })
}

test "Gregory's warning follows NO RESULT in a recount, and counts only the valid ballots"
    with scenarios {
  with_tool(() => {
    input = "4 2\n41 1 0\n30 2 0\n30 3 0\n900 4 0\n0\n\"Ada\"\n\"Bo\"\n\"Cy\"\n\"Dee\"\n\"Board\"\n"
    ran = run_command("--method gregory --places 2 --withdraw 4 --sitting 1 -", input: input)
    expect ran.exit_code == 3
    expect ran.stdout.ends_with(
      "\nNO RESULT: only a lot can separate Bo and Cy.\n\nWARNING: rounding may have changed the "
        + "result. A Gregory count of 101 valid ballots needs --places 3 or more.\n"
    )
  })
}

test "the warning follows NO RESULT, and leaves the exit code and the message alone"
    with scenarios {
  with_tool(() => {
    input = "3 2\n401 1 0\n300 2 0\n300 3 0\n0\n\"Ada\"\n\"Bo\"\n\"Cy\"\n\"Board\"\n"
    ran = run_command("--method meek --places 3 --rounding down -", input: input)
    expect ran.exit_code == 3
    expect ran.stderr
      == "tally: only a lot can break a tie: draw one, and count again with --lot or --seed\n"
    expect ran.stdout.ends_with(
      "\nNO RESULT: only a lot can separate Bo and Cy.\n\nWARNING: rounding may have changed the "
        + "result. A Meek count of 1001 valid ballots needs --places 4 or more.\n"
    )
  })
}

test "a wrong ballot file exits with 1, and prints no sheet" with scenarios {
  with_tool(() => {
    stderr = "tally: wrong.blt:2: expected a candidate's number from 1 to 2, but found \"3\"\n"
    expect run_command("--method gregory wrong.blt") == CommandResult { exit_code: 1, stderr }
    expect run_command("--method meek -", input: club[..club.size - 27]) == CommandResult {
      exit_code: 1,
      stderr: "tally: -: the file ends before the election's title\n",
    }
  })
}

test "two quoted items on a line aren't counted as one name" with scenarios {
  with_tool(() => {
    names = each(
      "\"Ann A\" \"Green\"\n\"Bo B\" \"Red\"\n\"Board\"",
      "\"Ann\" \"Bo\"\n\"Board\"\n\"Source\"",
    )
    stderr = "tally: -:5: the name of candidate 1 looks like two quoted items: give each its own "
      + "line, or write a party as in \"Ann A (Green)\"\n"
    expect run_command("--method gregory -", input: "2 1\n3 1 0\n2 2 0\n0\n{names}\n")
      == CommandResult { exit_code: 1, stderr }
  })
}

test "nicknames and comments are told from the end of a name" with scenarios {
  with_tool(() => {
    input = sample("quoted_names.blt")
    expect run_command("--method gregory --places 1 -", input: input)
      == CommandResult { stdout: sample("quoted_names.txt") }
  })
}

test "a line whose quotes could be misread is refused, with its number" with scenarios {
  with_tool(() => {
    (lines, number) = each(
      ([`"Ann "# 5'11"`, `"Bo"`, `"Club"`], 5),
      ([`"Bo"`, `"Ann \"#1\" Lee"`, `"Club"`], 6),
      ([`"Ann","Bo"`, `"Club"`, `"Source"`], 5),
      ([`"Ann"`, `"Bo"`, `"The "Big"`], 7),
      ([`"Ann "#1" Lee"`, `"Bo"`, `"Club"`], 5),
      ([`"Ann""Bo"`, `"Club"`, `"Source"`], 5),
    )

    ran = run_command("--method gregory -", input: "2 1\n2 1 0\n3 2 0\n0\n{lines.join("\n")}\n")
    expect ran.exit_code == 1 and ran.stdout == ""
    expect ran.stderr.starts_with("tally: -:{number}: ")
  })
}

test "a name that can't be seen, or told from another, is refused" with scenarios {
  with_tool(() => {
    start = "2 1\n3 1 0\n2 2 0\n0\n"
    input = "{start}\"{each("\u{200b}", "\u{200b} \u{3164}")}\"\n\"Bo\"\n\"Board\"\n"
    expect run_command("--method gregory -", input: input)
      == CommandResult { exit_code: 1, stderr: "tally: -:5: the name of candidate 1 is blank\n" }

    ran = run_command("--method gregory -", input: "{start}\"Bo\"\n\"bo\u{200b}\"\n\"Board\"\n")
    expect ran.exit_code == 1 and ran.stdout == ""
    expect ran.stderr.starts_with("tally: -:6: another candidate is also called ")
  })
}

test "names that differ only in the kind or length of a space are refused" with scenarios {
  with_tool(() => {
    second = each("Bo\u{a0}Lee", "Bo  Lee", "Bo\u{a0} Lee")
    input = "2 1\n2 1 0\n3 2 0\n0\n\"Bo Lee\"\n\"{second}\"\n\"Club\"\n"
    ran = run_command("--method gregory -", input: input)
    expect ran.exit_code == 1 and ran.stdout == ""
    expect ran.stderr.starts_with("tally: -:6: another candidate is also called ")
  })
}

test "a seed that can't be seen is refused" with scenarios {
  with_tool(() => {
    stderr = "tally: --seed: must be one line of text, and not blank (see --help)\n"
    seed = each("\u{200b}", "\u{2060}", "\u{feff}", "\u{ad}", "\u{3164}\u{a0}")
    expect run_command("--method gregory --seed {seed} level.blt")
      == CommandResult { exit_code: 2, stderr }
  })
}

test "a wrong command exits with 2, and prints no sheet" with scenarios {
  with_tool(() => {
    ran = run_command(
      each(
        "club.blt",
        "--method gregory",
        "--method gregory missing.blt",
        "--method gregory --places 0 --rounding up club.blt",
        "--method gregory --places 10 club.blt",
        "--method gregory --places 2 --places 3 club.blt",
        "--method borda club.blt",
        "--method gregory --lot 1 level.blt",
        "--method gregory --lot 1,2 --seed 7 level.blt",
        "--method gregory --seed= level.blt",
        "--method gregory --drop-zeros=yes club.blt",
        "--method gregory --drop-zeros=false club.blt",
        "--method gregory --drop-zeros --drop-zeros club.blt",
      )
    )

    expect ran.exit_code == 2 and ran.stdout == ""
  })
}

test "a tie that needs a lot exits with 3" with scenarios {
  with_tool(() => {
    ran = run_command("--method gregory level.blt")
    expect ran.exit_code == 3
    expect ran.stdout.ends_with("NO RESULT: only a lot can separate Ada and Bo.\n")
  })
}

test "a lot or a seed breaks that tie" with scenarios {
  with_tool(() => {
    expect run_command("--method gregory --lot 1,2 level.blt").stdout.ends_with("Ada  in round 2\n")
    expect run_command("--method gregory --lot 2,1 level.blt").stdout.ends_with("Bo  in round 2\n")
    seeded = run_command("--method gregory --seed 4162 level.blt").stdout
    expect seeded.contains("Seed of the lot          \"4162\"\n")
    expect seeded.ends_with("Bo  in round 2\n")
  })
}

test "lists can be read when surnames come first" with scenarios {
  with_tool(() => {
    input = sample("surnames_first.blt")
    expect run_command("--method gregory --places 2 --lot 3,1,2,4,5,6 -", input: input)
      == CommandResult { stdout: sample("surnames_first.txt") }
  })
}

test "a reader that goes away ends the tool with 141" with scenarios {
  with_tool(() => {
    process = start_command("--method gregory club.blt")
    process.close_output()
    expect process.wait_for_exit(1m) == 141
  })
}

test "--withdraw alone recounts without a member, and may unseat another" with scenarios {
  with_tool(() => {
    expect run_command("--method gregory allotment.blt").stdout
      .ends_with("\nElected\n  Bo   in round 1\n  Ada  in round 1\n  Cy   in round 5\n")
    expect run_command("--method gregory --withdraw 1 allotment.blt")
      == CommandResult { stdout: sample("allotment.without_ada.txt") }
  })
}

test "--withdraw gives the sheet of a file that withdraws the same candidates" with scenarios {
  with_tool(() => {
    rules = "--method {each("gregory", "meek")} {each("--lot 3,1,5,2,4", "--seed 4162")}"
    edited = run_command("{rules} -", input: club.replace("\n5 2\n", "\n5 2\n-1 -5\n"))
    expect edited.exit_code == 0 and edited.stdout.contains("only withdrawn candidates")
    expect run_command("{rules} --withdraw 5,1 club.blt") == edited

    input = club.replace("\n5 2\n", "\n5 2\n-5\n")
    expect run_command("{rules} --withdraw {each("1", "1,5")} -", input: input) == edited
  })
}

test "a wrong list of candidates exits with 2, and names its option" with scenarios {
  with_tool(() => {
    option = each("--withdraw", "--sitting")
    unknown = "expected a candidate's number from 1 to 2, but found"
    (list, message) = each(
      ("", "{unknown} \"\""),
      ("1,", "{unknown} \"\""),
      ("0", "{unknown} \"0\""),
      ("1,2,3", "{unknown} \"3\""),
      ("Ada", "{unknown} \"Ada\""),
      ("1,2,1", "candidate 1 is listed twice"),
    )

    expect run_command("--method gregory {option}={list} level.blt")
      == CommandResult { exit_code: 2, stderr: "tally: {option}: {message}\n" }
  })
}

test "withdrawals that leave no valid ballot exit with 1, as a wrong file still does"
    with scenarios {
  with_tool(() => {
    expect run_command("--method meek --withdraw 2,1 level.blt")
      == CommandResult { exit_code: 1, stderr: "tally: level.blt: there are no valid ballots\n" }

    input = each("", "two 1\n", level[..20])
    ran = run_command("--method meek --withdraw 1 -", input: input)
    expect ran.exit_code == 1 and ran == run_command("--method meek -", input: input)
  })
}

test "a recount fills the vacancy, and unseats nobody" with scenarios {
  with_tool(() => {
    options = "--withdraw 1 --sitting {each("2,3", "3,2")} allotment.blt"
    expect run_command("--method gregory {options}")
      == CommandResult { stdout: sample("allotment.recount.txt") }
    expect run_command("--method meek --places 4 {options}")
      == CommandResult { stdout: sample("allotment.recount_by_meek.txt") }
  })
}

test "the original lot breaks a tie for the last vacancy" with scenarios {
  with_tool(() => {
    input = sample("tie_for_vacancy.blt")
    options = "--method gregory --places 2 --lot 5,1,3,2,4,6 --withdraw 1 --sitting 4,5,6"
    expect run_command("{options} -", input: input)
      == CommandResult { stdout: sample("tie_for_vacancy.txt") }
  })
}

test "a recount stops for a lot and warns, as any count does" with scenarios {
  with_tool(() => {
    input = sample("recount_needs_lot.blt")
    ran = run_command("--method meek --places 1 --withdraw 1 --sitting 3 -", input: input)
    expect ran.exit_code == 3 and ran.stdout == sample("recount_needs_lot.txt")
  })
}

test "a recount with too few newcomers says how many seats are left" with scenarios {
  with_tool(() => {
    input = sample("too_few_newcomers.blt")
    expect run_command("--method gregory --places 2 --withdraw 1,5 --sitting 2,3 -", input: input)
      == CommandResult { stdout: sample("too_few_newcomers.txt") }
  })
}

test "--sitting works without --withdraw" with scenarios {
  with_tool(() => {
    input = allotment.replace("6 3\n", "6 3\n-1\n")
    expect run_command("--method gregory --sitting 2,3 -", input: input)
      == CommandResult { stdout: sample("allotment.recount.txt") }
  })
}

test "a sitting member who has withdrawn is refused" with scenarios {
  with_tool(() => {
    stderr = "tally: --sitting: candidate 1 has withdrawn, and can't keep a seat\n"
    expect run_command("--method gregory --withdraw 1 --sitting 1,2 allotment.blt")
      == CommandResult { exit_code: 2, stderr }

    input = allotment.replace("6 3\n", "6 3\n-1\n")
    expect run_command("--method meek --sitting 2,1 -", input: input)
      == CommandResult { exit_code: 2, stderr }
  })
}

test "sitting members who leave no vacancy are refused" with scenarios {
  with_tool(() => {
    stderr = "tally: --sitting: these members leave no vacancy, since the file has 3 seats\n"
    members = each("2,3,4", "2,3,4,5")
    expect run_command("--method gregory --withdraw 1 --sitting {members} allotment.blt")
      == CommandResult { exit_code: 2, stderr }
  })
}

const six_names = "\"Ada\"\n\"Bo\"\n\"Cy\"\n\"Dee\"\n\"Eli\"\n\"Fay\"\n"

test "--drop-zeros finishes a count that would stop for a lot" with scenarios {
  with_tool(() => {
    input = sample("zeros_together.blt")
    expect run_command("--method gregory --drop-zeros -", input: input)
      == CommandResult { stdout: sample("zeros_together.txt") }

    ran = run_command("--method gregory -", input: input)
    expect ran.exit_code == 3 and ran.stdout == sample("zeros_together.without_option.txt")
  })
}

test "a surplus moves first, and saves whoever it reaches from the group" with scenarios {
  with_tool(() => {
    input = sample("zeros_after_surplus.blt")
    expect run_command("--method gregory --drop-zeros -", input: input)
      == CommandResult { stdout: sample("zeros_after_surplus.gregory.txt") }
    expect run_command("--method meek --places 4 --drop-zeros -", input: input)
      == CommandResult { stdout: sample("zeros_after_surplus.meek.txt") }
  })
}

test "just one candidate with no votes is eliminated in the usual words" with scenarios {
  with_tool(() => {
    input = sample("one_zero.blt")
    expect run_command("--method meek --places 2 --drop-zeros -", input: input)
      == CommandResult { stdout: sample("one_zero.txt") }
  })
}

test "ballots whose value was rounded to nothing are no votes" with scenarios {
  with_tool(() => {
    input = sample("rounded_to_zero.blt")
    expect run_command("--method gregory --places 1 --drop-zeros -", input: input)
      == CommandResult { stdout: sample("rounded_to_zero.txt") }
  })
}

test "a group's worthless ballots pass over the rest of the group" with scenarios {
  with_tool(() => {
    input = "7 3\n21 1 5 6 3 0\n17 2 0\n18 3 0\n5 4 3 0\n16 7 0\n0\n{six_names}\"Gus\"\n\"Board\"\n"
    printed = run_command("--method gregory --places 1 --drop-zeros -", input: input).stdout
    expect printed.contains("\nRound 3: the ballots of Eli and Fay move on\n")
    expect printed.contains("""
      Round 5: the surplus of Cy moves on
        Surplus: 3.0 of 23.0 votes
        Value of 23 ballots: 1.0 each, now 0.1
        Value of 21 ballots: 0.0 each, now 0.0
      """)
  })
}

test "a group leaves out the withdrawn, and a tie with votes still needs a lot" with scenarios {
  with_tool(() => {
    input = sample("tie_after_zeros.blt")
    ran = run_command("--method gregory --withdraw 7 --drop-zeros -", input: input)
    expect ran.exit_code == 3 and ran.stdout == sample("tie_after_zeros.txt")
  })
}

test "a lot plays no part in a group" with scenarios {
  with_tool(() => {
    input = sample("zeros_with_lot.blt")
    expect run_command("--method gregory --lot 6,5,4,3,2,1 --drop-zeros -", input: input)
      == CommandResult { stdout: sample("zeros_with_lot.txt") }
  })
}

test "where a group would leave a seat empty, the count is as without --drop-zeros" with scenarios {
  with_tool(() => {
    input = "6 3\n9 1 0\n8 2 0\n0\n{six_names}\"Board\"\n"
    (lot, exit_code) = each(("", 3), (" --lot 6,5,4,3,2,1", 0))
    rules = "--method {each("gregory", "meek")}{lot}"
    ran = run_command("{rules} --drop-zeros -", input: input)
    expect ran.exit_code == exit_code
    expect ran.stdout.lines().filter(line => not line.starts_with("With no votes"))
      == run_command("{rules} -", input: input).stdout.lines()
  })
}

test "a sitting member with no votes keeps the seat when a group goes" with scenarios {
  with_tool(() => {
    input = "6 2\n3 1 0\n3 3 0\n3 5 0\n0\n{six_names}\"Board\"\n"
    options = "--method {each("gregory", "meek")} --lot 1,2,3,4,5,6 --sitting 4 --drop-zeros"
    ran = run_command("{options} -", input: input)
    expect ran.exit_code == 0
    expect ran.stdout.contains("\n  Bo and Fay have no votes, and are eliminated together.\n")
    expect ran.stdout.contains("\n  Dee is a sitting member, and keeps the seat.\n")
  })
}
