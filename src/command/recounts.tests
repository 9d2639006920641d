// Runs the command with --withdraw and --sitting.
import server/scenarios { CommandResult, run_command }
import ../main { allotment, club, level, with_tool }
import ../testing/samples { sample }

test "--withdraw alone recounts without a member, and may unseat another" with scenarios {
  with_tool(() => {
    expect run_command("--method gregory allotment.blt").stdout
      .ends_with("\nElected\n  Bo   in round 1\n  Ada  in round 1\n  Cy   in round 5\n")
    expect run_command("--method gregory --withdraw 1 allotment.blt")
      == CommandResult { stdout: sample("allotment.without_ada.txt") }
  })
}

test "--withdraw gives the sheet of a file that withdraws the same candidates" with scenarios {
  with_tool(() => {
    rules = "--method {each("gregory", "meek")} {each("--lot 3,1,5,2,4", "--seed 4162")}"
    edited = run_command("{rules} -", input: club.replace("\n5 2\n", "\n5 2\n-1 -5\n"))
    expect edited.exit_code == 0 and edited.stdout.contains("only withdrawn candidates")
    expect run_command("{rules} --withdraw 5,1 club.blt") == edited

    input = club.replace("\n5 2\n", "\n5 2\n-5\n")
    expect run_command("{rules} --withdraw {each("1", "1,5")} -", input: input) == edited
  })
}

test "withdrawals that leave no valid ballot exit with 1, as a wrong file still does"
    with scenarios {
  with_tool(() => {
    expect run_command("--method meek --withdraw 2,1 level.blt")
      == CommandResult { exit_code: 1, stderr: "tally: level.blt: there are no valid ballots\n" }

    input = each("", "two 1\n", level[..20])
    ran = run_command("--method meek --withdraw 1 -", input: input)
    expect ran.exit_code == 1 and ran == run_command("--method meek -", input: input)
  })
}

test "a recount fills the vacancy, and unseats nobody" with scenarios {
  with_tool(() => {
    options = "--withdraw 1 --sitting {each("2,3", "3,2")} allotment.blt"
    expect run_command("--method gregory {options}")
      == CommandResult { stdout: sample("allotment.recount.txt") }
    expect run_command("--method meek --places 4 {options}")
      == CommandResult { stdout: sample("allotment.recount_by_meek.txt") }
  })
}

test "the original lot breaks a tie for the last vacancy" with scenarios {
  with_tool(() => {
    input = sample("tie_for_vacancy.blt")
    options = "--method gregory --places 2 --lot 5,1,3,2,4,6 --withdraw 1 --sitting 4,5,6"
    expect run_command("{options} -", input: input)
      == CommandResult { stdout: sample("tie_for_vacancy.txt") }
  })
}

test "a recount stops for a lot and warns, as any count does" with scenarios {
  with_tool(() => {
    input = sample("recount_needs_lot.blt")
    ran = run_command("--method meek --places 1 --withdraw 1 --sitting 3 -", input: input)
    expect ran.exit_code == 3 and ran.stdout == sample("recount_needs_lot.txt")
  })
}

test "a recount with too few newcomers says how many seats are left" with scenarios {
  with_tool(() => {
    input = sample("too_few_newcomers.blt")
    expect run_command("--method gregory --places 2 --withdraw 1,5 --sitting 2,3 -", input: input)
      == CommandResult { stdout: sample("too_few_newcomers.txt") }
  })
}

test "--sitting works without --withdraw" with scenarios {
  with_tool(() => {
    input = allotment.replace("6 3\n", "6 3\n-1\n")
    expect run_command("--method gregory --sitting 2,3 -", input: input)
      == CommandResult { stdout: sample("allotment.recount.txt") }
  })
}

test "a wrong list of candidates exits with 2, and names its option" with scenarios {
  with_tool(() => {
    option = each("--withdraw", "--sitting")
    unknown = "expected a candidate's number from 1 to 2, but found"
    (list, message) = each(
      ("", "{unknown} \"\""),
      ("1,", "{unknown} \"\""),
      ("0", "{unknown} \"0\""),
      ("1,2,3", "{unknown} \"3\""),
      ("Ada", "{unknown} \"Ada\""),
      ("1,2,1", "candidate 1 is listed twice"),
    )

    expect run_command("--method gregory {option}={list} level.blt")
      == CommandResult { exit_code: 2, stderr: "tally: {option}: {message}\n" }
  })
}

test "a wrong --withdraw is reported before a wrong line of ballots" with scenarios {
  with_tool(() => {
    input = "2 1\n2 1 0\n3 7 0\n0\n\"Ada\"\n\"Bo\"\n\"Club\"\n"
    stderr = "tally: --withdraw: expected a candidate's number from 1 to 2, but found \"3\"\n"
    expect run_command("--method meek --withdraw 3 -", input: input)
      == CommandResult { exit_code: 2, stderr }
  })
}

test "a sitting member who has withdrawn is refused" with scenarios {
  with_tool(() => {
    stderr = "tally: --sitting: candidate 1 has withdrawn, and can't keep a seat\n"
    expect run_command("--method gregory --withdraw 1 --sitting 1,2 allotment.blt")
      == CommandResult { exit_code: 2, stderr }

    input = allotment.replace("6 3\n", "6 3\n-1\n")
    expect run_command("--method meek --sitting 2,1 -", input: input)
      == CommandResult { exit_code: 2, stderr }
  })
}

test "sitting members who leave no vacancy are refused" with scenarios {
  with_tool(() => {
    stderr = "tally: --sitting: these members leave no vacancy, since the file has 3 seats\n"
    members = each("2,3,4", "2,3,4,5")
    expect run_command("--method gregory --withdraw 1 --sitting {members} allotment.blt")
      == CommandResult { exit_code: 2, stderr }
  })
}
