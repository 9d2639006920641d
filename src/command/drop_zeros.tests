// Runs the command with --drop-zeros.
import server/scenarios { CommandResult, run_command }
import ../main { with_tool }
import ../testing/samples { sample }

const six_names = "\"Ada\"\n\"Bo\"\n\"Cy\"\n\"Dee\"\n\"Eli\"\n\"Fay\"\n"

test "--drop-zeros finishes a count that would stop for a lot" with scenarios {
  with_tool(() => {
    input = sample("zeros_together.blt")
    expect run_command("--method gregory --drop-zeros -", input: input)
      == CommandResult { stdout: sample("zeros_together.txt") }

    ran = run_command("--method gregory -", input: input)
    expect ran.exit_code == 3 and ran.stdout == sample("zeros_together.without_option.txt")
  })
}

test "a surplus moves first, and saves whoever it reaches from the group" with scenarios {
  with_tool(() => {
    input = sample("zeros_after_surplus.blt")
    expect run_command("--method gregory --drop-zeros -", input: input)
      == CommandResult { stdout: sample("zeros_after_surplus.gregory.txt") }
    expect run_command("--method meek --places 4 --drop-zeros -", input: input)
      == CommandResult { stdout: sample("zeros_after_surplus.meek.txt") }
  })
}

test "just one candidate with no votes is eliminated in the usual words" with scenarios {
  with_tool(() => {
    input = sample("one_zero.blt")
    expect run_command("--method meek --places 2 --drop-zeros -", input: input)
      == CommandResult { stdout: sample("one_zero.txt") }
  })
}

test "ballots whose value was rounded to nothing are no votes" with scenarios {
  with_tool(() => {
    input = sample("rounded_to_zero.blt")
    expect run_command("--method gregory --places 1 --drop-zeros -", input: input)
      == CommandResult { stdout: sample("rounded_to_zero.txt") }
  })
}

test "a group's worthless ballots pass over the rest of the group" with scenarios {
  with_tool(() => {
    input = "7 3\n21 1 5 6 3 0\n17 2 0\n18 3 0\n5 4 3 0\n16 7 0\n0\n{six_names}\"Gus\"\n\"Board\"\n"
    printed = run_command("--method gregory --places 1 --drop-zeros -", input: input).stdout
    expect printed.contains("\nRound 3: the ballots of Eli and Fay move on\n")
    expect printed.contains("""
      Round 5: the surplus of Cy moves on
        Surplus: 3.0 of 23.0 votes
        Value of 23 ballots: 1.0 each, now 0.1
        Value of 21 ballots: 0.0 each, now 0.0
      """)
  })
}

test "a group leaves out the withdrawn, and a tie with votes still needs a lot" with scenarios {
  with_tool(() => {
    input = sample("tie_after_zeros.blt")
    ran = run_command("--method gregory --withdraw 7 --drop-zeros -", input: input)
    expect ran.exit_code == 3 and ran.stdout == sample("tie_after_zeros.txt")
  })
}

test "a lot plays no part in a group" with scenarios {
  with_tool(() => {
    input = sample("zeros_with_lot.blt")
    expect run_command("--method gregory --lot 6,5,4,3,2,1 --drop-zeros -", input: input)
      == CommandResult { stdout: sample("zeros_with_lot.txt") }
  })
}

test "where a group would leave a seat empty, the count is as without --drop-zeros" with scenarios {
  with_tool(() => {
    input = "6 3\n9 1 0\n8 2 0\n0\n{six_names}\"Board\"\n"
    (lot, exit_code) = each(("", 3), (" --lot 6,5,4,3,2,1", 0))
    rules = "--method {each("gregory", "meek")}{lot}"
    ran = run_command("{rules} --drop-zeros -", input: input)
    expect ran.exit_code == exit_code
    expect ran.stdout.lines().filter(line => not line.starts_with("With no votes"))
      == run_command("{rules} -", input: input).stdout.lines()
  })
}

test "candidates with no votes who are needed for the seats are tied" with scenarios {
  with_tool(() => {
    input = sample("zeros_needed_for_seats.blt")
    ran = run_command("--method gregory --places 2 --drop-zeros -", input: input)
    expect ran.exit_code == 3 and ran.stdout == sample("zeros_needed_for_seats.txt")
  })
}

test "in a recount, the group is the newcomers with no votes" with scenarios {
  with_tool(() => {
    options = "--method gregory --places 2 --withdraw 7 --sitting 4 --drop-zeros"
    expect run_command("{options} -", input: sample("zeros_in_recount.blt"))
      == CommandResult { stdout: sample("zeros_in_recount.txt") }
  })
}

test "a sitting member with no votes keeps the seat when a group goes" with scenarios {
  with_tool(() => {
    input = "6 2\n3 1 0\n3 3 0\n3 5 0\n0\n{six_names}\"Board\"\n"
    options = "--method {each("gregory", "meek")} --lot 1,2,3,4,5,6 --sitting 4 --drop-zeros"
    ran = run_command("{options} -", input: input)
    expect ran.exit_code == 0
    expect ran.stdout.contains("\n  Bo and Fay have no votes, and are eliminated together.\n")
    expect ran.stdout.contains("\n  Dee is a sitting member, and keeps the seat.\n")
  })
}
