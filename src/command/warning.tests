// Runs the command on counts that have too few places.
import server/scenarios { CommandResult, run_command }
import ../main { with_tool }
import ../testing/samples { sample }

// With one place, Bo is eliminated while Ada holds the surplus that would elect Bo.
test "a count whose few places elect the wrong person ends with a warning" with scenarios {
  with_tool(() => {
    input = "3 2\n369 1 2 0\n305 2 0\n326 3 0\n5 0\n0\n\"Ada\"\n\"Bo\"\n\"Cy\"\n\"Board\"\n"
    ran = run_command("--method meek --places 1 -", input: input)
    expect ran.exit_code == 0 and ran.stderr == ""
    expect ran.stdout.ends_with(
      "\nElected\n  Ada  in round 1\n  Cy   in round 3\n\nWARNING: rounding may have changed the "
        + "result. A Meek count of 1000 valid ballots needs --places 3 or more.\n"
    )

    expect run_command("--method meek --places 3 -", input: input).stdout
      .ends_with("\nElected\n  Ada  in round 1\n  Bo   in round 2\n")
    expect run_command("--method gregory --places 1 -", input: input).stdout.ends_with(
      "\nElected\n  Ada  in round 1\n  Cy   in round 3\n\nWARNING: rounding may have changed the "
        + "result. A Gregory count of 1000 valid ballots needs --places 3 or more.\n"
    )
  })
}

// Cy should beat Dee by 12 votes, but more than that are lost to rounding at 5 places.
test "a Gregory count warns when even its default places are too few" with scenarios {
  with_tool(() => {
    input = sample("lost_to_rounding.blt")
    expect run_command("--method gregory -", input: input)
      == CommandResult { stdout: sample("lost_to_rounding.txt") }
    expect run_command("--method gregory --places 6 -", input: input)
      == CommandResult { stdout: sample("lost_to_rounding.6_places.txt") }
  })
}

test "Gregory's warning follows NO RESULT in a recount, and counts only the valid ballots"
    with scenarios {
  with_tool(() => {
    input = "4 2\n41 1 0\n30 2 0\n30 3 0\n900 4 0\n0\n\"Ada\"\n\"Bo\"\n\"Cy\"\n\"Dee\"\n\"Board\"\n"
    ran = run_command("--method gregory --places 2 --withdraw 4 --sitting 1 -", input: input)
    expect ran.exit_code == 3
    expect ran.stdout.ends_with(
      "\nNO RESULT: only a lot can separate Bo and Cy.\n\nWARNING: rounding may have changed the "
        + "result. A Gregory count of 101 valid ballots needs --places 3 or more.\n"
    )
  })
}

test "the warning follows NO RESULT, and leaves the exit code and the message alone"
    with scenarios {
  with_tool(() => {
    input = "3 2\n401 1 0\n300 2 0\n300 3 0\n0\n\"Ada\"\n\"Bo\"\n\"Cy\"\n\"Board\"\n"
    ran = run_command("--method meek --places 3 --rounding down -", input: input)
    expect ran.exit_code == 3
    expect ran.stderr
      == "tally: only a lot can break a tie: draw one, and count again with --lot or --seed\n"
    expect ran.stdout.ends_with(
      "\nNO RESULT: only a lot can separate Bo and Cy.\n\nWARNING: rounding may have changed the "
        + "result. A Meek count of 1001 valid ballots needs --places 4 or more.\n"
    )
  })
}
