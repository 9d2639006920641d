// Runs the command on ties, with a lot, a seed or neither.
import server/scenarios { CommandResult, run_command }
import ../main { with_tool }
import ../testing/samples { sample }

test "a tie that needs a lot exits with 3" with scenarios {
  with_tool(() => {
    ran = run_command("--method gregory level.blt")
    expect ran.exit_code == 3
    expect ran.stdout.ends_with("NO RESULT: only a lot can separate Ada and Bo.\n")
  })
}

test "a lot or a seed breaks that tie" with scenarios {
  with_tool(() => {
    expect run_command("--method gregory --lot 1,2 level.blt").stdout.ends_with("Ada  in round 2\n")
    expect run_command("--method gregory --lot 2,1 level.blt").stdout.ends_with("Bo  in round 2\n")
    seeded = run_command("--method gregory --seed 4162 level.blt").stdout
    expect seeded.contains("Seed of the lot          \"4162\"\n")
    expect seeded.ends_with("Bo  in round 2\n")
  })
}

test "--ties forward cites each round that narrows a tie, the earliest first" with scenarios {
  with_tool(() => {
    input = sample("ties_forward.blt")
    expect run_command("--method gregory --places 1 --ties forward -", input: input)
      == CommandResult { stdout: sample("ties_forward.txt") }
  })
}

test "--ties lot goes straight to the lot that the seed gives" with scenarios {
  with_tool(() => {
    input = sample("seeded_lot.blt")
    expect run_command("--method meek --rounding nearest --ties lot --seed 4162 -", input: input)
      == CommandResult { stdout: sample("seeded_lot.txt") }
  })
}

test "a seed that can't be seen is refused" with scenarios {
  with_tool(() => {
    stderr = "tally: --seed: must be one line of text, and not blank (see --help)\n"
    seed = each("\u{200b}", "\u{2060}", "\u{feff}", "\u{ad}", "\u{3164}\u{a0}")
    expect run_command("--method gregory --seed {seed} level.blt")
      == CommandResult { exit_code: 2, stderr }
  })
}
