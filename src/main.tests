// These tests run the real main on a simulated machine, for its input, options and exit codes. The
// files in command/ do the same for one subject each.
import server/scenarios { CommandResult, run_command, start_command }
import ./testing/samples { sample }

pub const club = sample("club.blt")
pub const allotment = sample("allotment.blt")
pub const level = "2 1\n1 1 0\n1 2 0\n0\n\"Ada\"\n\"Bo\"\n\"Club\"\n"

pub fn with_tool(scene: fn()) {
  files = [
    ("allotment.blt", allotment),
    ("club.blt", club),
    ("level.blt", level),
    ("wrong.blt", "2 1\n1 3 0\n"),
  ]

  scenarios.run(main, autostart: false, files: files.map(x => (x.0, x.1.bytes)), scene)
}

test "a file or standard input is counted" with scenarios {
  with_tool(() => {
    expect run_command("--method gregory club.blt")
      == CommandResult { stdout: sample("club.gregory.txt") }
    expect run_command("--method gregory -", input: club)
      == CommandResult { stdout: sample("club.gregory.txt") }
  })
}

const readme: Str = embed "../README.md"

test "README.md's first count runs as it's shown" with scenarios {
  with_tool(() => {
    (input, stdout) = (sample("books.blt"), sample("books.gregory.txt"))
    expect run_command("--method gregory -", input: input) == CommandResult { stdout }
    shown = readme.replace("\n    ", "\n")
    expect shown.contains(input) and shown.contains(stdout)
  })
}

test "the example's sheet under Meek rules" with scenarios {
  with_tool(() => {
    expect run_command("--method meek --seed 4162 club.blt")
      == CommandResult { stdout: sample("club.meek.txt") }
  })
}

test "the officials choose the places, the rounding and the rule for ties" with scenarios {
  with_tool(() => {
    ran = run_command("--method gregory --places 2 --rounding up --ties forward club.blt")
    expect ran.exit_code == 0
    expect ran.stdout.contains("Value of 13 ballots: 1.00 each, now 0.16\n")
    expect ran.stdout.contains("(lost to rounding)     -0.08  -0.08\n")
    expect ran.stdout.contains("the earliest first")
  })
}

test "a file from Windows with every kind of mismark is counted" with scenarios {
  with_tool(() => {
    input = sample("mismarks.blt").replace("\n", "\r\n")
    expect run_command("--method gregory --places 2 --rounding up -", input: input)
      == CommandResult { stdout: sample("mismarks.txt") }
  })
}

test "a wrong ballot file exits with 1, and prints no sheet" with scenarios {
  with_tool(() => {
    stderr = "tally: wrong.blt:2: expected a candidate's number from 1 to 2, but found \"3\"\n"
    expect run_command("--method gregory wrong.blt") == CommandResult { exit_code: 1, stderr }
    expect run_command("--method meek -", input: club[..club.size - 27]) == CommandResult {
      exit_code: 1,
      stderr: "tally: -: the file ends before the election's title\n",
    }
  })
}

test "a wrong command exits with 2, and prints no sheet" with scenarios {
  with_tool(() => {
    ran = run_command(
      each(
        "club.blt",
        "--method gregory",
        "--method gregory missing.blt",
        "--method gregory --places 0 --rounding up club.blt",
        "--method gregory --places 10 club.blt",
        "--method gregory --places 2 --places 3 club.blt",
        "--method borda club.blt",
        "--method gregory --lot 1 level.blt",
        "--method gregory --lot 1,2 --seed 7 level.blt",
        "--method gregory --seed= level.blt",
        "--method gregory --drop-zeros=yes club.blt",
        "--method gregory --drop-zeros=false club.blt",
        "--method gregory --drop-zeros --drop-zeros club.blt",
      )
    )

    expect ran.exit_code == 2 and ran.stdout == ""
  })
}

test "a reader that goes away ends the tool with 141" with scenarios {
  with_tool(() => {
    process = start_command("--method gregory club.blt")
    process.close_output()
    expect process.wait_for_exit(1m) == 141
  })
}
