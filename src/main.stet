// tally --method METHOD FILE
//
// Counts a file of ranked ballots, and prints the count sheet. Only this module uses any ports.
import cli
import io
import system
import ./blt
import ./candidate_list
import ./election { Election }
import ./lot
import ./marks { Candidate }
import ./precision { Places, Precision, Rounding }
import ./printable { why_unprintable }
import ./sheet
import ./sitting
import ./tabulate { Method, Rules, tabulate }
import ./ties { TieBreaker, TieRule }

// Counts ranked ballots for several seats, and prints a round-by-round count sheet.
data Options {
  file: cli.FileOrDash,  // the ballots in BLT format, or - for standard input
  method: Method,  // how a surplus is passed on
  places: Places?,  // decimal places (5 for gregory and 9 for meek by default)
  rounding: Rounding?,  // which way to round (down for gregory and up for meek by default)
  drop_zeros: Bool,  // eliminate candidates with no votes together, unless a seat would stay empty
  ties: TieRule = :backward,  // which earlier rounds break a tie, if any, before the lot does
  lot: Text?,  // every candidate's number as drawn by hand, the most favored first, as in 3,1,2
  seed: Seed?,  // draw the lot from this text instead
  withdraw: Text?,  // count as if the file had also withdrawn these candidates, as in 1,5
  sitting: Text?,  // recount for the vacancies, while these members keep their seats, as in 2,3
} where lot is none or seed is none, "give --lot or --seed, but not both"

type Seed = Text where why_unprintable(it) is none, "must be one line of text, and not blank"

Options is cli.Cli {
  file as "FILE",
  method as "--method",
  rounding as "--rounding",
  ties as "--ties",
  lot as "--lot ORDER",
  withdraw as "--withdraw LIST",
  sitting as "--sitting LIST"
}

table Exit        | code: u8 {
  bad_ballot_file | 1
  bad_command     | 2
  needs_lot       | 3
  output_lost     | 4
}

type Failure { exit: Exit, message: Text }

fn read_election(options: Options) -> Election {
  file = options.file
  input = io.reader_or_stdin(file.path()).read_all() catch e {
    fail Failure { exit: :bad_command, message: "{e}" }
  }

  blt.parse(input, chosen_withdrawals(options, input)) catch blt.Problem(problem) {
    place = if problem.line is some(line) { "{file.text()}:{line}" } else { file.text() }
    fail Failure { exit: :bad_ballot_file, message: "{place}: {problem.message}" }
  }
}

fn chosen_withdrawals(options: Options, input: [u8]) -> List<Candidate> {
  text = options.withdraw else return []
  candidates = blt.number_of_candidates(input)
  candidate_list.parse(text, candidates) catch e {
    fail Failure { exit: :bad_command, message: "--withdraw: {e.message}" }
  }
}

fn chosen_lot(options: Options, election: Election) -> List<Candidate>? {
  candidates = election.names.size
  if options.seed is some(seed) { return lot.from_seed(seed, candidates, election.withdrawn) }
  lot.parse(try options.lot, candidates, election.withdrawn) catch e {
    fail Failure { exit: :bad_command, message: "--lot: {e.message}" }
  }
}

fn chosen_members(options: Options, election: Election) -> Set<Candidate> {
  text = options.sitting else return Set()
  sitting.parse(text, election) catch e {
    fail Failure { exit: :bad_command, message: "--sitting: {e.message}" }
  }
}

fn chosen_rules(options: Options, election: Election) -> Rules {
  usual = options.method.usual_precision
  precision = Precision {
    places: options.places else usual.places,
    rounding: options.rounding else usual.rounding,
  }

  breaker = TieBreaker { rule: options.ties, lot: chosen_lot(options, election) }
  Rules {
    method: options.method,
    precision,
    breaker,
    seed: options.seed,
    sitting: chosen_members(options, election),
    drop_zeros: options.drop_zeros,
  }
}

fn run(options: Options) {
  election = read_election(options)
  rules = chosen_rules(options, election)
  outcome = tabulate(election, rules)
  io.with_stdout(print => print(sheet.write(election, rules, outcome))) catch e {
    fail Failure { exit: :output_lost, message: "the count sheet is incomplete: {e}" }
  }

  if outcome.needs_lot is not none {
    message = "only a lot can break a tie: draw one, and count again with --lot or --seed"
    fail Failure { exit: :needs_lot, message }
  }
}

fn read_options() -> Options {
  options = cli.read<Options>("tally", reject_repeats: true)

  // `reject_repeats` lets a repeated flag through. Whatever follows `--` is the file's name.
  args = Env.args()
  end = args.find_where(arg => arg == "--") else args.size
  if args[..end].count(arg => arg == "--drop-zeros") > 1 {
    fail cli.invalid("tally", "--drop-zeros was given twice")
  }

  options
}

fn main() -> u8 {
  options = read_options() catch e { return cli.report(e) }
  run(options) catch failure {
    return io.report(failure.exit.code, "tally: {system.unquoted_line(failure.message)}")
  }

  0
}
