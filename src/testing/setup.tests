// An election and its rules as small values that a test can generate, and the ways to count one.
import random
import ../blt
import ../precision { Places, Precision, Rounding }
import ../sheet
import ../tabulate { Method, Rules, tabulate }
import ../ties { TieBreaker, TieRule }
import ./model { Answer, Contest, names }

pub const candidates = 5  // Those whom a voter may rank.

// Small numbers make ties, and totals that just reach the quota, common.
pub type Candidate = Size where it < candidates
pub type Voters = Int where 1 <= it <= 9
pub type Seats = Int where 1 <= it <= 5
pub type Unranked = Size where it <= 2

pub type Rank = Size where it < 6

// Mismarks are kept apart from the marks, so that most papers still rank several candidates.
pub data Line {
  voters: Voters,
  marks: List<Candidate>,
  skip_at: Rank? = none,
  overvote: Overvote? = none,
}

pub data Overvote { at: Rank, first: Candidate, second: Candidate }

// Returns the candidates who are marked at each rank.
pub fn Line.ranks(self) -> List<List<Int>> {
  var ranks: List<List<Int>> = @marks.map(mark => List.filled(1, Int(mark)))
  if @skip_at is some(at) { ranks.insert(min(at, ranks.size), []) }
  if @overvote is some(both) {
    ranks.insert(min(both.at, ranks.size), [both.first, both.second])
  }

  ranks
}

fn Line.written(self) -> Text {
  words = @ranks().map(rank => {
    if rank.is_empty() { "-" } else { rank.map(mark => "{mark + 1}").join("=") }
  })

  "{@voters} {words.join(" ")} 0\n"
}

pub data Setup {
  seats: Seats = 1,
  withdrawn: Candidate? = none,
  method: Method,
  places: Places = 1,
  rounding: Rounding = :down,
  ties: TieRule,
  lot_seed: u32 = 0,
  has_lot: Bool = false,
  members: List<Candidate> = [],
  drop_zeros: Bool = false,
  unranked: Unranked = 0,  // More candidates, since five leave little room for a group.
}

pub fn Setup.standing(self) -> List<Size> {
  everyone: List<Size> = List.filled_by(candidates + @unranked, each => each)
  everyone.filter(each => each != @withdrawn)
}

// The command refuses a sitting member who has withdrawn, and members who leave no vacancy.
pub fn Setup.sitting(self) -> List<Size> {
  var sitting = List<Size>()
  for member in @members {
    if member != @withdrawn and sitting.size < @seats - 1 { sitting.push_unique(member) }
  }

  sitting
}

// Returns the same count without sitting members.
pub fn Setup.plain(self) -> Setup { Setup { ..self, members: [] } }

fn Setup.lot(self) -> List<Size>? {
  if not @has_lot { return none }
  var lot = @standing(), rng = random.new(@lot_seed)
  rng.shuffle(edit lot)
  lot
}

// Returns one ranking for each valid ballot.
pub fn Setup.ballots(self, lines: [Line]) -> List<List<Int>> {
  lines.flat_map(line => {
    ranking = model.read_paper(line.ranks(), @standing().map(each => Int(each))).ranking
    List.filled(if ranking.is_empty() { 0 } else { line.voters }, ranking)
  })
}

pub fn Setup.file(self, lines: [Line]) -> Text {
  var file = "{candidates + @unranked} {@seats}\n"
  if @withdrawn is some(candidate) { file += "-{candidate + 1}\n" }
  for line in lines { file += line.written() }
  quoted = names[..candidates + @unranked].char_list().map(name => "\"{name}\"\n")
  file + "0\n{quoted.join("")}\"Title\""
}

pub fn Setup.printed_sheet(self, lines: [Line]) -> Text { @sheet_for(@file(lines)) }

pub fn Setup.sheet_for(self, file: Str) -> Text {
  election = blt.parse(file)
  precision = Precision { places: @places, rounding: @rounding }
  breaker = TieBreaker { rule: @ties, lot: @lot() }
  rules = Rules {
    method: @method,
    precision,
    breaker,
    sitting: Set.of(@sitting()),
    drop_zeros: @drop_zeros,
  }

  sheet.write(election, rules, tabulate(election, rules))
}

pub fn Setup.modeled(self, lines: [Line]) -> Answer {
  model.count(Contest {
    ballots: @ballots(lines),
    standing: @standing().map(each => Int(each)),
    sitting: @sitting().map(each => Int(each)),
    lot: @lot()?.map(each => Int(each)),
    seats: @seats,
    is_meek: @method == :meek,
    one_vote: 10.pow(@places),
    rounding: @rounding.name,
    ties: @ties.name,
    drop_zeros: @drop_zeros,
  })
}
