# tally

Counts ranked ballots for several seats by the single transferable vote, under Gregory or Meek
rules, and prints a count sheet that accounts for every fraction of a vote in every round.

    stet build -o tmp/tally
    tmp/tally --method gregory examples/club.blt
    tmp/tally --method meek --seed 4162 examples/club.blt
    tmp/tally --method gregory --places 2 --rounding nearest --ties forward --lot 3,1,5,2,4 examples/club.blt

The first two counts print [club.gregory.txt](examples/club.gregory.txt) and
[club.meek.txt](examples/club.meek.txt). Give `-` as the file to read standard input.

| Option | Values | Default |
|-|-|-|
| `--method` | `gregory` or `meek` | required |
| `--places` | 1 to 9 decimal places | 5 for Gregory, 9 for Meek |
| `--rounding` | `down`, `up` or `nearest` (halves go up) | down for Gregory, up for Meek |
| `--ties` | `backward`, `forward` or `lot` | `backward` |
| `--lot` or `--seed` | the lot, as [Ties](#ties) explains | none |

The exit code is 0 for a finished count, 1 for a wrong ballot file, 2 for a wrong option or a file
that can't be read, 3 for a tie that needs a lot, and 4 if the sheet couldn't be written.

## The ballot file

The file is UTF-8 text in the BLT format, with one item on each line. Blank lines are ignored, and
`#` outside quotes begins a comment.

    4 2          # Four candidates, numbered from 1, and two seats.
    -2           # Optional: candidate 2 has withdrawn.
    7 1 3 4 0    # Seven ballots rank candidates 1, 3 and 4. Each such line ends with 0.
    4 3 - 1 0    # A dash is a rank that the voter skipped.
    2 4 1=3 0    # An overvote: 1 and 3 were given the same rank.
    1 0          # A blank ballot.
    0            # The end of the ballots.
    "Ada"
    "Bo"
    "Cy"
    "Dee"
    "The election's title"

A file may hold up to a billion ballots. One that breaks the format, names an unknown candidate or
has no valid ballot is refused whole. Voters' own mistakes are handled as below, and the sheet says
how many ballots had each.

| Mismark | What happens |
|-|-|
| A skipped rank | Later preferences move up. |
| A candidate ranked more than once | Only the first of those marks counts. |
| An overvote | The ballot counts as far as the rank before it. |
| No usable preference: blank, overvoted first, or only for withdrawn candidates | The ballot is rejected, and isn't among the valid ballots. |

## The rules

After each round, everyone who has reached the quota is elected. If no surplus is waiting to move,
the candidate with the fewest votes is eliminated, one in a round. Once there's a seat for everyone
who's left, they're all elected. Withdrawn candidates are passed over throughout.

**Gregory** is the weighted inclusive variant, which Scottish councils use. The quota is
valid ballots ÷ (seats + 1), without its fraction, plus 1. Surpluses move one in a round, the largest
first. Every ballot that the winner holds goes to its next continuing candidate, at its own value ×
surplus ÷ the winner's votes, rounded once. An eliminated candidate's ballots move at the value they
have. If rounding up adds votes, the loss to rounding is negative.

**Meek** has each winner keep a fraction of whatever reaches them, even later in the count. What's
kept of each ballot is rounded and exactly the rest moves on, so the loss to rounding is always 0.
The quota is the votes that candidates hold ÷ (seats + 1), rounded down, plus one step of the last
decimal place. The fraction of each winner above the quota is multiplied by quota ÷ their votes and
rounded, and the ballots are counted again, until no fraction changes. That's one round. A fraction
never rises, so rounding can leave a winner below the quota.

Rounding applies to each ballot, so its effect grows with their number. With few places it can
change who wins.

### Ties

A tie can be over who's eliminated, whose surplus moves first, or who takes the last seat.
`backward` compares the tied candidates in the latest earlier round in which they differed, and
`forward` in the earliest. That's repeated among any who are still tied. If no round separates them,
or the rule is `lot`, the lot decides. The sheet gives each comparison.

The lot is one order of the candidates for the whole count, so draw it beforehand. Whoever is earlier
in it is treated as having more votes.

- `--lot 3,1,5,2,4` gives an order that was drawn by hand. It lists every candidate who's standing.
- `--seed 4162` sorts them by the SHA-256 of the seed, a comma and their number, the lowest first.
  Choose it in public, as by rolling dice. Anyone can check it: `printf '4162,1' | sha256sum`.

If a lot is needed and neither was given, the sheet stops at that tie and declares no result.

## What's proved, and what's tested

These are proved:

- In every round, the candidates' votes, the votes with no preference left and the loss to rounding
  add up exactly to the valid ballots.
- Each share is rounded in the chosen direction. A Gregory surplus loses or gains less than one step
  of the last place for each ballot that moves, and never gains when rounding down. Eliminations and
  Meek rounds lose nothing.
- Once they've been read, the same lines of valid ballots give the count the very same input,
  whatever their order.
- A finished count elects as many candidates as there are seats, or everyone who stands if that's
  fewer. A count that has a lot never stops at a tie.
- An eliminated candidate is below the quota, and no continuing candidate has fewer votes.
- Meek's adjustments come to an end. No time is promised: a million ballots for 40 candidates take
  about 3 seconds, but a contrived ring of winners who each have one spare vote in many millions can
  take minutes or more.

The rest is only tested: reading the file, the quota, where each ballot goes, who's elected, which
tied candidate is picked and why, and the printed text. On generated elections, the printed figures
and winners are compared with a separate ballot-by-ballot model, and checked for adding up, for
being the same after a shuffle, and for giving a group of voters the seats that its quotas earn. A
script counts a billion ballots. Indexes and overflow are checked at run time where they aren't
proved, and a failed check ends the program without a sheet.
