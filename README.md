# tally

`tally` is a command for election officials who fill several seats by the single transferable vote.
It reads a file of ranked ballots, counts them under Gregory or Meek rules, and prints a count sheet
that accounts for every fraction of a vote in every round.

## A first count

Three candidates stand for two seats on a book club's committee. These are the ballots, which are in
[examples/books.blt](examples/books.blt):

    3 2
    8 1 2 0
    2 2 0
    4 3 0
    0
    "Ada"
    "Bo"
    "Cy"
    "Book club"

The first line gives the numbers of candidates and seats. The next says that 8 voters put candidate 1
first and candidate 2 second, and each line of ballots ends with 0. After a line with only 0 come the
candidates' names, in order, and then the title.

Build the command, and count the file:

    stet build -o tmp/tally
    tmp/tally --method gregory examples/books.blt

It prints this sheet:

    Book club

    Method          weighted inclusive Gregory
    Seats           2
    Decimal places  5
    Rounding        down
    Ties            by earlier rounds, the latest first, and then by lot

    Ballots cast   14
    Valid ballots  14

    Round 1: first preferences
      Quota: 5.00000

      Candidate             Change     Votes
      Ada                            8.00000  elected
      Bo                             2.00000
      Cy                             4.00000
      (no preference left)           0.00000
      (lost to rounding)             0.00000
      (total)                       14.00000

      Ada has reached the quota, and is elected.
      Ada has the largest surplus, which moves on next.

    Round 2: the surplus of Ada moves on
      Surplus: 3.00000 of 8.00000 votes
      Value of 8 ballots: 1.00000 each, now 0.37500
      Quota: 5.00000

      Candidate               Change     Votes
      Ada                   -3.00000   5.00000  elected
      Bo                    +3.00000   5.00000  elected
      Cy                               4.00000
      (no preference left)             0.00000
      (lost to rounding)               0.00000
      (total)                         14.00000

      Bo has reached the quota, and is elected.

    Elected
      Ada  in round 1
      Bo   in round 2

The sheet opens with the rules that were used and the number of ballots. Each round then gives the
quota, which is the number of votes that wins a seat, and a table of where every vote is. The
sentences below a table say what its figures decided, and the table marks who's elected or eliminated
after those decisions. Its total is always the number of valid ballots.

Here Ada has 8 votes and needs only 5. Her surplus of 3 is shared among her 8 ballots, so each moves
on to its next preference at 0.375 of a vote. That brings Bo to the quota, ahead of Cy. When there's
no surplus to move, the lowest candidate is eliminated, and their ballots move on instead.

For a longer count, see [club.blt](examples/club.blt) and its sheets by
[`--method gregory`](examples/club.gregory.txt) and by
[`--method meek --seed 4162`](examples/club.meek.txt). Read the [known limits](#known-limits) before
you count a real election.

## Options

The command takes these options and the ballot file's name. Give `-` as the name to read standard
input.

| Option | Values | Default |
|-|-|-|
| `--method` | `gregory` or `meek` | required |
| `--places` | 1 to 9 decimal places | 5 for Gregory, 9 for Meek |
| `--rounding` | `down`, `up` or `nearest` (halves go up) | down for Gregory, up for Meek |
| `--drop-zeros` | takes none, and eliminates [candidates with no votes](#candidates-with-no-votes) together | one at a time |
| `--ties` | `backward`, `forward` or `lot` | `backward` |
| `--lot` or `--seed` | the lot, as [Ties](#ties) explains | none |
| `--withdraw` | candidates' numbers, as in `1,5`, to count as if the file had also withdrawn them | none |
| `--sitting` | the numbers of the members who keep their seats in a recount, as in `2,3` | none |

The exit code is 0 for a finished count, 1 for a wrong ballot file, 2 for a wrong option or a file
that can't be read, 3 for a tie that needs a lot, and 4 if the sheet couldn't be written.

## The ballot file

The file is UTF-8 text in the BLT format, with one item on each line. Lines end with LF or CR LF.
Blank lines are ignored, and `#` outside quotes begins a comment.

    4 2          # Four candidates, numbered from 1, and two seats.
    -2           # Optional: candidate 2 has withdrawn.
    7 1 3 4 0    # Seven ballots rank candidates 1, 3 and 4. Each such line ends with 0.
    4 3 - 1 0    # A dash is a rank that the voter skipped.
    2 4 1=3 0    # An overvote: 1 and 3 were given the same rank.
    1 0          # A blank ballot.
    0            # The end of the ballots.
    "Ada"
    "Bo"
    "Cy"
    "Dee"
    "The election's title"

Every name, and the title, is read by one rule, from left to right:

- After the opening quote, a quote that's followed at once by a letter or a digit, in any script,
  begins a nickname. The next quote closes it, as in `"Ann "Nan" Lee"`.
- Any other quote ends the name. Only white space or a comment may follow.
- A comment that touches that closing quote may hold no quote. One that's set off by a space may.

Any other line is refused, such as `"Ann","Bo"` or `"Ann "#1" Lee"`. Use single or curly quotes for
anything else, as in `"Ann '#1' Lee"` or `"Ann “#1” Lee"`. Two quotes with only spaces between them
are taken for two items on one line, and are refused even inside a name. So write a party as
`"Ann A (Green)"`, and not as `"Ann A" "Green"`.

Invisible characters are those that Unicode calls default ignorable, such as a zero-width space. A
name, a title or a seed with nothing but these and white space is refused as blank. Names that differ
only by these, by case, or by the kind or length of a space are refused as the same, though `BoLee`
isn't `Bo Lee`. Any other name is printed as written, since some languages need the joiners, but a
direction mark is refused.

A file may hold up to a billion ballots. One that breaks the format, names an unknown candidate or
has no valid ballot is refused whole. Voters' own mistakes are handled as below, and the sheet says
how many ballots had each.

| Mismark | What happens |
|-|-|
| A skipped rank | Later preferences move up. |
| A candidate ranked more than once | Only the first of those marks counts. |
| An overvote | The ballot counts as far as the rank before it. |
| No usable preference: blank, overvoted first, or only for withdrawn candidates | The ballot is rejected, and isn't among the valid ballots. |

## The rules

After each round, everyone who has reached the quota is elected. If no surplus is waiting to move,
the candidate with the fewest votes is eliminated, one in a round. Once there's a seat for everyone
who's left, they're all elected. Withdrawn candidates are passed over throughout.

**Gregory** is the weighted inclusive variant, which Scottish councils use. The quota is
valid ballots ÷ (seats + 1), without its fraction, plus 1. Surpluses move one in a round, the largest
first. Every ballot that the winner holds goes to its next continuing candidate, at its own value ×
surplus ÷ the winner's votes, rounded once. An eliminated candidate's ballots move at the value they
have. If rounding up adds votes, the loss to rounding is negative.

**Meek** has each winner keep a fraction of whatever reaches them, even later in the count. What's
kept of each ballot is rounded and exactly the rest moves on, so the loss to rounding is always 0.
The quota is the votes that candidates hold ÷ (seats + 1), rounded down, plus one step of the last
decimal place. The fraction of each winner above the quota is multiplied by quota ÷ their votes and
rounded, and the ballots are counted again, until no fraction changes. That's one round. A fraction
never rises, so rounding can leave a winner below the quota, even with nothing. It can also leave
them above it, with a surplus that doesn't move before the next elimination.

### Too few places

Rounding applies to each ballot, so its effect grows with their number. A count has too few places
when 10 to the power of the places is less than the number of valid ballots. **Gregory's default of 5
places is too few for more than 100,000 ballots,** and can then elect someone else. The count goes
ahead all the same, with the same exit code, but its sheet ends with a warning that gives the fewest
places that would be enough:

    WARNING: rounding may have changed the result. A Meek count of 1000 valid ballots needs --places 3 or more.

A Gregory sheet warns only if a surplus moves in one of its rounds, since nothing else is rounded.

### Candidates with no votes

With `--drop-zeros`, whenever the count comes to an elimination and two or more continuing candidates
have no votes, they all go at once, and one round follows for the group:

    Bo, Dee and Fay have no votes, and are eliminated together.

That isn't a tie, so it needs no lot. "No votes" means exactly zero in that round's table, even for
someone who holds ballots whose value was rounded to nothing. Surpluses still move first. The sheet's
opening table says that the option was given. There are two exceptions:

- If the group's going would leave too few candidates for the seats, they go one at a time, as without
  the option. Some of them will be elected, so that is a tie, and may need a lot.
- In a recount, the group is only the newcomers with no votes, if there are two or more. A sitting
  member is never in it.

### Ties

A tie can be over who's eliminated, whose surplus moves first, or who takes the last seat.
`backward` compares the tied candidates in the latest earlier round in which they differed, and
`forward` in the earliest. That's repeated among any who are still tied. If no round separates them,
or the rule is `lot`, the lot decides. The sheet gives each comparison.

The lot is one order of the candidates for the whole count, so draw it beforehand. Whoever is earlier
in it is treated as having more votes.

- `--lot 3,1,5,2,4` gives an order that was drawn by hand. It lists every candidate who's standing.
- `--seed 4162` sorts them by the SHA-256 of the seed, a comma and their number, the lowest first.
  Choose it in public, as by rolling dice. Anyone can check it: `printf '4162,1' | sha256sum`.

If a lot is needed and neither was given, the sheet stops at that tie and declares no result.

### Lists of names

Wherever a sheet lists two or more names, and any of them has a comma or the word `and` between
spaces, every name in that list is in double quotes:

    Lot, most favored first  "Fox, Cy", "Lee, Ann" and "Day, Bo"

A name is never quoted in a table of candidates, on its own, or beside its figure.

## Filling a vacancy

When a member resigns, recount the original file without them, and name the members who stay. In
[allotment.blt](examples/allotment.blt), Ada (1), Bo (2) and Cy (3) won the three seats, and Ada has
resigned:

    tmp/tally --method gregory --withdraw 1 --sitting 2,3 examples/allotment.blt

That prints [allotment.recount.txt](examples/allotment.recount.txt), which ends:

    Elected
      Bo   in round 1  sitting
      Eli  in round 4  new
      Cy   in round 4  sitting

With `--withdraw 1` alone, Dee would take Cy's seat. Anyone who declines the seat should be withdrawn
too, so if Eli (5) does, give `--withdraw 1,5`. The original count's lot or seed can be used again.

Everyone who stands and isn't a sitting member is a newcomer. The vacancies are the file's seats less
the sitting members. The quota still comes from all the seats, and sitting members receive votes,
reach the quota and pass on surpluses like anyone else. After each round, under either method:

1. Those with a quota are elected, the most votes first, until newcomers have filled the last
   vacancy. Among equals, sitting members come first, with no tie. Equal newcomers are tied only if
   they outnumber the vacancies left. A newcomer who has a quota but finds no vacancy is neither
   elected nor eliminated.
2. If there's a vacancy for every continuing newcomer, they're all elected.
3. If no vacancy or no continuing newcomer is left, the count ends. Each sitting member who isn't yet
   elected keeps their seat, quota or not, in order of number.
4. Otherwise surpluses move as usual. Where someone must be eliminated, it's the newcomer with the
   fewest votes, however few a sitting member has. Only newcomers are in that tie.

Both options take their numbers in any order, and `--withdraw` may repeat someone whom the file
withdraws. The exit code is 2 if a list is empty, repeats a number or has an unknown one, if a sitting
member is withdrawn, or if the sitting members leave no vacancy. It's 1 if the withdrawals leave no
valid ballot.

## Known limits

- **Rounding can decide an exact tie.** Votes are compared just as they're printed. With two seats,
  11 ballots for Ada then Bo and 5 for Cy, Gregory leaves Bo with 4.99994 votes to Cy's 5. Bo is
  eliminated, and the sheet mentions no tie. A very close count can turn on rounding in the same
  way, under either method, even with no warning.
- **Meek can be slow.** A million ballots that ranked all of 40 candidates took 7 seconds for 9 seats,
  and nearly 2 minutes for 30. Where a slate of winners passed votes to each other and had almost
  none to spare, 100,000 ballots took 6 minutes, and just 800 took a minute with `--rounding down`.
- **A lost line of ballots goes unnoticed.** Any damage that leaves a well-formed file is counted as
  it stands, so check the sheet's "Ballots cast" against your own total.
- **A recount trusts its two lists.** It doesn't know who won the first count. A member who resigned
  but isn't in `--withdraw` can be elected again, and one who's left out of `--sitting` can lose
  their seat, with no warning.

## What's proved

These hold for every count and recount, with or without `--drop-zeros`. They're about the count's own
rounded figures, before they're printed.

- In every round, the candidates' votes, the votes with no preference left and the loss to rounding
  add up exactly to the valid ballots, and nobody holds less than nothing.
- Every round's quota and figures are what following each ballot by [the rules](#the-rules) gives.
  A Gregory surplus loses or gains less than one step of the last place for each ballot that moves,
  and a Meek round loses nothing.
- Nobody is elected or eliminated, and no surplus moves, except as the rules allow. A tie is broken
  only by the chosen rule and then the lot, and its reason is recorded.
- No count runs forever, or stops at a tie that its rule or its lot could break. A finished count
  fills every seat that there's a candidate for, and no more.
- A sitting member is never eliminated, and a finished recount elects them all.
- A paper's ranking has each standing candidate who's marked before any overvote, once and in order.
  The same papers give the same ballots to count, however they're ordered or grouped.
- The rule for the warning picks out exactly the counts that [need one](#too-few-places), and gives
  the fewest places that avoid it.
- The title and every name have a visible character, which is checked as each is read.

It isn't proved that every good file gets a sheet. The program checks some of its own steps as it
runs, such as that no sum overflows, and a failed check ends it without one.

`tabulate`, in `src/tabulate.stet`, gathers the claims about the count. They compare it with the rules
for votes, decisions and ties in `src/*_rules.stet`.

## What's only tested

- Reading the file and the options is only tested. That includes the rules for quotes and repeated
  names, refusing a damaged file, which mismarks a paper has, the order that `--lot` or `--seed`
  gives, and that `--withdraw` gives what an edited file would.
- So is all that's printed, including the ballots' values, the warning, and the winners and their
  order. The sheets of generated elections are compared with a separate ballot-by-ballot model, and
  a script counts and recounts a billion ballots.
- Generated elections also show that `--drop-zeros` changes no winner, and that `--sitting` changes
  none if those members would all have won anyway.
- That a group of voters wins the seats that its quotas earn is tested only in small elections, with
  5 or more places, a vote to spare and no sitting members.

The model and the claims both follow this page, and neither has been compared with a published count.
