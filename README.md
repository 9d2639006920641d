# tally

Counts ranked ballots for several seats by the single transferable vote, under Gregory or Meek
rules, and prints a count sheet that accounts for every fraction of a vote in every round.

    stet build -o tmp/tally
    tmp/tally --method gregory examples/club.blt
    tmp/tally --method meek --seed 4162 examples/club.blt
    tmp/tally --method gregory --places 2 --rounding nearest --ties forward --lot 3,1,5,2,4 examples/club.blt

The first two counts print [club.gregory.txt](examples/club.gregory.txt) and
[club.meek.txt](examples/club.meek.txt). Give `-` as the file to read standard input.

| Option | Values | Default |
|-|-|-|
| `--method` | `gregory` or `meek` | required |
| `--places` | 1 to 9 decimal places | 5 for Gregory, 9 for Meek |
| `--rounding` | `down`, `up` or `nearest` (halves go up) | down for Gregory, up for Meek |
| `--drop-zeros` | takes none, and eliminates [candidates with no votes](#candidates-with-no-votes) together | one at a time |
| `--ties` | `backward`, `forward` or `lot` | `backward` |
| `--lot` or `--seed` | the lot, as [Ties](#ties) explains | none |
| `--withdraw` | candidates' numbers, as in `1,5`, to count as if the file had also withdrawn them | none |
| `--sitting` | the numbers of the members who keep their seats in a recount, as in `2,3` | none |

The exit code is 0 for a finished count, 1 for a wrong ballot file, 2 for a wrong option or a file
that can't be read, 3 for a tie that needs a lot, and 4 if the sheet couldn't be written.

## The ballot file

The file is UTF-8 text in the BLT format, with one item on each line. Lines end with LF or CR LF.
Blank lines are ignored, and `#` outside quotes begins a comment.

    4 2          # Four candidates, numbered from 1, and two seats.
    -2           # Optional: candidate 2 has withdrawn.
    7 1 3 4 0    # Seven ballots rank candidates 1, 3 and 4. Each such line ends with 0.
    4 3 - 1 0    # A dash is a rank that the voter skipped.
    2 4 1=3 0    # An overvote: 1 and 3 were given the same rank.
    1 0          # A blank ballot.
    0            # The end of the ballots.
    "Ada"
    "Bo"
    "Cy"
    "Dee"
    "The election's title"

Every name, and the title, is read by one rule, from left to right:

- After the opening quote, a quote that's followed at once by a letter or a digit, in any script,
  begins a nickname. The next quote closes it, as in `"Ann "Nan" Lee"`.
- Any other quote ends the name. Only white space or a comment may follow.
- A comment that touches that closing quote may hold no quote. One that's set off by a space may.

Any other line is refused, such as `"Ann","Bo"` or `"Ann "#1" Lee"`. Use single or curly quotes for
anything else, as in `"Ann '#1' Lee"` or `"Ann “#1” Lee"`. Two quotes with only spaces between them
are taken for two items on one line, and are refused even inside a name. So write a party as
`"Ann A (Green)"`, and not as `"Ann A" "Green"`.

Invisible characters are those that Unicode calls default ignorable, such as a zero-width space. A
name, a title or a seed with nothing but these and white space is refused as blank. Names that differ
only by these, by case, or by the kind or length of a space are refused as the same, though `BoLee`
isn't `Bo Lee`. Any other name is printed as written, since some languages need the joiners, but a
direction mark is refused.

A file may hold up to a billion ballots. One that breaks the format, names an unknown candidate or
has no valid ballot is refused whole. Voters' own mistakes are handled as below, and the sheet says
how many ballots had each.

| Mismark | What happens |
|-|-|
| A skipped rank | Later preferences move up. |
| A candidate ranked more than once | Only the first of those marks counts. |
| An overvote | The ballot counts as far as the rank before it. |
| No usable preference: blank, overvoted first, or only for withdrawn candidates | The ballot is rejected, and isn't among the valid ballots. |

## The rules

After each round, everyone who has reached the quota is elected. If no surplus is waiting to move,
the candidate with the fewest votes is eliminated, one in a round. Once there's a seat for everyone
who's left, they're all elected. Withdrawn candidates are passed over throughout.

**Gregory** is the weighted inclusive variant, which Scottish councils use. The quota is
valid ballots ÷ (seats + 1), without its fraction, plus 1. Surpluses move one in a round, the largest
first. Every ballot that the winner holds goes to its next continuing candidate, at its own value ×
surplus ÷ the winner's votes, rounded once. An eliminated candidate's ballots move at the value they
have. If rounding up adds votes, the loss to rounding is negative.

**Meek** has each winner keep a fraction of whatever reaches them, even later in the count. What's
kept of each ballot is rounded and exactly the rest moves on, so the loss to rounding is always 0.
The quota is the votes that candidates hold ÷ (seats + 1), rounded down, plus one step of the last
decimal place. The fraction of each winner above the quota is multiplied by quota ÷ their votes and
rounded, and the ballots are counted again, until no fraction changes. That's one round. A fraction
never rises, so rounding can leave a winner below the quota, even with nothing. It can also leave
them above it, with a surplus that doesn't move before the next elimination.

Rounding applies to each ballot, so its effect grows with their number. With few places it can
change who wins. With any number, it can separate candidates who'd otherwise be tied.

A count has too few places when 10 to the power of the places is less than the number of valid
ballots. **Gregory's default of 5 places is too few for more than 100,000 ballots,** and can then
elect someone else. The count goes ahead all the same, with the same exit code, but its sheet ends
with a warning that gives the fewest places that would be enough:

    WARNING: rounding may have changed the result. A Meek count of 1000 valid ballots needs --places 3 or more.

A Gregory sheet warns only if a surplus moves in one of its rounds, since nothing else is rounded. A
very close count can turn on rounding even without a warning.

### Candidates with no votes

With `--drop-zeros`, whenever the count comes to an elimination and two or more continuing candidates
have no votes, they all go at once, and one round follows for the group:

    Bo, Dee and Fay have no votes, and are eliminated together.

That isn't a tie, so it needs no lot. "No votes" means exactly zero in that round's table, even for
someone who holds ballots whose value was rounded to nothing. Surpluses still move first. The sheet's
opening table says that the option was given. There are two exceptions:

- If the group's going would leave too few candidates for the seats, they go one at a time, as without
  the option. Some of them will be elected, so that is a tie, and may need a lot.
- In a recount, the group is only the newcomers with no votes, if there are two or more. A sitting
  member is never in it.

### Ties

A tie can be over who's eliminated, whose surplus moves first, or who takes the last seat.
`backward` compares the tied candidates in the latest earlier round in which they differed, and
`forward` in the earliest. That's repeated among any who are still tied. If no round separates them,
or the rule is `lot`, the lot decides. The sheet gives each comparison.

The lot is one order of the candidates for the whole count, so draw it beforehand. Whoever is earlier
in it is treated as having more votes.

- `--lot 3,1,5,2,4` gives an order that was drawn by hand. It lists every candidate who's standing.
- `--seed 4162` sorts them by the SHA-256 of the seed, a comma and their number, the lowest first.
  Choose it in public, as by rolling dice. Anyone can check it: `printf '4162,1' | sha256sum`.

If a lot is needed and neither was given, the sheet stops at that tie and declares no result.

### Lists of names

Wherever a sheet lists two or more names, and any of them has a comma or the word `and` between
spaces, every name in that list is in double quotes:

    Lot, most favored first  "Fox, Cy", "Lee, Ann" and "Day, Bo"

A name is never quoted in a table of candidates, on its own, or beside its figure.

## Filling a vacancy

When a member resigns, recount the original file without them, and name the members who stay. In
[allotment.blt](examples/allotment.blt), Ada (1), Bo (2) and Cy (3) won the three seats, and Ada has
resigned:

    tmp/tally --method gregory --withdraw 1 --sitting 2,3 examples/allotment.blt

That prints [allotment.recount.txt](examples/allotment.recount.txt), which ends:

    Elected
      Bo   in round 1  sitting
      Eli  in round 4  new
      Cy   in round 4  sitting

With `--withdraw 1` alone, Dee would take Cy's seat. Anyone who declines the seat should be withdrawn
too, so if Eli (5) does, give `--withdraw 1,5`. The original count's lot or seed can be used again.

Everyone who stands and isn't a sitting member is a newcomer. The vacancies are the file's seats less
the sitting members. The quota still comes from all the seats, and sitting members receive votes,
reach the quota and pass on surpluses like anyone else. After each round, under either method:

1. Those with a quota are elected, the most votes first, until newcomers have filled the last
   vacancy. Among equals, sitting members come first, with no tie. Equal newcomers are tied only if
   they outnumber the vacancies left. A newcomer who has a quota but finds no vacancy is neither
   elected nor eliminated.
2. If there's a vacancy for every continuing newcomer, they're all elected.
3. If no vacancy or no continuing newcomer is left, the count ends. Each sitting member who isn't yet
   elected keeps their seat, quota or not, in order of number.
4. Otherwise surpluses move as usual. Where someone must be eliminated, it's the newcomer with the
   fewest votes, however few a sitting member has. Only newcomers are in that tie.

Both options take their numbers in any order, and `--withdraw` may repeat someone whom the file
withdraws. The exit code is 2 if a list is empty, repeats a number or has an unknown one, if a sitting
member is withdrawn, or if the sitting members leave no vacancy. It's 1 if the withdrawals leave no
valid ballot.

## What's proved, and what's tested

The proofs are about the count itself: its rounds, its decisions and their reasons. Apart from one
rule about names, reading the file's text and the options is only tested. So is printing the sheet,
including its list of winners.

They show that a count follows [the rules](#the-rules) with the chosen rounding. They don't show that
it elects those whom an unrounded count would, even when there's no warning. Below, votes are the
rounded figures, and a tie means that those are exactly equal.

The rules that the code is compared with are in `src/*_rules.stet`, and `tabulate` gathers the claims.

**The names**

- The title and every name have a character that's neither invisible nor white space. That's checked
  as each is read. The rule for quotes, and refusing two items on a line or a repeated name, are only
  tested.

**The papers**

- A ranking has every standing candidate who's marked before any overvote, once each, in the order
  of their first marks.
- The count gets each ranking as many times as it was cast. The same papers, in any order and
  however they're grouped in lines, give the very same ballots, total and counts of mismarks.

**The votes**

- In every round, the candidates' votes, the votes with no preference left and the loss to rounding
  add up exactly to the valid ballots.
- Nobody holds less than nothing, and a candidate who's out holds nothing once their ballots have
  moved. A ballot isn't exhausted while it ranks a continuing candidate, and never passes over one.
  It counts in full for a continuing candidate if everyone above them on it is out.
- Under Gregory, every round's figures are what following each ballot by [the rules](#the-rules)
  gives. Under Meek, they come from each winner keeping their fraction of each ballot. A winner's
  fraction changes only as the rules say, and a round ends only when no fraction would change again.
- Each share is rounded in the chosen direction. A Gregory surplus loses or gains less than one step
  of the last place for each ballot that moves, and never gains when rounding down. Eliminations and
  Meek rounds lose nothing.
- The rule for the warning picks out exactly the counts in which 10 to the power of the places is
  less than the valid ballots and, under Gregory, a surplus moved. It gives the fewest places that
  avoid the warning. Giving it the right ballots and rounds, and printing its answer, are only tested.

**The decisions**

- Every round's quota is the one that the rules give.
- There are only three ways to win. A candidate has the quota, and no continuing candidate has more
  votes. Or there's a seat for everyone who's left. Or a sitting member keeps their seat, once the
  vacancies are filled or no continuing newcomer is left.
- An eliminated candidate had the fewest votes, leaving aside any sitting members, and no continuing
  candidate had a quota. Under Gregory, no surplus was waiting to move, and the one that moves is the
  largest. Under Meek, the count had settled, though rounding may have left a winner some surplus.
- Candidates are eliminated together only with `--drop-zeros`, and each of them had exactly no votes.
  With it, an elimination takes all the newcomers who have no votes, with no tie, whenever there are
  two or more and the seats can be filled without them. Otherwise it takes one candidate.
- A sitting member is never eliminated, and every finished recount elects them all, with no more
  newcomers than vacancies. All that's proved about the votes holds for a recount too.
- A choice has a recorded reason exactly if there was a tie to break. The reason names all who were
  tied, cites the rounds that the chosen rule calls for, and says what their figures show. The lot
  decides only among those whom the rule leaves tied, and by its order.
- A lot lists everyone who stands, once. A count that has one never stops at a tie, and a count
  without one stops only at a tie that the rule can't break.
- A finished count elects as many candidates as there are seats, or everyone who stands if that's
  fewer.
- No count runs forever. But no time is promised, and Meek can take minutes. A million ballots that
  ranked all of 40 candidates took 7 seconds for 9 seats, and nearly 2 minutes for 30. Just 100,000
  took 6 minutes, where a slate of winners passed votes to each other and had almost none to spare.

**Checked at run time.** It isn't proved that every good file gets a sheet. The program checks some
of its own steps as it runs, such as that no sum overflows, and a failed check ends it without one.

**Only tested.** That's reading the file and the options, refusing a damaged file, which mismarks a
paper has, the order that `--lot` or `--seed` gives, and the printed text, including its ballot
values. Generated elections have mismarks, and any lot or none. Their printed figures, reasons,
counts of mismarks, winners and warnings are compared with a separate ballot-by-ballot model. They're
also checked for adding up, and for being the same after a shuffle. That a group of voters wins the
seats that its quotas earn is tested only in small elections, with 5 or more places, a vote to spare
and no sitting members. With too few places it can fail, even at Gregory's default. A script counts
and recounts a billion ballots. The model and the claims both follow this page, and neither has been
compared with a published count.

Three things about a recount are only tested too. `--withdraw` gives what an edited file would. Those
who are elected without a quota are declared in the right order. And if the same count without
`--sitting` elects all the sitting members anyway, the recount has the same winners, which is tried
on generated elections with every choice of sitting members from the five candidates who can be ranked.

It's also only tested that `--drop-zeros` changes no winner: the same count without it, given a lot
if it needs one, elects the same candidates.
