# Reviews

## 2027-01-06, at 4665406

I found no bug in the count, and one small one in reading names.

### What I tried

- 30,000 drawn elections against a model of my own, with up to 10 candidates, both methods, every
  rounding and tie rule, mismarks, lots, seeds, `--withdraw`, `--sitting` and `--drop-zeros`. Every
  round's votes and quota, the winners in order and the exit code agreed. Shuffling the lines and
  moving withdrawals to `--withdraw` changed no sheet. `--drop-zeros` changed no winner, and nor did
  naming some of the winners as sitting members.
- 15,000 Meek counts of 1,000 ballots at 3 places, the fewest with no warning, under each rounding.
  35 of those 45,000 had other winners than at 9 places. README.md allows that in a close count.
- Odd names and comments, the limits of each number, wrong and repeated options, a file cut at every
  byte, a file given twice over, other line endings, links, pipes, a full disk, and a sheet as input.
- A million ballots, and 1,000 candidates.

I had no published count to compare with.

### Bug: a comment straight after a name isn't always taken as one

It's minor, and changed no count's figures. Run `tally --method gregory` on this file, in which the
first name has a space before its closing quote:

    2 1
    3 1 0
    2 2 0
    0
    "Ann "# the chair
    "Bo"
    "Club"

Ann should be elected. README.md says that `#` outside quotes begins a comment, and NOTES.md that a
name ends at the first quote that leaves its quotes in pairs. Both `"Ann"# the chair` and
`"Ann " # the chair` are read as Ann.

| Line 5 | Right name | What the program did |
|-|-|-|
| `"Ann "# the chair` | `Ann` | Exit 1: `expected the name of candidate 1, in double quotes` |
| `"Ann-"# x` or `"Ann/"# x` | `Ann-` or `Ann/` | The same |
| `"Ann "# 5'11"` | `Ann` | Exit 0, and declared `Ann "# 5'11` elected |

### Known gaps, for the owner to decide

README.md or NOTES.md allows each of these, and earlier tickets settled most of them. I saw each, and
list them because they could hurt a user.

1. **Gregory with few places can elect someone else, with no warning.** Take two seats, 369 ballots
   for Ada then Bo, 305 for Bo and 326 for Cy. Bo wins by 14 votes, but with `--places 1`, Ada's whole
   surplus of 35 is lost to rounding and Cy wins. It's the election that got Meek its warning.
2. **Rounding can decide an exact tie at the default places, and the lot is then ignored.** Take two
   seats, 5 ballots for A, 9 for B, C, A and 1 for C, B. By Meek, A and C would have 5 each, but C
   shows 4.999999996 and is eliminated, even with `--ties lot --lot 3,2,1`. With `--rounding down`,
   C wins. Neither sheet mentions a tie.
3. **Two names with a comma between them are one name.** With two candidates and the lines
   `"Ann","Bo"`, `"Club"` and `"Source"`, Bo's votes elected "Club", with exit 0.
4. **A lost line of ballots isn't noticed.** Removing one changed the winner, with exit 0. A file cut
   at a quote inside its title is counted too, under the shorter title.
5. **Meek can take minutes.** 100,000 ballots for 9 seats took 6 minutes, when 80,001 of them ranked
   a slate of 8 first, in any order. A million ballots that ranked all of 40 candidates took 7 seconds
   for 9 seats, 34 for 20 and 107 for 30. Gregory took about 5 seconds at most.
6. **`--drop-zeros` can still stop for a lot among candidates with no votes.** It did with 3 seats,
   5 candidates and votes for only 2. That's the first open question in NOTES.md.
7. **A name can still be cut short, unseen or easily confused.** `"Ann \"#1\" Lee"` is declared as
   `Ann \`, and `"Ann "#1" Lee"` as `Ann` if its first space is a no-break one. A name of only U+2800
   is accepted. `Bo Lee` with an ordinary space and with a no-break one pass as two candidates.

## 2027-01-06, a second review, at 725d83b

I found no new bug. The code hasn't changed since the review above, so its bug stands.

### What I tried

- 8,000 small drawn elections by both methods at the default places, against counts of my own in
  exact fractions for Gregory and 50 digits for Meek. The winners differed in 49 and 57 of them, and
  each of those had an exact tie or a candidate with exactly a quota. In 12,000 more by Meek, many
  with slates, under each rounding, they differed only where there was an exact tie.
- 23,000 sheets, audited from their printed text: the changes and totals, Gregory's ballot values,
  Meek's votes from its fractions, the seed's lot, the warning, and the words of 15,000 ties. They
  came from drawn elections that were followed by up to three resignations in a row. All were right.
- Slates with just enough votes for their seats, and Meek counts in which nearly every vote runs out.
- Five million ballots for 150 candidates and 12 seats. Each method took 25 seconds or so, and 3.4 GB.
- Names in other scripts or like the sheet's own words, odd seeds, options with a value missing or
  split in two, a file name that isn't UTF-8, and closed input and output.

I had no published count to compare with either.

### More known gaps, for the owner to decide

README.md or NOTES.md allows each of these. I saw each, and list them because they could hurt a user.

8. **Gregory's default places can elect someone else in a large count, with no warning.** Take three
   seats, 750,007 ballots for A, B, C and 249,993 for D. C leads D by 12 votes, and wins with
   `--places 9` or by Meek. At the default 5 places, 12.66676 votes are lost to rounding and D wins.
   With nine seats, 900,018 ballots for a slate of nine in one order and 99,982 for a rival, 72 are
   lost and the rival wins. Each slate had a quota for every seat. README.md says that this can fail
   "with few places", which a reader may not take to include the default.
9. **Rounding decides exact ties under Gregory too, as in gap 2.** Take two seats, 11 ballots for A, B
   and 5 for C. A's whole surplus of 5 goes to B, who shows 4.99994 and is eliminated, even with
   `--ties lot --lot 1,2,3`. The sheet mentions no tie.
10. **A small Meek count can take a minute when rounding down.** Take 17 candidates and 15 seats. Let
    700 ballots rank 1 to 14 in a random order and then 15, and add the lines `32 15 16 17 0`,
    `33 16 15 17 0` and `35 17 15 16 0`. With `--seed 1 --rounding down`, those 800 ballots took 70
    seconds, and one round had 643,537 adjustments. Rounding up or to the nearest took under 0.1 s.
11. **A recount trusts its two lists, and doesn't say how many vacancies they leave.** In README.md's
    example, `--sitting 2,3` without `--withdraw 1` elects Ada, who resigned, as `new`. With
    `--withdraw 1 --sitting 2`, Dee takes Cy's seat. Neither sheet has a warning.
12. **A list of names is unclear if a name holds a comma or "and".** With the candidates `Lee, Ann`
    and `Bo and Cy`, the lot's row begins `Lee, Ann, Bo and Cy, `. And as in gap 7, `Bo Lee` with one
    space and with two pass as two candidates.
