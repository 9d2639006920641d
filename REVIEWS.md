# Reviews

## 2027-01-06, at 4665406

I found no bug in the count, and one small one in reading names.

### What I tried

- 30,000 drawn elections against a model of my own, with up to 10 candidates, both methods, every
  rounding and tie rule, mismarks, lots, seeds, `--withdraw`, `--sitting` and `--drop-zeros`. Every
  round's votes and quota, the winners in order and the exit code agreed. Shuffling the lines and
  moving withdrawals to `--withdraw` changed no sheet. `--drop-zeros` changed no winner, and nor did
  naming some of the winners as sitting members.
- 15,000 Meek counts of 1,000 ballots at 3 places, the fewest with no warning, under each rounding.
  35 of those 45,000 had other winners than at 9 places. README.md allows that in a close count.
- Odd names and comments, the limits of each number, wrong and repeated options, a file cut at every
  byte, a file given twice over, other line endings, links, pipes, a full disk, and a sheet as input.
- A million ballots, and 1,000 candidates.

I had no published count to compare with.

### Bug: a comment straight after a name isn't always taken as one

It's minor, and changed no count's figures. Run `tally --method gregory` on this file, in which the
first name has a space before its closing quote:

    2 1
    3 1 0
    2 2 0
    0
    "Ann "# the chair
    "Bo"
    "Club"

Ann should be elected. README.md says that `#` outside quotes begins a comment, and NOTES.md that a
name ends at the first quote that leaves its quotes in pairs. Both `"Ann"# the chair` and
`"Ann " # the chair` are read as Ann.

| Line 5 | Right name | What the program did |
|-|-|-|
| `"Ann "# the chair` | `Ann` | Exit 1: `expected the name of candidate 1, in double quotes` |
| `"Ann-"# x` or `"Ann/"# x` | `Ann-` or `Ann/` | The same |
| `"Ann "# 5'11"` | `Ann` | Exit 0, and declared `Ann "# 5'11` elected |

### Known gaps, for the owner to decide

README.md or NOTES.md allows each of these, and earlier tickets settled most of them. I saw each, and
list them because they could hurt a user.

1. **Gregory with few places can elect someone else, with no warning.** Take two seats, 369 ballots
   for Ada then Bo, 305 for Bo and 326 for Cy. Bo wins by 14 votes, but with `--places 1`, Ada's whole
   surplus of 35 is lost to rounding and Cy wins. It's the election that got Meek its warning.
2. **Rounding can decide an exact tie at the default places, and the lot is then ignored.** Take two
   seats, 5 ballots for A, 9 for B, C, A and 1 for C, B. By Meek, A and C would have 5 each, but C
   shows 4.999999996 and is eliminated, even with `--ties lot --lot 3,2,1`. With `--rounding down`,
   C wins. Neither sheet mentions a tie.
3. **Two names with a comma between them are one name.** With two candidates and the lines
   `"Ann","Bo"`, `"Club"` and `"Source"`, Bo's votes elected "Club", with exit 0.
4. **A lost line of ballots isn't noticed.** Removing one changed the winner, with exit 0. A file cut
   at a quote inside its title is counted too, under the shorter title.
5. **Meek can take minutes.** 100,000 ballots for 9 seats took 6 minutes, when 80,001 of them ranked
   a slate of 8 first, in any order. A million ballots that ranked all of 40 candidates took 7 seconds
   for 9 seats, 34 for 20 and 107 for 30. Gregory took about 5 seconds at most.
6. **`--drop-zeros` can still stop for a lot among candidates with no votes.** It did with 3 seats,
   5 candidates and votes for only 2. That's the first open question in NOTES.md.
7. **A name can still be cut short, unseen or easily confused.** `"Ann \"#1\" Lee"` is declared as
   `Ann \`, and `"Ann "#1" Lee"` as `Ann` if its first space is a no-break one. A name of only U+2800
   is accepted. `Bo Lee` with an ordinary space and with a no-break one pass as two candidates.
