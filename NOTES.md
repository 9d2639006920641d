# Notes

## Rules that must always hold

1. Every vote is accounted for. In every round of a count or a recount, the votes that candidates
   hold, the votes with no preference left and the fractions lost to rounding add up exactly to the
   valid ballots. Each ballot follows its own preferences, and nobody holds less than nothing.
   Rounding loses less than one step of the last decimal place for each ballot that moves.
2. The order of the ballots in the file never changes the result.
3. Every count comes to an end. A finished one fills every seat that there's a candidate for, and
   never more.
4. A winner had reached the quota, took one of the last seats when there was one for everyone left,
   or is a sitting member.
5. Nobody is eliminated while they hold a quota, or while another continuing candidate has fewer
   votes, unless that candidate is a sitting member. Candidates are eliminated together only with
   `--drop-zeros`, and nobody who holds any part of a vote is among them.
6. A tie is decided only by the chosen rule, and the sheet says why.
7. A sitting member is never eliminated, and every finished recount elects them all, with no more
   newcomers than vacancies. If the same count without `--sitting` elects them all anyway, the
   recount has the same winners.
8. `--withdraw` counts exactly as if the file had also withdrawn those candidates.
9. A sheet carries the warning exactly when it has too few places and either it's Meek's or a
   surplus moves in one of its rounds. The warning changes nothing else.
10. A damaged or cut-off ballot file is refused, and never counted in part, unless what's left is a
    well-formed file.
11. Each name, and the title, is one visible item that's read whole by README.md's rule for quotes,
    and no two names differ only in case, invisible characters, or the kind or length of a space.
    Any other file is refused.

## Other rules that a user would notice

### Names

- Case follows Unicode's default rules, so `Işık` and `IŞIK` are two names.
- Names, the title and the seed can't hold control characters or direction marks.
- Any of Unicode's spaces, such as a no-break space, separates two quoted items, may follow a name,
  and sets a comment off.
- A nickname begins with one of Unicode's letters or decimal digits, so not with `²` or `Ⅷ`.
- A name of only blank Braille cells (U+2800) is accepted, since Unicode calls it neither default
  ignorable nor white space.
- A list is quoted for an `and` in lower case only, with any kind of space on each side, and whatever
  invisible characters it has. A name's own quotes are printed as written.

### Ballots

- A file is refused if a comment holds another kind of line ending, or an ASCII control character
  other than a tab.
- A line's number of ballots is a whole number, and at least 1.
- An overvote ends a ballot even if all but one of its candidates have withdrawn or been ranked
  already. `2=2` is just a mark for candidate 2.
- Empty ranks after a ballot's last mark or just before an overvote, marks after an overvote, and
  repeats of a withdrawn candidate aren't reported as mismarks.

### The count

- If fewer candidates stand than there are seats, the sheet says how many seats are left.
- If rounding lifts more candidates to the quota than there are seats, the highest are elected.
- The count ends as soon as the seats are filled, so the last surpluses don't move.
- Under Gregory, ballots that are worth nothing still move on, even from a group with no votes, so a
  later surplus can list them.
- In a recount, sitting members who reach the quota with equal votes are elected in order of number.
- If fewer newcomers stand than there are vacancies, the last vacancy is never filled, so every
  sitting member who has a quota is elected for having it.

### Options

- An option that's given twice is refused.
- A lot may list a candidate who has withdrawn, who's then left out of it.
- If the file and a list are both wrong, the file is reported. But `--withdraw` is checked as soon as
  the file's number of candidates is known, since the ballots can't be read without it.
