# Notes

## Open questions about the spec

- Should `Işık` and `IŞIK` be refused as one name? In Turkish they differ only in case, but case here
  follows Unicode's default rules, which pair `I` with `i`, so both are accepted. Taking `ı` and `i`
  as one letter would also refuse different names, such as `Kır` and `Kir`.

## Rules that must always hold

1. Every vote is accounted for. In every round, the votes that candidates hold, the votes with no
   preference left and the fractions lost to rounding add up exactly to the valid ballots. Each
   ballot follows its own preferences, and nobody holds less than nothing.
2. Only fractions are lost to rounding: less than one step of the last decimal place for each ballot
   that moves.
3. The order of the ballots in the file never changes the result.
4. A finished count fills every seat that there's a candidate for, and never more.
5. Nobody is eliminated while they hold a quota, or while another continuing candidate has fewer
   votes, unless that candidate is a sitting member.
6. A tie is decided only by the chosen rule, and the sheet says why.
7. A damaged or cut-off ballot file is refused, and never counted in part, unless what's left is a
   well-formed file.
8. A winner had reached the quota, took one of the last seats when there was one for everyone left,
   or is a sitting member.
9. Every count comes to an end.
10. A sheet carries the warning exactly when it has too few places and either it's Meek's or a
    surplus moves in one of its rounds. The warning changes nothing else.
11. Every candidate on a sheet has a visible name, which was one item in the file.
12. A sitting member is never eliminated, and every finished recount elects them all, with no more
    newcomers than vacancies. Rule 1 holds for a recount too.
13. If the same count without `--sitting` elects all the sitting members anyway, the recount has the
    same winners.
14. `--withdraw` counts exactly as if the file had also withdrawn those candidates.
15. Candidates are eliminated together only with `--drop-zeros`, and nobody who holds any part of a
    vote is among them.
16. A name or the title is read whole by README.md's one rule for quotes, or the file is refused.
17. No two candidates' names differ only in case, invisible characters, or the kind or length of a
    space.

## Other rules that a user would notice

- There's no default lot. A count that needs one stops, and asks the officials for it.
- Rounding up under Gregory makes votes, which the sheet shows as a negative loss.
- A Meek count has settled when no fraction changes, even where that's slow.
- Decimal places run from 1 to 9. Too few for a count get a warning, and aren't refused.
- Votes are compared exactly as they're printed, with no margin, so candidates whom only rounding
  separates aren't tied.
- Damage that leaves a well-formed file, such as a lost line of ballots, is counted as it stands.
- Names, the title and the seed can't hold control characters or direction marks.
- Any of Unicode's spaces, such as a no-break space, separates two quoted items, may follow a name,
  and sets a comment off.
- A nickname begins with one of Unicode's letters or decimal digits, so not with `²` or `Ⅷ`.
- A list is quoted for an `and` in lower case only, with any kind of space on each side, and whatever
  invisible characters it has. A name's own quotes are printed as written.
- A name of only blank Braille cells (U+2800) is accepted, since Unicode calls it neither default
  ignorable nor white space.
- A file is refused if a comment holds another kind of line ending, or an ASCII control character
  other than a tab.
- A line's number of ballots is a whole number, and at least 1.
- An overvote ends a ballot even if all but one of its candidates have withdrawn or been ranked
  already. `2=2` is just a mark for candidate 2.
- Empty ranks after a ballot's last mark or just before an overvote, marks after an overvote, and
  repeats of a withdrawn candidate aren't reported as mismarks.
- Without `--drop-zeros`, candidates with no votes are eliminated one at a time too, so two of them
  need a lot.
- With `--drop-zeros`, they still go one at a time if the group's going would leave a seat empty, and
  their tie may need a lot.
- A sitting member with no votes is never in the group, which is the newcomers with no votes, if
  there are two or more.
- Under Gregory, a group's ballots that are worth nothing move on like any others, so a later surplus
  can list them.
- A lot may list a candidate who has withdrawn, who's then left out of it.
- If fewer candidates stand than there are seats, all are elected, and the sheet says how many seats
  are left.
- If rounding lifts more candidates to the quota than there are seats, the highest are elected.
- The count ends as soon as the seats are filled, so the last surpluses don't move.
- A round's table shows who's elected or eliminated after that round's decisions.
- An option that's given twice is refused.
- If the file and a list are both wrong, the file is reported. But `--withdraw` is checked as soon as
  the file's number of candidates is known, since the ballots can't be read without it.
- In a recount, sitting members who reach the quota with equal votes are elected in order of number.
- If fewer newcomers stand than there are vacancies, the last vacancy is never filled, so every
  sitting member who has a quota is elected for having it.
