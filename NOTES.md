# Notes

## Open questions about the spec

- **What if the chosen rule can't separate a tie?** The spec doesn't say. A default lot would favor
  the same candidates in every election, so the count stops and asks the officials for one.
- **Can "fractions lost to rounding" be negative?** Rounding a Gregory transfer value up makes votes
  instead of losing them. The sheet shows that as a negative loss, so that the round still adds up.
- **When has a Meek count settled?** The spec gives no tolerance. Here it has settled when another
  adjustment would change no winner's fraction at the chosen number of decimal places. That can be
  slow. Say that 50,001 of 100,000 voters rank a slate of 8 first, in any order, for 15 seats. The
  slate's one spare vote goes round for 78,000 adjustments, or 5 minutes, against 15 seconds with 100
  to spare. The alternative is to stop once the surpluses are too small to save the lowest
  candidate, which would change the figures on most Meek sheets.
- **Should Meek refuse few decimal places?** They're accepted, with no warning on the sheet. Take two
  seats, and 369 ballots for A then B, 305 for B and 326 for C. With `--places 1`, A's fraction
  rounds up to 1.0, so B is eliminated while A holds the surplus that would have elected B. The
  alternative is a minimum that depends on the number of ballots.
- **Is it a tie if only rounding separates two candidates?** Here it isn't: votes are compared exactly
  as they're printed. Take two seats, and 5 ballots for A, 9 for B, C, A and 1 for C, B. Meek gives
  C 4.999999996 to A's 5, so A wins whatever the tie rule is, and with `--rounding down` C does.
  Gregory does the like. The alternative is a margin within which the tie rule decides.
- **Which numbers of decimal places make sense?** 1 to 9 are accepted. With 0, a ballot could only
  move on whole or not at all. Beyond 9, a billion ballots wouldn't fit the 64-bit arithmetic.
- **How much damage can be noticed?** BLT has no checksum, so a change that leaves a well-formed
  file, such as a lost line of ballots, is counted as it stands. A file that's cut off inside a
  title that has quotes of its own may be too, but it still has all of its ballots.

## Rules that must always hold

1. Every vote is accounted for. In every round, the votes that candidates hold, the votes with no
   preference left and the fractions lost to rounding add up exactly to the valid ballots. Each
   ballot follows its own preferences, and nobody holds less than nothing.
2. Only fractions are lost to rounding: less than one step of the last decimal place for each ballot
   that moves.
3. The order of the ballots in the file never changes the result.
4. A finished count fills every seat that there's a candidate for, and never more.
5. Nobody is eliminated while they hold a quota, or while another continuing candidate has fewer
   votes.
6. A tie is decided only by the chosen rule, and the sheet says why.
7. A damaged or cut-off ballot file is refused, and never counted in part.
8. A winner had reached the quota, or took one of the last seats when there was one for everyone left.
9. Every count comes to an end.

## Other rules that a user would notice

- Candidates' names have to differ by more than case. Names, the title and the seed can't be blank or
  hold control characters.
- Where a name could end at several quotes, it ends at the first that leaves its quotes in pairs, and
  the rest is a comment. If none does, the file is refused.
- A file is refused if a comment holds another kind of line ending, or an ASCII control character
  other than a tab.
- A line's number of ballots is a whole number, and at least 1.
- An overvote ends a ballot even if all but one of its candidates have withdrawn or been ranked
  already. `2=2` is just a mark for candidate 2.
- Empty ranks after a ballot's last mark or just before an overvote, marks after an overvote, and
  repeats of a withdrawn candidate aren't reported as mismarks.
- Candidates with no votes are eliminated one at a time too, so two of them need a lot.
- A lot may list a candidate who has withdrawn, who's then left out of it.
- If fewer candidates stand than there are seats, all are elected, and the sheet says how many seats
  are left.
- If rounding lifts more candidates to the quota than there are seats, the highest are elected.
- The count ends as soon as the seats are filled, so the last surpluses don't move.
- A round's table shows who's elected or eliminated after that round's decisions.
- An option that's given twice is refused.
