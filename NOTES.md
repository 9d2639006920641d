# Notes

## Open questions about the spec

- **What if the chosen rule can't separate a tie?** The spec doesn't say. A default lot would favor
  the same candidates in every election, so the count stops and asks the officials for one.
- **Can "fractions lost to rounding" be negative?** Rounding a Gregory transfer value up makes votes
  instead of losing them. The sheet shows that as a negative loss, so that the round still adds up.
- **When has a Meek count settled?** The spec gives no tolerance. Here it has settled when another
  adjustment would change no winner's fraction at the chosen number of decimal places.

## Rules that must always hold

1. Every vote is accounted for. In every round, the votes that candidates hold, the votes with no
   preference left and the fractions lost to rounding add up exactly to the valid ballots.
2. Only fractions are lost to rounding: less than one step of the last decimal place for each ballot
   that moves.
3. The order of the ballots in the file never changes the result.
4. A finished count fills every seat that there's a candidate for, and never more.
5. Nobody is eliminated while they hold a quota, or while somebody else has fewer votes.
6. A tie is decided only by the chosen rule, and the sheet says why.
7. A damaged or cut-off ballot file is refused, and never counted in part.
