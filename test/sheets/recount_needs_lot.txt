Club officers

Method           Meek
Seats            2
Decimal places   1
Rounding         up
Ties             by earlier rounds, the latest first, and then by lot
Withdrawn        Ada
Sitting members  Cy

Ballots cast   13
Valid ballots  13

Round 1: first preferences
  Quota: 4.4

  Candidate             Change  Votes
  Bo                              2.0
  Cy                              2.0  sitting
  Dee                             2.0
  Eli                             3.0
  Fay                             4.0
  (no preference left)            0.0
  (lost to rounding)              0.0
  (total)                        13.0

  Bo and Dee are tied on 2.0 votes.

NO RESULT: only a lot can separate Bo and Dee.

WARNING: rounding may have changed the result. A Meek count of 13 valid ballots needs --places 2 or more.
