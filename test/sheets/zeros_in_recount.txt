Vacancy

Method           weighted inclusive Gregory
Seats            2
Decimal places   2
Rounding         down
With no votes    eliminated together
Ties             by earlier rounds, the latest first, and then by lot
Withdrawn        Gus
Sitting members  Dee

Ballots cast   13
Valid ballots  13

Round 1: first preferences
  Quota: 5.00

  Candidate             Change  Votes
  Ada                            3.00
  Bo                             0.00  eliminated
  Cy                             4.00
  Dee                            0.00  sitting
  Eli                            4.00
  Fay                            2.00
  Hal                            0.00  eliminated
  (no preference left)           0.00
  (lost to rounding)             0.00
  (total)                       13.00

  Bo and Hal have no votes, and are eliminated together.

Round 2: the ballots of Bo and Hal move on
  Quota: 5.00

  Candidate             Change  Votes
  Ada                            3.00
  Bo                             0.00  eliminated
  Cy                             4.00
  Dee                            0.00  sitting
  Eli                            4.00
  Fay                            2.00  eliminated
  Hal                            0.00  eliminated
  (no preference left)           0.00
  (lost to rounding)             0.00
  (total)                       13.00

  Fay has the fewest votes of the newcomers, and is eliminated.

Round 3: the ballots of Fay move on
  Quota: 5.00

  Candidate             Change  Votes
  Ada                            3.00
  Bo                             0.00  eliminated
  Cy                     +2.00   6.00  elected
  Dee                            0.00  elected
  Eli                            4.00
  Fay                    -2.00   0.00  eliminated
  Hal                            0.00  eliminated
  (no preference left)           0.00
  (lost to rounding)             0.00
  (total)                       13.00

  Cy has reached the quota, and is elected.
  Dee is a sitting member, and keeps the seat.

Elected
  Cy   in round 3  new
  Dee  in round 3  sitting
