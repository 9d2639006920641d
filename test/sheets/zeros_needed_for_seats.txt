Empty seat

Method          weighted inclusive Gregory
Seats           3
Decimal places  2
Rounding        down
With no votes   eliminated together
Ties            by earlier rounds, the latest first, and then by lot

Ballots cast   17
Valid ballots  17

Round 1: first preferences
  Quota: 5.00

  Candidate             Change  Votes
  Ada                            9.00  elected
  Bo                             8.00  elected
  Cy                             0.00
  Dee                            0.00
  Eli                            0.00
  (no preference left)           0.00
  (lost to rounding)             0.00
  (total)                       17.00

  Ada has reached the quota, and is elected.
  Bo has reached the quota, and is elected.
  Ada has the largest surplus, which moves on next.

Round 2: the surplus of Ada moves on
  Surplus: 4.00 of 9.00 votes
  Value of 9 ballots: 1.00 each, now 0.44
  Quota: 5.00

  Candidate             Change  Votes
  Ada                    -4.00   5.00  elected
  Bo                             8.00  elected
  Cy                             0.00
  Dee                            0.00
  Eli                            0.00
  (no preference left)   +3.96   3.96
  (lost to rounding)     +0.04   0.04
  (total)                       17.00

  Bo has the largest surplus, which moves on next.

Round 3: the surplus of Bo moves on
  Surplus: 3.00 of 8.00 votes
  Value of 8 ballots: 1.00 each, now 0.37
  Quota: 5.00

  Candidate             Change  Votes
  Ada                            5.00  elected
  Bo                     -3.00   5.00  elected
  Cy                             0.00
  Dee                            0.00
  Eli                            0.00
  (no preference left)   +2.96   6.92
  (lost to rounding)     +0.04   0.08
  (total)                       17.00

  Cy, Dee and Eli are tied on 0.00 votes.

NO RESULT: only a lot can separate Cy, Dee and Eli.
