Book club

Method          weighted inclusive Gregory
Seats           2
Decimal places  5
Rounding        down
Ties            by earlier rounds, the latest first, and then by lot

Ballots cast   14
Valid ballots  14

Round 1: first preferences
  Quota: 5.00000

  Candidate             Change     Votes
  Ada                            8.00000  elected
  Bo                             2.00000
  Cy                             4.00000
  (no preference left)           0.00000
  (lost to rounding)             0.00000
  (total)                       14.00000

  Ada has reached the quota, and is elected.
  Ada has the largest surplus, which moves on next.

Round 2: the surplus of Ada moves on
  Surplus: 3.00000 of 8.00000 votes
  Value of 8 ballots: 1.00000 each, now 0.37500
  Quota: 5.00000

  Candidate               Change     Votes
  Ada                   -3.00000   5.00000  elected
  Bo                    +3.00000   5.00000  elected
  Cy                               4.00000
  (no preference left)             0.00000
  (lost to rounding)               0.00000
  (total)                         14.00000

  Bo has reached the quota, and is elected.

Elected
  Ada  in round 1
  Bo   in round 2
