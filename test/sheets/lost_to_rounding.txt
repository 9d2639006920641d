City council

Method          weighted inclusive Gregory
Seats           3
Decimal places  5
Rounding        down
Ties            by earlier rounds, the latest first, and then by lot

Ballots cast   1000000
Valid ballots  1000000

Round 1: first preferences
  Quota: 250001.00000

  Candidate             Change          Votes
  Ada                            750007.00000  elected
  Bo                                  0.00000
  Cy                                  0.00000
  Dee                            249993.00000
  (no preference left)                0.00000
  (lost to rounding)                  0.00000
  (total)                       1000000.00000

  Ada has reached the quota, and is elected.
  Ada has the largest surplus, which moves on next.

Round 2: the surplus of Ada moves on
  Surplus: 500006.00000 of 750007.00000 votes
  Value of 750,007 ballots: 1.00000 each, now 0.66666
  Quota: 250001.00000

  Candidate                    Change          Votes
  Ada                   -500006.00000   250001.00000  elected
  Bo                    +499999.66662   499999.66662  elected
  Cy                                         0.00000
  Dee                                   249993.00000
  (no preference left)                       0.00000
  (lost to rounding)         +6.33338        6.33338
  (total)                              1000000.00000

  Bo has reached the quota, and is elected.
  Bo has the largest surplus, which moves on next.

Round 3: the surplus of Bo moves on
  Surplus: 249998.66662 of 499999.66662 votes
  Value of 750,007 ballots: 0.66666 each, now 0.33332
  Quota: 250001.00000

  Candidate                    Change          Votes
  Ada                                   250001.00000  elected
  Bo                    -249998.66662   250001.00000  elected
  Cy                    +249992.33324   249992.33324  eliminated
  Dee                                   249993.00000
  (no preference left)                       0.00000
  (lost to rounding)         +6.33338       12.66676
  (total)                              1000000.00000

  Cy has the fewest votes, and is eliminated.

Round 4: the ballots of Cy move on
  Quota: 250001.00000

  Candidate                    Change          Votes
  Ada                                   250001.00000  elected
  Bo                                    250001.00000  elected
  Cy                    -249992.33324        0.00000  eliminated
  Dee                                   249993.00000  elected
  (no preference left)  +249992.33324   249992.33324
  (lost to rounding)                        12.66676
  (total)                              1000000.00000

  Dee is elected, since there's a seat for everyone who's left.

Elected
  Ada  in round 1
  Bo   in round 2
  Dee  in round 4

WARNING: rounding may have changed the result. A Gregory count of 1000000 valid ballots needs --places 6 or more.
