City council

Method          weighted inclusive Gregory
Seats           3
Decimal places  6
Rounding        down
Ties            by earlier rounds, the latest first, and then by lot

Ballots cast   1000000
Valid ballots  1000000

Round 1: first preferences
  Quota: 250001.000000

  Candidate             Change           Votes
  Ada                            750007.000000  elected
  Bo                                  0.000000
  Cy                                  0.000000
  Dee                            249993.000000
  (no preference left)                0.000000
  (lost to rounding)                  0.000000
  (total)                       1000000.000000

  Ada has reached the quota, and is elected.
  Ada has the largest surplus, which moves on next.

Round 2: the surplus of Ada moves on
  Surplus: 500006.000000 of 750007.000000 votes
  Value of 750,007 ballots: 1.000000 each, now 0.666668
  Quota: 250001.000000

  Candidate                     Change           Votes
  Ada                   -500006.000000   250001.000000  elected
  Bo                    +500005.666676   500005.666676  elected
  Cy                                          0.000000
  Dee                                    249993.000000
  (no preference left)                        0.000000
  (lost to rounding)         +0.333324        0.333324
  (total)                               1000000.000000

  Bo has reached the quota, and is elected.
  Bo has the largest surplus, which moves on next.

Round 3: the surplus of Bo moves on
  Surplus: 250004.666676 of 500005.666676 votes
  Value of 750,007 ballots: 0.666668 each, now 0.333336
  Quota: 250001.000000

  Candidate                     Change           Votes
  Ada                                    250001.000000  elected
  Bo                    -250004.666676   250001.000000  elected
  Cy                    +250004.333352   250004.333352  elected
  Dee                                    249993.000000
  (no preference left)                        0.000000
  (lost to rounding)         +0.333324        0.666648
  (total)                               1000000.000000

  Cy has reached the quota, and is elected.

Elected
  Ada  in round 1
  Bo   in round 2
  Cy   in round 3
