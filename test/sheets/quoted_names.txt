Ward #3 "North"

Method          weighted inclusive Gregory
Seats           1
Decimal places  1
Rounding        down
Ties            by earlier rounds, the latest first, and then by lot

Ballots cast   21
Valid ballots  21

Round 1: first preferences
  Quota: 11.0

  Candidate             Change  Votes
  Ann                            12.0  elected
  Bo Lee-                         4.0
  BoLee                           3.0
  Cy "Él 2" Day                   2.0
  (no preference left)            0.0
  (lost to rounding)              0.0
  (total)                        21.0

  Ann has reached the quota, and is elected.

Elected
  Ann  in round 1
