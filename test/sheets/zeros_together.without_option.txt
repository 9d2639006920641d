Chair

Method          weighted inclusive Gregory
Seats           1
Decimal places  5
Rounding        down
Ties            by earlier rounds, the latest first, and then by lot

Ballots cast   21
Valid ballots  21

Round 1: first preferences
  Quota: 11.00000

  Candidate             Change     Votes
  Ada                            9.00000
  Bo                             0.00000
  Cy                             8.00000
  Dee                            0.00000
  Eli                            4.00000
  Fay                            0.00000
  (no preference left)           0.00000
  (lost to rounding)             0.00000
  (total)                       21.00000

  Bo, Dee and Fay are tied on 0.00000 votes.

NO RESULT: only a lot can separate Bo, Dee and Fay.
