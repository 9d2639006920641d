Chair

Method          weighted inclusive Gregory
Seats           1
Decimal places  5
Rounding        down
With no votes   eliminated together
Ties            by earlier rounds, the latest first, and then by lot

Ballots cast   21
Valid ballots  21

Round 1: first preferences
  Quota: 11.00000

  Candidate             Change     Votes
  Ada                            9.00000
  Bo                             0.00000  eliminated
  Cy                             8.00000
  Dee                            0.00000  eliminated
  Eli                            4.00000
  Fay                            0.00000  eliminated
  (no preference left)           0.00000
  (lost to rounding)             0.00000
  (total)                       21.00000

  Bo, Dee and Fay have no votes, and are eliminated together.

Round 2: the ballots of Bo, Dee and Fay move on
  Quota: 11.00000

  Candidate             Change     Votes
  Ada                            9.00000
  Bo                             0.00000  eliminated
  Cy                             8.00000
  Dee                            0.00000  eliminated
  Eli                            4.00000  eliminated
  Fay                            0.00000  eliminated
  (no preference left)           0.00000
  (lost to rounding)             0.00000
  (total)                       21.00000

  Eli has the fewest votes, and is eliminated.

Round 3: the ballots of Eli move on
  Quota: 11.00000

  Candidate               Change     Votes
  Ada                              9.00000
  Bo                               0.00000  eliminated
  Cy                    +4.00000  12.00000  elected
  Dee                              0.00000  eliminated
  Eli                   -4.00000   0.00000  eliminated
  Fay                              0.00000  eliminated
  (no preference left)             0.00000
  (lost to rounding)               0.00000
  (total)                         21.00000

  Cy has reached the quota, and is elected.

Elected
  Cy  in round 3
