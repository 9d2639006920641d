Chair

Method          Meek
Seats           1
Decimal places  2
Rounding        up
With no votes   eliminated together
Ties            by earlier rounds, the latest first, and then by lot

Ballots cast   21
Valid ballots  21

Round 1: first preferences
  Quota: 10.51

  Candidate             Change  Votes
  Ada                            9.00
  Bo                             0.00  eliminated
  Cy                             8.00
  Dee                            4.00
  (no preference left)           0.00
  (lost to rounding)             0.00
  (total)                       21.00

  Bo has the fewest votes, and is eliminated.

Round 2: the ballots of Bo move on
  Quota: 10.51

  Candidate             Change  Votes
  Ada                            9.00
  Bo                             0.00  eliminated
  Cy                             8.00
  Dee                            4.00  eliminated
  (no preference left)           0.00
  (lost to rounding)             0.00
  (total)                       21.00

  Dee has the fewest votes, and is eliminated.

Round 3: the ballots of Dee move on
  Quota: 10.51

  Candidate             Change  Votes
  Ada                            9.00
  Bo                             0.00  eliminated
  Cy                     +4.00  12.00  elected
  Dee                    -4.00   0.00  eliminated
  (no preference left)           0.00
  (lost to rounding)             0.00
  (total)                       21.00

  Cy has reached the quota, and is elected.

Elected
  Cy  in round 3
