Mismarks

Method          weighted inclusive Gregory
Seats           2
Decimal places  2
Rounding        up
Ties            by earlier rounds, the latest first, and then by lot
Withdrawn       Dee

Ballots cast                                              30
Valid ballots                                             24
Rejected: no candidate is marked                           1
Rejected: an overvote comes before any usable preference   2
Rejected: only withdrawn candidates are marked             3
Valid, but counted only as far as an overvote              5
Valid, with a skipped rank closed up                       9
Valid, with a repeated candidate ignored                   4

Round 1: first preferences
  Quota: 9.00

  Candidate             Change  Votes
  Ada                           13.00  elected
  Bo                             5.00
  Cy                             6.00
  (no preference left)           0.00
  (lost to rounding)             0.00
  (total)                       24.00

  Ada has reached the quota, and is elected.
  Ada has the largest surplus, which moves on next.

Round 2: the surplus of Ada moves on
  Surplus: 4.00 of 13.00 votes
  Value of 13 ballots: 1.00 each, now 0.31
  Quota: 9.00

  Candidate             Change  Votes
  Ada                    -4.00   9.00  elected
  Bo                     +2.79   7.79
  Cy                     +1.24   7.24  eliminated
  (no preference left)           0.00
  (lost to rounding)     -0.03  -0.03
  (total)                       24.00

  Cy has the fewest votes, and is eliminated.

Round 3: the ballots of Cy move on
  Quota: 9.00

  Candidate             Change  Votes
  Ada                            9.00  elected
  Bo                             7.79  elected
  Cy                     -7.24   0.00  eliminated
  (no preference left)   +7.24   7.24
  (lost to rounding)            -0.03
  (total)                       24.00

  Bo is elected, since there's a seat for everyone who's left.

Elected
  Ada  in round 1
  Bo   in round 3
