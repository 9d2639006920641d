Board

Method          weighted inclusive Gregory
Seats           2
Decimal places  5
Rounding        down
With no votes   eliminated together
Ties            by earlier rounds, the latest first, and then by lot

Ballots cast   30
Valid ballots  30

Round 1: first preferences
  Quota: 11.00000

  Candidate             Change     Votes
  Ada                           14.00000  elected
  Bo                             7.00000
  Cy                             6.00000
  Dee                            3.00000
  Eli                            0.00000
  Fay                            0.00000
  Gus                            0.00000
  (no preference left)           0.00000
  (lost to rounding)             0.00000
  (total)                       30.00000

  Ada has reached the quota, and is elected.
  Ada has the largest surplus, which moves on next.

Round 2: the surplus of Ada moves on
  Surplus: 3.00000 of 14.00000 votes
  Value of 14 ballots: 1.00000 each, now 0.21428
  Quota: 11.00000

  Candidate               Change     Votes
  Ada                   -3.00000  11.00000  elected
  Bo                    +2.14280   9.14280
  Cy                               6.00000
  Dee                              3.00000
  Eli                   +0.85712   0.85712
  Fay                              0.00000  eliminated
  Gus                              0.00000  eliminated
  (no preference left)             0.00000
  (lost to rounding)    +0.00008   0.00008
  (total)                         30.00000

  Fay and Gus have no votes, and are eliminated together.

Round 3: the ballots of Fay and Gus move on
  Quota: 11.00000

  Candidate             Change     Votes
  Ada                           11.00000  elected
  Bo                             9.14280
  Cy                             6.00000
  Dee                            3.00000
  Eli                            0.85712  eliminated
  Fay                            0.00000  eliminated
  Gus                            0.00000  eliminated
  (no preference left)           0.00000
  (lost to rounding)             0.00008
  (total)                       30.00000

  Eli has the fewest votes, and is eliminated.

Round 4: the ballots of Eli move on
  Quota: 11.00000

  Candidate               Change     Votes
  Ada                             11.00000  elected
  Bo                               9.14280
  Cy                    +0.85712   6.85712
  Dee                              3.00000  eliminated
  Eli                   -0.85712   0.00000  eliminated
  Fay                              0.00000  eliminated
  Gus                              0.00000  eliminated
  (no preference left)             0.00000
  (lost to rounding)               0.00008
  (total)                         30.00000

  Dee has the fewest votes, and is eliminated.

Round 5: the ballots of Dee move on
  Quota: 11.00000

  Candidate               Change     Votes
  Ada                             11.00000  elected
  Bo                               9.14280  eliminated
  Cy                    +3.00000   9.85712
  Dee                   -3.00000   0.00000  eliminated
  Eli                              0.00000  eliminated
  Fay                              0.00000  eliminated
  Gus                              0.00000  eliminated
  (no preference left)             0.00000
  (lost to rounding)               0.00008
  (total)                         30.00000

  Bo has the fewest votes, and is eliminated.

Round 6: the ballots of Bo move on
  Quota: 11.00000

  Candidate               Change     Votes
  Ada                             11.00000  elected
  Bo                    -9.14280   0.00000  eliminated
  Cy                               9.85712  elected
  Dee                              0.00000  eliminated
  Eli                              0.00000  eliminated
  Fay                              0.00000  eliminated
  Gus                              0.00000  eliminated
  (no preference left)  +9.14280   9.14280
  (lost to rounding)               0.00008
  (total)                         30.00000

  Cy is elected, since there's a seat for everyone who's left.

Elected
  Ada  in round 1
  Cy   in round 6
