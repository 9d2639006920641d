Gardening club committee

Method          weighted inclusive Gregory
Seats           2
Decimal places  5
Rounding        down
Ties            by earlier rounds, the latest first, and then by lot

Ballots cast                                   31
Valid ballots                                  30
Rejected: no candidate is marked                1
Valid, but counted only as far as an overvote   1
Valid, with a skipped rank closed up            4

Round 1: first preferences
  Quota: 11.00000

  Candidate             Change     Votes
  Ada                           13.00000  elected
  Bo                             2.00000
  Cy                             7.00000
  Dee                            4.00000
  Eli                            4.00000
  (no preference left)           0.00000
  (lost to rounding)             0.00000
  (total)                       30.00000

  Ada has reached the quota, and is elected.
  Ada has the largest surplus, which moves on next.

Round 2: the surplus of Ada moves on
  Surplus: 2.00000 of 13.00000 votes
  Value of 13 ballots: 1.00000 each, now 0.15384
  Quota: 11.00000

  Candidate               Change     Votes
  Ada                   -2.00000  11.00000  elected
  Bo                    +1.53840   3.53840  eliminated
  Cy                               7.00000
  Dee                              4.00000
  Eli                              4.00000
  (no preference left)  +0.46152   0.46152
  (lost to rounding)    +0.00008   0.00008
  (total)                         30.00000

  Bo has the fewest votes, and is eliminated.

Round 3: the ballots of Bo move on
  Quota: 11.00000

  Candidate               Change     Votes
  Ada                             11.00000  elected
  Bo                    -3.53840   0.00000  eliminated
  Cy                    +1.53840   8.53840
  Dee                   +2.00000   6.00000
  Eli                              4.00000  eliminated
  (no preference left)             0.46152
  (lost to rounding)               0.00008
  (total)                         30.00000

  Eli has the fewest votes, and is eliminated.

Round 4: the ballots of Eli move on
  Quota: 11.00000

  Candidate               Change     Votes
  Ada                             11.00000  elected
  Bo                               0.00000  eliminated
  Cy                               8.53840  eliminated
  Dee                   +3.00000   9.00000
  Eli                   -4.00000   0.00000  eliminated
  (no preference left)  +1.00000   1.46152
  (lost to rounding)               0.00008
  (total)                         30.00000

  Cy has the fewest votes, and is eliminated.

Round 5: the ballots of Cy move on
  Quota: 11.00000

  Candidate               Change     Votes
  Ada                             11.00000  elected
  Bo                               0.00000  eliminated
  Cy                    -8.53840   0.00000  eliminated
  Dee                              9.00000  elected
  Eli                              0.00000  eliminated
  (no preference left)  +8.53840   9.99992
  (lost to rounding)               0.00008
  (total)                         30.00000

  Dee is elected, since there's a seat for everyone who's left.

Elected
  Ada  in round 1
  Dee  in round 5
