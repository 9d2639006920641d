Forward

Method          weighted inclusive Gregory
Seats           1
Decimal places  1
Rounding        down
Ties            by earlier rounds, the earliest first, and then by lot

Ballots cast   16
Valid ballots  16

Round 1: first preferences
  Quota: 9.0

  Candidate             Change  Votes
  Ada                             4.0
  Bo                              4.0
  Cy                              5.0
  Dee                             2.0
  Eli                             1.0  eliminated
  (no preference left)            0.0
  (lost to rounding)              0.0
  (total)                        16.0

  Eli has the fewest votes, and is eliminated.

Round 2: the ballots of Eli move on
  Quota: 9.0

  Candidate             Change  Votes
  Ada                             4.0
  Bo                      +1.0    5.0
  Cy                              5.0
  Dee                             2.0  eliminated
  Eli                     -1.0    0.0  eliminated
  (no preference left)            0.0
  (lost to rounding)              0.0
  (total)                        16.0

  Dee has the fewest votes, and is eliminated.

Round 3: the ballots of Dee move on
  Quota: 9.0

  Candidate             Change  Votes
  Ada                     +1.0    5.0  eliminated
  Bo                              5.0
  Cy                              5.0
  Dee                     -2.0    0.0  eliminated
  Eli                             0.0  eliminated
  (no preference left)    +1.0    1.0
  (lost to rounding)              0.0
  (total)                        16.0

  Ada, Bo and Cy are tied on 5.0 votes.
    In round 1, Ada had 4.0, Bo had 4.0 and Cy had 5.0. The fewest: Ada and Bo.
    In round 2, Ada had 4.0 and Bo had 5.0. The fewest: Ada.
  Ada has the fewest votes, and is eliminated.

Round 4: the ballots of Ada move on
  Quota: 9.0

  Candidate             Change  Votes
  Ada                     -5.0    0.0  eliminated
  Bo                              5.0  eliminated
  Cy                              5.0
  Dee                             0.0  eliminated
  Eli                             0.0  eliminated
  (no preference left)    +5.0    6.0
  (lost to rounding)              0.0
  (total)                        16.0

  Bo and Cy are tied on 5.0 votes.
    In round 1, Bo had 4.0 and Cy had 5.0. The fewest: Bo.
  Bo has the fewest votes, and is eliminated.

Round 5: the ballots of Bo move on
  Quota: 9.0

  Candidate             Change  Votes
  Ada                             0.0  eliminated
  Bo                      -5.0    0.0  eliminated
  Cy                              5.0  elected
  Dee                             0.0  eliminated
  Eli                             0.0  eliminated
  (no preference left)    +5.0   11.0
  (lost to rounding)              0.0
  (total)                        16.0

  Cy is elected, since there's a seat for everyone who's left.

Elected
  Cy  in round 5
