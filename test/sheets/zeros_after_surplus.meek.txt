Board

Method          Meek
Seats           2
Decimal places  4
Rounding        up
With no votes   eliminated together
Ties            by earlier rounds, the latest first, and then by lot

Ballots cast   30
Valid ballots  30

Round 1: first preferences
  Quota: 10.0001

  Candidate             Change    Votes
  Ada                           14.0000  elected
  Bo                             7.0000
  Cy                             6.0000
  Dee                            3.0000
  Eli                            0.0000
  Fay                            0.0000
  Gus                            0.0000
  (no preference left)           0.0000
  (lost to rounding)             0.0000
  (total)                       30.0000

  Ada has reached the quota, and is elected.

Round 2: the winners' surpluses move on
  Settled after 1 adjustment
  Fraction that Ada keeps: 0.7143
  Quota: 10.0001

  Candidate              Change    Votes
  Ada                   -3.9998  10.0002  elected
  Bo                    +2.8570   9.8570
  Cy                              6.0000
  Dee                             3.0000
  Eli                   +1.1428   1.1428
  Fay                             0.0000  eliminated
  Gus                             0.0000  eliminated
  (no preference left)            0.0000
  (lost to rounding)              0.0000
  (total)                        30.0000

  Fay and Gus have no votes, and are eliminated together.

Round 3: the ballots of Fay and Gus move on
  Settled after 0 adjustments
  Fraction that Ada keeps: 0.7143
  Quota: 10.0001

  Candidate             Change    Votes
  Ada                           10.0002  elected
  Bo                             9.8570
  Cy                             6.0000
  Dee                            3.0000
  Eli                            1.1428  eliminated
  Fay                            0.0000  eliminated
  Gus                            0.0000  eliminated
  (no preference left)           0.0000
  (lost to rounding)             0.0000
  (total)                       30.0000

  Eli has the fewest votes, and is eliminated.

Round 4: the ballots of Eli move on
  Settled after 0 adjustments
  Fraction that Ada keeps: 0.7143
  Quota: 10.0001

  Candidate              Change    Votes
  Ada                            10.0002  elected
  Bo                              9.8570
  Cy                    +1.1428   7.1428
  Dee                             3.0000  eliminated
  Eli                   -1.1428   0.0000  eliminated
  Fay                             0.0000  eliminated
  Gus                             0.0000  eliminated
  (no preference left)            0.0000
  (lost to rounding)              0.0000
  (total)                        30.0000

  Dee has the fewest votes, and is eliminated.

Round 5: the ballots of Dee move on
  Settled after 0 adjustments
  Fraction that Ada keeps: 0.7143
  Quota: 10.0001

  Candidate              Change    Votes
  Ada                            10.0002  elected
  Bo                              9.8570
  Cy                    +3.0000  10.1428  elected
  Dee                   -3.0000   0.0000  eliminated
  Eli                             0.0000  eliminated
  Fay                             0.0000  eliminated
  Gus                             0.0000  eliminated
  (no preference left)            0.0000
  (lost to rounding)              0.0000
  (total)                        30.0000

  Cy has reached the quota, and is elected.

Elected
  Ada  in round 1
  Cy   in round 5
