Gardening club committee

Method                   Meek
Seats                    2
Decimal places           9
Rounding                 up
Ties                     by earlier rounds, the latest first, and then by lot
Seed of the lot          "4162"
Lot, most favored first  Eli, Bo, Dee, Ada and Cy

Ballots cast                                   31
Valid ballots                                  30
Rejected: no candidate is marked                1
Valid, but counted only as far as an overvote   1
Valid, with a skipped rank closed up            4

Round 1: first preferences
  Quota: 10.000000001

  Candidate             Change         Votes
  Ada                           13.000000000  elected
  Bo                             2.000000000
  Cy                             7.000000000
  Dee                            4.000000000
  Eli                            4.000000000
  (no preference left)           0.000000000
  (lost to rounding)             0.000000000
  (total)                       30.000000000

  Ada has reached the quota, and is elected.

Round 2: the winners' surpluses move on
  Settled after 8 adjustments
  Fraction that Ada keeps: 0.750000001
  Quota: 9.750000002

  Candidate                   Change         Votes
  Ada                   -3.249999987   9.750000013  elected
  Bo                    +2.499999990   4.499999990
  Cy                                   7.000000000
  Dee                                  4.000000000  eliminated
  Eli                                  4.000000000
  (no preference left)  +0.749999997   0.749999997
  (lost to rounding)                   0.000000000
  (total)                             30.000000000

  Dee and Eli are tied on 4.000000000 votes.
    By lot among Dee and Eli: Dee.
  Dee has the fewest votes, and is eliminated.

Round 3: the ballots of Dee move on
  Settled after 0 adjustments
  Fraction that Ada keeps: 0.750000001
  Quota: 9.750000002

  Candidate                   Change         Votes
  Ada                                  9.750000013  elected
  Bo                    +4.000000000   8.499999990
  Cy                                   7.000000000
  Dee                   -4.000000000   0.000000000  eliminated
  Eli                                  4.000000000  eliminated
  (no preference left)                 0.749999997
  (lost to rounding)                   0.000000000
  (total)                             30.000000000

  Eli has the fewest votes, and is eliminated.

Round 4: the ballots of Eli move on
  Settled after 9 adjustments
  Fraction that Ada keeps: 0.638888889
  Quota: 8.305555556

  Candidate                   Change         Votes
  Ada                   -1.444444456   8.305555557  elected
  Bo                    +1.111111120   9.611111110  elected
  Cy                                   7.000000000
  Dee                                  0.000000000  eliminated
  Eli                   -4.000000000   0.000000000  eliminated
  (no preference left)  +4.333333336   5.083333333
  (lost to rounding)                   0.000000000
  (total)                             30.000000000

  Bo has reached the quota, and is elected.

Elected
  Ada  in round 1
  Bo   in round 4
