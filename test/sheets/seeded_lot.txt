Seeded

Method                   Meek
Seats                    2
Decimal places           9
Rounding                 to the nearest, with halves going up
Ties                     by lot
Seed of the lot          "4162"
Lot, most favored first  Eli, Bo, Dee, Ada and Cy

Ballots cast   25
Valid ballots  25

Round 1: first preferences
  Quota: 8.333333334

  Candidate             Change         Votes
  Ada                           13.000000000  elected
  Bo                             2.000000000
  Cy                             4.000000000
  Dee                            3.000000000
  Eli                            3.000000000
  (no preference left)           0.000000000
  (lost to rounding)             0.000000000
  (total)                       25.000000000

  Ada has reached the quota, and is elected.

Round 2: the winners' surpluses move on
  Settled after 1 adjustment
  Fraction that Ada keeps: 0.641025641
  Quota: 8.333333334

  Candidate                   Change         Votes
  Ada                   -4.666666667   8.333333333  elected
  Bo                    +4.666666667   6.666666667
  Cy                                   4.000000000
  Dee                                  3.000000000  eliminated
  Eli                                  3.000000000
  (no preference left)                 0.000000000
  (lost to rounding)                   0.000000000
  (total)                             25.000000000

  Dee and Eli are tied on 3.000000000 votes.
    By lot among Dee and Eli: Dee.
  Dee has the fewest votes, and is eliminated.

Round 3: the ballots of Dee move on
  Settled after 0 adjustments
  Fraction that Ada keeps: 0.641025641
  Quota: 8.333333334

  Candidate                   Change         Votes
  Ada                                  8.333333333  elected
  Bo                                   6.666666667
  Cy                    +3.000000000   7.000000000
  Dee                   -3.000000000   0.000000000  eliminated
  Eli                                  3.000000000  eliminated
  (no preference left)                 0.000000000
  (lost to rounding)                   0.000000000
  (total)                             25.000000000

  Eli has the fewest votes, and is eliminated.

Round 4: the ballots of Eli move on
  Settled after 0 adjustments
  Fraction that Ada keeps: 0.641025641
  Quota: 8.333333334

  Candidate                   Change         Votes
  Ada                                  8.333333333  elected
  Bo                                   6.666666667
  Cy                    +3.000000000  10.000000000  elected
  Dee                                  0.000000000  eliminated
  Eli                   -3.000000000   0.000000000  eliminated
  (no preference left)                 0.000000000
  (lost to rounding)                   0.000000000
  (total)                             25.000000000

  Cy has reached the quota, and is elected.

Elected
  Ada  in round 1
  Cy   in round 4
