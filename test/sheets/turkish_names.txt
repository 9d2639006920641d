Names

Method                   Meek
Seats                    1
Decimal places           1
Rounding                 up
Ties                     by earlier rounds, the latest first, and then by lot
Lot, most favored first  Al And Jo, IŞIK and Işık

Ballots cast   9
Valid ballots  9

Round 1: first preferences
  Quota: 4.6

  Candidate             Change  Votes
  Işık                            4.0
  IŞIK                            3.0
  Al And Jo                       2.0  eliminated
  (no preference left)            0.0
  (lost to rounding)              0.0
  (total)                         9.0

  Al And Jo has the fewest votes, and is eliminated.

Round 2: the ballots of Al And Jo move on
  Quota: 4.6

  Candidate             Change  Votes
  Işık                            4.0
  IŞIK                    +2.0    5.0  elected
  Al And Jo               -2.0    0.0  eliminated
  (no preference left)            0.0
  (lost to rounding)              0.0
  (total)                         9.0

  IŞIK has reached the quota, and is elected.

Elected
  IŞIK  in round 2
