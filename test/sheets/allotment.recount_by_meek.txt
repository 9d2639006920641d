Allotment committee

Method           Meek
Seats            3
Decimal places   4
Rounding         up
Ties             by earlier rounds, the latest first, and then by lot
Withdrawn        Ada
Sitting members  Bo and Cy

Ballots cast   100
Valid ballots  100

Round 1: first preferences
  Quota: 25.0001

  Candidate             Change     Votes
  Bo                             30.0000  elected
  Cy                             17.0000  sitting
  Dee                            24.0000
  Eli                            25.0000
  Fay                             4.0000
  (no preference left)            0.0000
  (lost to rounding)              0.0000
  (total)                       100.0000

  Bo has reached the quota, and is elected.

Round 2: the winners' surpluses move on
  Settled after 1 adjustment
  Fraction that Bo keeps: 0.8334
  Quota: 25.0001

  Candidate              Change     Votes
  Bo                    -4.9980   25.0020  elected
  Cy                    +4.9980   21.9980  sitting
  Dee                             24.0000
  Eli                             25.0000
  Fay                              4.0000  eliminated
  (no preference left)             0.0000
  (lost to rounding)               0.0000
  (total)                        100.0000

  Fay has the fewest votes of the newcomers, and is eliminated.

Round 3: the ballots of Fay move on
  Settled after 1 adjustment
  Fraction that Bo keeps: 0.8001
  Quota: 24.0001

  Candidate              Change     Votes
  Bo                    -0.9990   24.0030  elected
  Cy                    +0.9990   22.9970  elected
  Dee                             24.0000
  Eli                             25.0000  elected
  Fay                   -4.0000    0.0000  eliminated
  (no preference left)  +4.0000    4.0000
  (lost to rounding)               0.0000
  (total)                        100.0000

  Eli has reached the quota, and is elected.
  Cy is a sitting member, and keeps the seat.

Elected
  Bo   in round 1  sitting
  Eli  in round 3  new
  Cy   in round 3  sitting
