Allotment committee

Method          weighted inclusive Gregory
Seats           3
Decimal places  5
Rounding        down
Ties            by earlier rounds, the latest first, and then by lot
Withdrawn       Ada

Ballots cast   100
Valid ballots  100

Round 1: first preferences
  Quota: 26.00000

  Candidate             Change      Votes
  Bo                             30.00000  elected
  Cy                             17.00000
  Dee                            24.00000
  Eli                            25.00000
  Fay                             4.00000
  (no preference left)            0.00000
  (lost to rounding)              0.00000
  (total)                       100.00000

  Bo has reached the quota, and is elected.
  Bo has the largest surplus, which moves on next.

Round 2: the surplus of Bo moves on
  Surplus: 4.00000 of 30.00000 votes
  Value of 30 ballots: 1.00000 each, now 0.13333
  Quota: 26.00000

  Candidate               Change      Votes
  Bo                    -4.00000   26.00000  elected
  Cy                    +3.99990   20.99990
  Dee                              24.00000
  Eli                              25.00000
  Fay                               4.00000  eliminated
  (no preference left)              0.00000
  (lost to rounding)    +0.00010    0.00010
  (total)                         100.00000

  Fay has the fewest votes, and is eliminated.

Round 3: the ballots of Fay move on
  Quota: 26.00000

  Candidate               Change      Votes
  Bo                               26.00000  elected
  Cy                               20.99990  eliminated
  Dee                              24.00000
  Eli                              25.00000
  Fay                   -4.00000    0.00000  eliminated
  (no preference left)  +4.00000    4.00000
  (lost to rounding)                0.00010
  (total)                         100.00000

  Cy has the fewest votes, and is eliminated.

Round 4: the ballots of Cy move on
  Quota: 26.00000

  Candidate                Change      Votes
  Bo                                26.00000  elected
  Cy                    -20.99990    0.00000  eliminated
  Dee                               24.00000  elected
  Eli                               25.00000  elected
  Fay                                0.00000  eliminated
  (no preference left)  +20.99990   24.99990
  (lost to rounding)                 0.00010
  (total)                          100.00000

  Eli is elected, since there's a seat for everyone who's left.
  Dee is elected, since there's a seat for everyone who's left.

Elected
  Bo   in round 1
  Eli  in round 4
  Dee  in round 4
