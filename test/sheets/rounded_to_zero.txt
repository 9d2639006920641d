Stewards

Method          weighted inclusive Gregory
Seats           2
Decimal places  1
Rounding        down
With no votes   eliminated together
Ties            by earlier rounds, the latest first, and then by lot

Ballots cast   57
Valid ballots  57

Round 1: first preferences
  Quota: 20.0

  Candidate             Change  Votes
  Ada                            21.0  elected
  Bo                             19.0
  Cy                             17.0
  Dee                             0.0
  Eli                             0.0
  Fay                             0.0
  (no preference left)            0.0
  (lost to rounding)              0.0
  (total)                        57.0

  Ada has reached the quota, and is elected.
  Ada has the largest surplus, which moves on next.

Round 2: the surplus of Ada moves on
  Surplus: 1.0 of 21.0 votes
  Value of 21 ballots: 1.0 each, now 0.0
  Quota: 20.0

  Candidate             Change  Votes
  Ada                     -1.0   20.0  elected
  Bo                             19.0
  Cy                             17.0
  Dee                             0.0  eliminated
  Eli                             0.0  eliminated
  Fay                             0.0  eliminated
  (no preference left)            0.0
  (lost to rounding)      +1.0    1.0
  (total)                        57.0

  Dee, Eli and Fay have no votes, and are eliminated together.

Round 3: the ballots of Dee, Eli and Fay move on
  Quota: 20.0

  Candidate             Change  Votes
  Ada                            20.0  elected
  Bo                             19.0
  Cy                             17.0  eliminated
  Dee                             0.0  eliminated
  Eli                             0.0  eliminated
  Fay                             0.0  eliminated
  (no preference left)            0.0
  (lost to rounding)              1.0
  (total)                        57.0

  Cy has the fewest votes, and is eliminated.

Round 4: the ballots of Cy move on
  Quota: 20.0

  Candidate             Change  Votes
  Ada                            20.0  elected
  Bo                             19.0  elected
  Cy                     -17.0    0.0  eliminated
  Dee                             0.0  eliminated
  Eli                             0.0  eliminated
  Fay                             0.0  eliminated
  (no preference left)   +17.0   17.0
  (lost to rounding)              1.0
  (total)                        57.0

  Bo is elected, since there's a seat for everyone who's left.

Elected
  Ada  in round 1
  Bo   in round 4

WARNING: rounding may have changed the result. A Gregory count of 57 valid ballots needs --places 2 or more.
