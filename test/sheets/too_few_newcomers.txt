Trustees

Method           weighted inclusive Gregory
Seats            4
Decimal places   2
Rounding         down
Ties             by earlier rounds, the latest first, and then by lot
Withdrawn        Ada and Eli
Sitting members  Bo and Cy

Ballots cast   19
Valid ballots  19

Round 1: first preferences
  Quota: 4.00

  Candidate             Change  Votes
  Bo                            15.00  elected
  Cy                             1.00  elected
  Dee                            3.00  elected
  (no preference left)           0.00
  (lost to rounding)             0.00
  (total)                       19.00

  Bo has reached the quota, and is elected.
  Dee is elected, since there's a seat for everyone who's left.
  Cy is a sitting member, and keeps the seat.

Elected
  Bo   in round 1  sitting
  Dee  in round 1  new
  Cy   in round 1  sitting

Too few candidates stood to fill 1 more seat.
