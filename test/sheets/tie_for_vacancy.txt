Parish council

Method                   weighted inclusive Gregory
Seats                    4
Decimal places           2
Rounding                 down
Ties                     by earlier rounds, the latest first, and then by lot
Lot, most favored first  Eli, Cy, Bo, Dee and Fay
Withdrawn                Ada
Sitting members          Dee, Eli and Fay

Ballots cast                                    100
Valid ballots                                    95
Rejected: only withdrawn candidates are marked    5

Round 1: first preferences
  Quota: 20.00

  Candidate             Change  Votes
  Bo                            24.00
  Cy                            24.00  elected
  Dee                            3.00  elected
  Eli                           24.00  elected
  Fay                           20.00  elected
  (no preference left)           0.00
  (lost to rounding)             0.00
  (total)                       95.00

  Eli has reached the quota, and is elected.
  Bo and Cy are tied on 24.00 votes.
    By lot among Bo and Cy: Cy.
  Cy has reached the quota, and is elected.
  Dee is a sitting member, and keeps the seat.
  Fay is a sitting member, and keeps the seat.

Elected
  Eli  in round 1  sitting
  Cy   in round 1  new
  Dee  in round 1  sitting
  Fay  in round 1  sitting
