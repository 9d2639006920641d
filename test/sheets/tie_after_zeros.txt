Treasurer

Method          weighted inclusive Gregory
Seats           1
Decimal places  5
Rounding        down
With no votes   eliminated together
Ties            by earlier rounds, the latest first, and then by lot
Withdrawn       Eli and Gus

Ballots cast   11
Valid ballots  11

Round 1: first preferences
  Quota: 6.00000

  Candidate             Change     Votes
  Ada                            5.00000
  Bo                             3.00000
  Cy                             3.00000
  Dee                            0.00000  eliminated
  Fay                            0.00000  eliminated
  (no preference left)           0.00000
  (lost to rounding)             0.00000
  (total)                       11.00000

  Dee and Fay have no votes, and are eliminated together.

Round 2: the ballots of Dee and Fay move on
  Quota: 6.00000

  Candidate             Change     Votes
  Ada                            5.00000
  Bo                             3.00000
  Cy                             3.00000
  Dee                            0.00000  eliminated
  Fay                            0.00000  eliminated
  (no preference left)           0.00000
  (lost to rounding)             0.00000
  (total)                       11.00000

  Bo and Cy are tied on 3.00000 votes.

NO RESULT: only a lot can separate Bo and Cy.
