Secretary

Method                   weighted inclusive Gregory
Seats                    1
Decimal places           5
Rounding                 down
With no votes            eliminated together
Ties                     by earlier rounds, the latest first, and then by lot
Lot, most favored first  Fay, Eli, Dee, Cy, Bo and Ada

Ballots cast   18
Valid ballots  18

Round 1: first preferences
  Quota: 10.00000

  Candidate             Change     Votes
  Ada                            8.00000
  Bo                             5.00000
  Cy                             4.00000
  Dee                            1.00000
  Eli                            0.00000  eliminated
  Fay                            0.00000  eliminated
  (no preference left)           0.00000
  (lost to rounding)             0.00000
  (total)                       18.00000

  Eli and Fay have no votes, and are eliminated together.

Round 2: the ballots of Eli and Fay move on
  Quota: 10.00000

  Candidate             Change     Votes
  Ada                            8.00000
  Bo                             5.00000
  Cy                             4.00000
  Dee                            1.00000  eliminated
  Eli                            0.00000  eliminated
  Fay                            0.00000  eliminated
  (no preference left)           0.00000
  (lost to rounding)             0.00000
  (total)                       18.00000

  Dee has the fewest votes, and is eliminated.

Round 3: the ballots of Dee move on
  Quota: 10.00000

  Candidate               Change     Votes
  Ada                              8.00000
  Bo                               5.00000
  Cy                    +1.00000   5.00000  eliminated
  Dee                   -1.00000   0.00000  eliminated
  Eli                              0.00000  eliminated
  Fay                              0.00000  eliminated
  (no preference left)             0.00000
  (lost to rounding)               0.00000
  (total)                         18.00000

  Bo and Cy are tied on 5.00000 votes.
    In round 2, Bo had 5.00000 and Cy had 4.00000. The fewest: Cy.
  Cy has the fewest votes, and is eliminated.

Round 4: the ballots of Cy move on
  Quota: 10.00000

  Candidate               Change     Votes
  Ada                              8.00000  eliminated
  Bo                    +4.00000   9.00000
  Cy                    -5.00000   0.00000  eliminated
  Dee                              0.00000  eliminated
  Eli                              0.00000  eliminated
  Fay                              0.00000  eliminated
  (no preference left)  +1.00000   1.00000
  (lost to rounding)               0.00000
  (total)                         18.00000

  Ada has the fewest votes, and is eliminated.

Round 5: the ballots of Ada move on
  Quota: 10.00000

  Candidate               Change     Votes
  Ada                   -8.00000   0.00000  eliminated
  Bo                               9.00000  elected
  Cy                               0.00000  eliminated
  Dee                              0.00000  eliminated
  Eli                              0.00000  eliminated
  Fay                              0.00000  eliminated
  (no preference left)  +8.00000   9.00000
  (lost to rounding)               0.00000
  (total)                         18.00000

  Bo is elected, since there's a seat for everyone who's left.

Elected
  Bo  in round 5
