Surnames first

Method                   weighted inclusive Gregory
Seats                    2
Decimal places           2
Rounding                 down
Ties                     by earlier rounds, the latest first, and then by lot
Lot, most favored first  "Cy and Al", "Lee, Ann", "Day, Bo", "Dee", "Sandy" and "Fay"

Ballots cast   21
Valid ballots  21

Round 1: first preferences
  Quota: 8.00

  Candidate             Change  Votes
  Lee, Ann                       9.00  elected
  Day, Bo                        3.00
  Cy and Al                      2.00
  Dee                            5.00
  Sandy                          1.00
  Fay                            1.00
  (no preference left)           0.00
  (lost to rounding)             0.00
  (total)                       21.00

  Lee, Ann has reached the quota, and is elected.
  Lee, Ann has the largest surplus, which moves on next.

Round 2: the surplus of Lee, Ann moves on
  Surplus: 1.00 of 9.00 votes
  Value of 9 ballots: 1.00 each, now 0.11
  Quota: 8.00

  Candidate             Change  Votes
  Lee, Ann               -1.00   8.00  elected
  Day, Bo                        3.00
  Cy and Al                      2.00
  Dee                            5.00
  Sandy                          1.00
  Fay                            1.00  eliminated
  (no preference left)   +0.99   0.99
  (lost to rounding)     +0.01   0.01
  (total)                       21.00

  Sandy and Fay are tied on 1.00 votes.
    By lot among Sandy and Fay: Fay.
  Fay has the fewest votes, and is eliminated.

Round 3: the ballots of Fay move on
  Quota: 8.00

  Candidate             Change  Votes
  Lee, Ann                       8.00  elected
  Day, Bo                        3.00
  Cy and Al                      2.00
  Dee                    +1.00   6.00
  Sandy                          1.00  eliminated
  Fay                    -1.00   0.00  eliminated
  (no preference left)           0.99
  (lost to rounding)             0.01
  (total)                       21.00

  Sandy has the fewest votes, and is eliminated.

Round 4: the ballots of Sandy move on
  Quota: 8.00

  Candidate             Change  Votes
  Lee, Ann                       8.00  elected
  Day, Bo                        3.00
  Cy and Al              +1.00   3.00  eliminated
  Dee                            6.00
  Sandy                  -1.00   0.00  eliminated
  Fay                            0.00  eliminated
  (no preference left)           0.99
  (lost to rounding)             0.01
  (total)                       21.00

  "Day, Bo" and "Cy and Al" are tied on 3.00 votes.
    In round 3, Day, Bo had 3.00 and Cy and Al had 2.00. The fewest: Cy and Al.
  Cy and Al has the fewest votes, and is eliminated.

Round 5: the ballots of Cy and Al move on
  Quota: 8.00

  Candidate             Change  Votes
  Lee, Ann                       8.00  elected
  Day, Bo                        3.00  eliminated
  Cy and Al              -3.00   0.00  eliminated
  Dee                            6.00
  Sandy                          0.00  eliminated
  Fay                            0.00  eliminated
  (no preference left)   +3.00   3.99
  (lost to rounding)             0.01
  (total)                       21.00

  Day, Bo has the fewest votes, and is eliminated.

Round 6: the ballots of Day, Bo move on
  Quota: 8.00

  Candidate             Change  Votes
  Lee, Ann                       8.00  elected
  Day, Bo                -3.00   0.00  eliminated
  Cy and Al                      0.00  eliminated
  Dee                    +3.00   9.00  elected
  Sandy                          0.00  eliminated
  Fay                            0.00  eliminated
  (no preference left)           3.99
  (lost to rounding)             0.01
  (total)                       21.00

  Dee has reached the quota, and is elected.

Elected
  Lee, Ann  in round 1
  Dee       in round 6
