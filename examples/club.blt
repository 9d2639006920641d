# Five candidates stand for two seats.
5 2
10 1 2 3 0  # Ten voters put Ada first, Bo second and Cy third.
3 1 0
2 2 4 0
7 3 0
4 4 - 2 0   # These left their second rank empty.
3 5 4 0
1 5 2=3 0   # This voter put both Bo and Cy second.
1 0         # This paper is blank.
0
"Ada"
"Bo"
"Cy"
"Dee"
"Eli"
"Gardening club committee"
