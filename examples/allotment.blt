6 3
12 1 4 0
14 1 5 0
30 2 3 0
17 3 0
12 4 0
11 5 0
4 6 0
0
"Ada"
"Bo"
"Cy"
"Dee"
"Eli"
"Fay"
"Allotment committee"
