6 2
21 1 4 3 0
19 2 0
17 3 0
0
"Ada"
"Bo"
"Cy"
"Dee"
"Eli"
"Fay"
"Stewards"
