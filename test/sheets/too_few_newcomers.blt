5 4
-5
9 1 2 0
6 2 0
1 3 0
2 4 0
1 5 4 0
0
"Ada"
"Bo"
"Cy"
"Dee"
"Eli"
"Trustees"
