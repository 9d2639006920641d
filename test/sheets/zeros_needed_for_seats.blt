5 3
9 1 0
8 2 0
0
"Ada"
"Bo"
"Cy"
"Dee"
"Eli"
"Empty seat"
