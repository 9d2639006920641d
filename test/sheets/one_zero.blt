4 1
9 1 0
8 3 0
4 4 2 3 0
0
"Ada"
"Bo"
"Cy"
"Dee"
"Chair"
