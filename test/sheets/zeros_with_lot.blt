6 1
8 1 0
5 2 3 0
4 3 2 0
1 4 3 0
0
"Ada"
"Bo"
"Cy"
"Dee"
"Eli"
"Fay"
"Secretary"
