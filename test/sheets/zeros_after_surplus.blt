7 2
10 1 2 0
4 1 5 3 0
7 2 0
6 3 0
3 4 6 3 0
0
"Ada"
"Bo"
"Cy"
"Dee"
"Eli"
"Fay"
"Gus"
"Board"
