6 4
24 2 0
24 3 0
24 5 0
3 4 0
20 1 6 0
5 1 0
0
"Ada"
"Bo"
"Cy"
"Dee"
"Eli"
"Fay"
"Parish council"
