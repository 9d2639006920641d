5 1
4 1 0
4 2 1 0
5 3 0
1 4 1 0
1 4 0
1 5 2 0
0
"Ada"
"Bo"
"Cy"
"Dee"
"Eli"
"Forward"
