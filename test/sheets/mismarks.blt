4 2
-4
9 1 - 2 0
4 1 1 3 0
5 2 1=3 4 0
6 4 3 0
1 0
2 1=2 3 0
3 4 0
0
"Ada"
"Bo"
"Cy"
"Dee"
"Mismarks"
