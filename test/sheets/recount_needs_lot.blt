6 2
4 1 6 0
2 2 0
2 3 0
2 4 0
3 5 0
0
"Ada"
"Bo"
"Cy"
"Dee"
"Eli"
"Fay"
"Club officers"
