3 2
8 1 2 0
2 2 0
4 3 0
0
"Ada"
"Bo"
"Cy"
"Book club"
