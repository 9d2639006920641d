7 1
-5
5 1 0
3 2 3 0
3 3 2 0
0
"Ada"
"Bo"
"Cy"
"Dee"
"Eli"
"Fay"
"Gus"
"Treasurer"
