6 2
9 1 0
5 4 0
3 2 4 0
2 3 1 0
1 5 3 0
1 6 4 0
0
"Lee, Ann"
"Day, Bo"
"Cy and Al"
"Dee"
"Sandy"
"Fay"
"Surnames first"
