8 2
3 7 1 0
4 3 0
4 5 0
2 6 3 0
0
"Ada"
"Bo"
"Cy"
"Dee"
"Eli"
"Fay"
"Gus"
"Hal"
"Vacancy"
