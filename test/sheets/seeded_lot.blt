5 2
13 1 2 0
2 2 0
4 3 4 0
3 4 3 0
3 5 3 0
0
"Ada"
"Bo"
"Cy"
"Dee"
"Eli"
"Seeded"
