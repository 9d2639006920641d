4 3
750007 1 2 3 0
249993 4 0
0
"Ada"
"Bo"
"Cy"
"Dee"
"City council"
