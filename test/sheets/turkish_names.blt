3 1
4 1 0
3 2 0
2 3 2 0
0
"Işık"
"IŞIK"
"Al And Jo"
"Names"
