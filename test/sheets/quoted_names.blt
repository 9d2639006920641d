4 1
12 1 2 0
4 2 0
3 3 0
2 4 0
0
"Ann "# the chair
"Bo Lee-"# x
"BoLee"# x
"Cy "Él 2" Day"  # was "Cy","Day"
"Ward #3 "North""# 2027
