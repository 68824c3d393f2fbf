# Two gabled dormers that face the west line. The back one is 2 meters taller.
o front dormer
v 2 8 4
v 2 12 4
v 2 10 6
v 4 10 6
f 1 2 3
f 1 3 4
f 2 4 3

o back dormer
v 2 9 4
v 2 13 4
v 2 11 8
v 4 11 6
f 5 6 7
f 5 7 8
f 6 8 7
