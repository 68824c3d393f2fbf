# The house has a flat roof, and a diagonal wall that faces the neighbor's corner.
# All its corners are below the limits, but the middle of that wall isn't.
o house
v 4 4 100
v 16 4 100
v 4 16 100
v 4 4 107
v 16 4 107
v 4 16 107
f 3 2 1
f 4 5 6
f 1 2 5 4
f 2 3 6 5
f 3 1 4 6

o shed
v 22 4 100
v 26 4 100
v 26 8 100
v 22 8 100
v 22 4 103
v 26 4 103
v 26 8 104
v 22 8 104
f 10 9 8 7
f 11 12 13 14
f 7 8 12 11
f 8 9 13 12
f 9 10 14 13
f 10 7 11 14
