# One slope of a roof, in inches. Its lowest corner is 5 feet 6 inches from the west line.
o roof
v 66 300 195
v 300 240 240
v 300 720 240
f 1 2 3
