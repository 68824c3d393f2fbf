# A level lot, 12 by 30 meters, with an allowance for two dormers.
corner 0 0 ground 0
line street start 9 slope 45deg
corner 12 0 ground 0
line east start 3 slope 45deg
corner 12 30 ground 0
line rear start 3 slope 45deg
corner 0 30 ground 0
line west start 3 slope 45deg

allowance side dormers height 1.5 length 4.5
solid front dormer
solid back dormer
on west
