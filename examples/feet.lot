# A level lot, 50 by 100 feet.
corner 0 0 ground 0
line street start 30 slope 45deg
corner 50 0 ground 0
line east start 10 slope 45deg
corner 50 100 ground 0
line rear start 10 slope 45deg
corner 0 100 ground 0
line west start 10 slope 45deg
