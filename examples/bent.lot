# An L-shaped lot, in meters. The neighbor's corner juts in at (12, 12).
corner 0 0 ground 100
line street start 9 slope 60deg
corner 30 0 ground 100.4
line east start 3 slope 45deg
corner 30 12 ground 100.5
line neighbor south start 3 slope 1:1
corner 12 12 ground 100.5
line neighbor west start 3 slope 1:1
corner 12 30 ground 101
line rear start 3 slope 1:1
corner 0 30 ground 100.6
line west start 4 slope 1:1
