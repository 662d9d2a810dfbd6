# name azimuth elevation reach maximum
key 5 35 15 6
fill 180 20 30 2
