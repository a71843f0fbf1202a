# An office of 12 by 6 meters, with a meeting room in the top right corner.
grid 1 1 11 5 2
noise -95
loss-at-1m 40
loss-per-decade 30

transmitter 2 2 17 1
transmitter 10 5 14 1

wall 6 0 6 6 12   # concrete
wall 8 4 12 4 3   # glass
wall 8 4 8 6 5    # plasterboard
