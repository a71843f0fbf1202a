# An office of 12 by 6 meters. A concrete wall with a door in it divides it in two.
grid 1 1 11 5 2
noise -95
loss-at-1m 40
loss-per-decade 30

transmitter 2 2 17 1
transmitter 10 5 14 1

wall 6 0 6 6 12      # concrete
opening 6 2 6 3 3    # a wooden door
