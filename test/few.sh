#!/bin/sh
# Checks that choosing channels for a few transmitters takes under half a minute, at the limit of 20
# million spots times transmitters.
set -e

# five CHANNEL...
five() {
  printf 'grid 0 0 99.95 99.95 0.05\nnoise -95\nloss-at-1m 40\nloss-per-decade 30\n'
  printf 'transmitter %s 20 %s\n' '20 20' "$1" '80 20' "$2" '50 50' "$3" '20 80' "$4" '80 80' "$5"
}

# These are just 100,000 choices, so the answer is the best of them all.
five 1 1 1 1 1 | timeout 30 "$PROGRAM" --channels 1,2,3,4,5,6,7,8,9,10 > after.plan
five 1 2 3 4 5 | cmp - after.plan
