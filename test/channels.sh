#!/bin/sh
# Chooses channels at the limit of 20 million spots times transmitters, and just over it.
set -e

# pair LAST_X CHANNEL
pair() {
  printf 'grid 1 1 %s 2500 1\nnoise -150\nloss-at-1m 40\nloss-per-decade 30\n' "$1"
  printf 'transmitter 0 0 20 1\ntransmitter 4000 2500 20 %s\n' "$2"
}

pair 4000 1 | "$PROGRAM" --channels 1,6 > after.plan
pair 4000 6 | cmp - after.plan

# The limit is for choosing alone.
pair 4001 1 > over.plan
if "$PROGRAM" --channels 1,6 over.plan 2> err; then echo "the limit wasn't kept"; exit 1; fi
grep -q 'use a larger step' err
"$PROGRAM" --report over.plan | grep -q '^all,,,10002500,'
