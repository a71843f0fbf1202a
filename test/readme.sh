#!/bin/sh
# Runs the commands that README.md shows, and checks that they print what it says.
set -e
project=$(dirname "$0")/..
mkdir examples tmp
cp "$project/examples/office.plan" examples
ln -s "$PROGRAM" tmp/signal-map

sed -n 's/^    //p' "$project/README.md" | grep -v '^\$ stet build' > shown
sed -n 's/^\$ //p' shown | while read -r command; do
  echo "\$ $command"
  sh -c "$command" < /dev/null
done | grep . > printed

grep -q '^\$ tmp/signal-map' printed
diff shown printed
