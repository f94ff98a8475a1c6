#!/bin/sh
# The work that src/main.counts is taken from: `stet build --profile -- slow/profile.sh`.
# The build favors what runs most, so time all three commands afterward. With half as many fills,
# bench's first table has been 6% slower, and with no refill, its search has been five times slower.
set -e

slow/runs.py tmp/main tmp/main
tmp/main bench

# The bank is in the way, so this tries about 30,000 lower pressures.
tmp/main refill --mix o2=320,n2=680 --pressure 399.9 --target-mix o2=320,n2=680 \
  --target-pressure 400 --rating 400 --temperature 70 --bank 100
