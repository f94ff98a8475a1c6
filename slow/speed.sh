#!/bin/sh
# Checks that Newton beats bisection. $PROGRAM has to be an optimized build, since dual numbers are
# slow until they're inlined.
set -e

report=$("$PROGRAM" bench)
echo "$report"
echo "$report" | grep -q '^newton .* faster$'
