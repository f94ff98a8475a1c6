#!/bin/sh
# Checks that Newton beats bisection. $PROGRAM has to be an optimized build, since a development
# build neither inlines nor vectorizes.
set -e

report=$("$PROGRAM" bench)
echo "$report"
echo "$report" | grep -q '^newton .* faster$'
