#!/bin/sh
# Checks that Newton beats bisection in both of bench's tables. $PROGRAM has to be an optimized
# build, since a development build neither inlines nor vectorizes.
set -e

report=$("$PROGRAM" bench)
echo "$report"
test "$(echo "$report" | grep -c '^newton .* faster$')" = 2
