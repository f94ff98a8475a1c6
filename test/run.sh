#!/bin/sh
# Tests the output and exit codes of the built program, $PROGRAM. It runs in an empty folder.
set -e
set -u

# Runs a command, saves what it prints in the files out and err, and checks its exit code.
expect_exit() {
  expected_code=$1
  shift
  code=0
  "$@" > out 2> err || code=$?
  if [ "$code" != "$expected_code" ]; then
    echo "$*: expected exit code $expected_code, but got $code: $(cat err)"
    exit 1
  fi
}

expect_text() {
  grep -qF -- "$2" "$1" || { echo "expected '$2' in $1, but got: $(cat "$1")"; exit 1; }
}

# Fills a 400 bar cylinder with trimix.
fill_trimix() {
  "$PROGRAM" fill --mix air --target-mix o2=210,he=350,n2=440 --rating 400 "$@"
}

for solver in newton bisection; do
  expect_exit 0 fill_trimix --pressure 0 --target-pressure 400 --temperature 15 --solver "$solver"
  expect_text out '3. Add air up to 400.00 bar'

  # This is the coldest temperature that's allowed.
  expect_exit 1 fill_trimix --pressure 0 --target-pressure 400 --temperature -20 --solver "$solver"
  expect_text err 'fill to 337.89 bar at most'
  test ! -s out
  expect_exit 0 fill_trimix --pressure 0 --target-pressure 337.89 --temperature -20 --solver "$solver"
  expect_text out '3. Add air up to 337.89 bar'
done

expect_exit 1 fill_trimix --pressure 300 --target-pressure 337.89 --temperature -20
expect_text err 'bled off'
test ! -s out

# This is refill's longest search. Every pressure is tried, and the bank is too low for them all.
refill_nitrox() {
  "$PROGRAM" refill --mix o2=320,n2=680 --pressure 399.9 --target-mix o2=320,n2=680 \
    --target-pressure 400 --rating 400 --temperature 70 "$@"
}

expect_exit 1 refill_nitrox --bank 20
expect_text err "the bank's pressure is too low"
test ! -s out
expect_exit 0 refill_nitrox --bank 100
expect_text out '1. Bleed down to'
expect_text out '4. Add air up to 400.00 bar'

# This is the most that a fill can warm. It would end far above the 400 bar that the model covers.
for solver in newton bisection; do
  expect_exit 1 fill_trimix --pressure 0 --target-pressure 337.89 --temperature -20 --hot 70 \
    --solver "$solver"
  expect_text err 'choose a target of 273.72 bar at most'
  test ! -s out
  expect_exit 0 fill_trimix --pressure 0 --target-pressure 273.72 --temperature -20 --hot 70 \
    --solver "$solver"
  expect_text out '3. Add air up to 399.99 bar at 70.0 C (273.72 bar once it cools)'
done

# A refill is refused for the heat in the same way.
expect_exit 1 "$PROGRAM" refill --mix o2=320,n2=680 --pressure 290 --target-mix o2=320,n2=680 \
  --target-pressure 400 --rating 400 --temperature 15 --hot 70
expect_text err 'choose a target of 306.37 bar at most'

expect_exit 2 fill_trimix --pressure 0 --target-pressure 401 --temperature -20
expect_exit 0 "$PROGRAM" --help
expect_text out usage

# This may be an unoptimized build, so slow/speed.sh is what compares the times.
expect_exit 0 "$PROGRAM" bench
for solver in newton bisection; do
  test "$(grep -Ec "^$solver +[1-9][0-9.]* .{1,2}s " out)" = 2 || { cat out; exit 1; }
done
