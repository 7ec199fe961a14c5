#!/bin/sh
# Tests the exit codes of the built program, $PROGRAM. It runs in an empty folder.
set -e

# Runs the program, and checks its exit code and that it prints some text.
expect() {
  expected_code=$1
  text=$2
  shift 2
  code=0
  "$PROGRAM" "$@" > out 2>&1 || code=$?
  if [ "$code" != "$expected_code" ] || ! grep -qF -- "$text" out; then
    echo "$*: expected exit code $expected_code and '$text', but got $code: $(cat out)"
    exit 1
  fi
}

# Prints a voyage on which every amount is at its limit, given its legs and the days in each.
largest() {
  printf 'reserve 0 t\ntank A 100000 t\n'
  for _ in $(seq "$1"); do
    printf 'port P\nsells F at 100000000 fee 100000000 test 0 days\n'
    printf 'leg %s days burns 100000 t F\n' "$2"
  done
  echo 'port End'
}

largest 50 73 > long
expect 0 'Total cost 500,005,000,000,000.00. No plan costs less.' long

# The tank is filled again at every call, so only the last delivery can be rounded.
sed 's/burns 100000/burns 99001/' long > uneven
expect 0 'Rounding added 99,900,000,000.00 to the cheapest plan.' uneven --round 1000
[ "$(grep -c "isn't rounded" out)" = 49 ]

# The tank is cleaned once, in no time. A cleaning as long as the longest voyage is too late.
sed 's/^tank.*/&\ntakes F after cleaning 0 days cost 100000000/' long > cleaned
expect 0 'Total cost 500,005,100,000,000.00. No plan costs less.' cleaned
sed 's/cleaning 0 days/cleaning 3650 days/' cleaned > slow
expect 1 "there aren't enough empty tanks ready for F in time" slow

sed 's/reserve 0 t/reserve 1 t/' long > impossible
expect 1 'no plan gets through leg 1' impossible

# The plain way gives 100 ports a plan, however many tanks there are.
{
  echo 'reserve 0 t'
  for tank in $(seq 1000); do echo "tank T$tank 100 t"; done
  for port in $(seq 100); do
    printf 'port P\nsells F at %s fee 3000 test 0 days\n' $((500 + port * 37 % 100))
    echo 'leg 36 days burns 25000 t F'
  done
  echo 'port End'
} > wide
expect 0 'Total cost' wide

printf 'tank \377 5 t\n' > binary
expect 2 "the file isn't UTF-8 text" binary
expect 2 'no such file or folder' missing
expect 0 usage --help

# This has a plan, but far too many ports to find it in a second.
largest 3650 1 > longest
echo 'sells X at 1 fee 0 test 0 days' >> longest
expect 3 'no plan was found, but there may be one' longest --effort 1
diff out - <<END
refuel: no plan was found, but there may be one: try a higher --effort
refuel: No leg burns X (line 10954), so none is bought or used. Check its spelling.
END
