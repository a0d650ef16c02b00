#!/bin/sh
# Checks the time and memory that large descriptions with direct calls take.
set -eu

if ! /usr/bin/time -f %M true 2> /dev/null; then
  echo "it needs GNU time, to measure memory" > "$SKIP_FILE"
  exit 0
fi

# Plans the file `in` within this many megabytes. Each takes a few seconds at most, so the limit on
# CPU time leaves room for a slow machine.
expect_within() {
  (ulimit -t 20; /usr/bin/time -o peak -f %M "$PROGRAM" in > out) \
    || { echo "$1: no plan within 20 seconds"; exit 1; }
  used=$(($(cat peak) / 1000))
  [ "$used" -le "$2" ] || { echo "$1: took $used MB, which is over $2"; exit 1; }
}

expect_line() {
  grep -qxF "  $1" out || { echo "expected '$1'"; tail -n 4 out; exit 1; }
}

# Writes the file `in`, by an awk program that may call these functions. `below` draws the same
# numbers in every awk. Leaf i reads the variables that the binary digits of i pick.
describe() {
  awk '
    function below(limit) {
      state = (state * 48271 + 12345) % 2147483647
      return int(state / 64) % limit
    }
    function top(variables, b) {
      print "fn top {"
      for (b = 0; b < variables; b++) print "var v" b " 8"
    }
    function leaf(i, b) {
      print "fn leaf" i " {"
      for (b = 0; b < 17; b++) if (int(i / 2 ^ b) % 2) print "reads v" b
      print "}"
    }
    '"$1" > in
}

describe 'BEGIN {
  top(50)
  for (i = 0; i < 300000; i++) {
    print "fn h" i " {"
    for (j = below(4); j >= 0; j--) print "reads v" below(50)
    for (j = 0; j < i % 2 * 5; j++) print "calls h" below(300000)
    print "}"
  }
  print "}"
}'
expect_within module 500

# The helpers share one environment, from which each loads the pointer for its leaf.
describe 'BEGIN {
  top(17)
  for (i = 1; i <= 100000; i++) {
    leaf(i)
    print "fn h" i " {\ncalls leaf" i " h" (i % 100000 + 1) "\n}"
  }
  print "}"
}'
expect_within ring 300
expect_line "extra loads: 100000"
