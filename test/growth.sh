#!/bin/sh
# Checks the time and memory that large descriptions with direct calls take.
set -eu
. "$(dirname "$0")/measure.sh"

describe 'BEGIN {
  top(50)
  for (i = 0; i < 300000; i++) {
    print "fn h" i " {"
    for (j = below(4); j >= 0; j--) print "reads v" below(50)
    for (j = 0; j < i % 2 * 5; j++) print "calls h" below(300000)
    print "}"
  }
  print "}"
}'
plan module
expect_megabytes 500

# The helpers share one environment, from which each loads the pointer for its leaf.
describe 'BEGIN {
  top(17)
  for (i = 1; i <= 100000; i++) {
    leaf(i)
    print "fn h" i " {\ncalls leaf" i " h" (i % 100000 + 1) "\n}"
  }
  print "}"
}'
plan ring
expect_megabytes 300
expect_line "extra loads: 100000"

# Each step is inside the one before. All but the last load the pointer for their leaf.
describe 'BEGIN {
  top(17)
  for (i = 1; i <= 20000; i++) leaf(i)
  for (i = 1; i <= 20000; i++) print "fn step" i " escapes {\ncalls leaf" i
  for (i = 0; i <= 20000; i++) print "}"
}'
plan steps
expect_megabytes 100
expect_line "extra loads: 19999"

# Each helper reads a variable of its own. They all reach each other, and so share one record.
describe 'BEGIN {
  top(30000)
  for (i = 0; i < 30000; i++) {
    print "fn h" i " {\nreads v" i
    for (j = 0; j < 5; j++) print "calls h" (i * 7 ^ j + j + 1) % 30000
    print "}"
  }
  print "}"
}'
plan tangle
expect_megabytes 200
expect_line "cell1: 240000 bytes on the stack, made by top"

# Each calls the 20 before it, and loads a pointer for each call.
describe 'BEGIN {
  top(10000)
  for (i = 0; i < 10000; i++) {
    print "fn h" i " {\nreads v" i
    for (j = 1; j <= 20 && j <= i; j++) print "calls h" (i - j)
    print "}"
  }
  print "}"
}'
plan ladder
expect_megabytes 200
expect_line "extra loads: 199790"

# Nor does it matter how many such helpers each one calls, how far away they are, whether they form
# cycles, which order they're written in, or whether a child makes the calls.
for seed in $(seq 16); do
  describe 'BEGIN {
    state = '"$seed"' * 7919; n = 10000
    split("1 9999 7919", steps); step = steps[1 + below(3)]
    calls = 2 + below(20); back = 10 ^ (1 + below(3)); ahead = below(2) * below(4)
    has_child = below(2)
    top(n)
    for (at = 0; at < n; at++) {
      i = at * step % n
      print "fn h" i " {\nreads v" i (has_child ? "\nfn child" i " {" : "")
      for (j = 0; j < calls; j++) {
        callee = i + ahead - below(back)
        if (0 <= callee && callee < n) print "calls h" callee
      }
      print has_child ? "}\n}" : "}"
    }
    print "}"
  }'
  plan "helpers $seed"
  expect_megabytes 200
done
