#!/bin/sh
# Checks the time and memory that large descriptions with direct calls take.
set -eu
. "$(dirname "$0")/measure.sh"

describe 'BEGIN {
  top(50)
  for (i = 0; i < 300000; i++) {
    print "fn h" i " {"
    for (j = below(4); j >= 0; j--) print "reads v" below(50)
    for (j = 0; j < i % 2 * 5; j++) print "calls h" below(300000)
    print "}"
  }
  print "}"
}'
plan module
expect_megabytes 500

# The helpers share one environment, from which each loads the pointer for its leaf.
describe 'BEGIN {
  top(17)
  for (i = 1; i <= 100000; i++) {
    leaf(i)
    print "fn h" i " {\ncalls leaf" i " h" (i % 100000 + 1) "\n}"
  }
  print "}"
}'
plan ring
expect_megabytes 300
expect_line "extra loads: 100000"

# Each helper reads a variable of its own. They all reach each other, and so share one record.
describe 'BEGIN {
  top(30000)
  for (i = 0; i < 30000; i++) {
    print "fn h" i " {\nreads v" i
    for (j = 0; j < 5; j++) print "calls h" (i * 7 ^ j + j + 1) % 30000
    print "}"
  }
  print "}"
}'
plan tangle
expect_megabytes 200
expect_line "stack bytes: 240000"

# Each calls the 20 before it, and loads a pointer for each call.
describe 'BEGIN {
  top(10000)
  for (i = 0; i < 10000; i++) {
    print "fn h" i " {\nreads v" i
    for (j = 1; j <= 20 && j <= i; j++) print "calls h" (i - j)
    print "}"
  }
  print "}"
}'
plan ladder
expect_megabytes 200
expect_line "extra loads: 199790"
