#!/bin/sh
# Runs descriptions that are large in each direction, and checks totals that were worked out by hand.
set -eu

# Plans the file `in`, and checks the heap bytes in its estimate.
expect_heap_bytes() {
  "$PROGRAM" in > out
  tail -n 4 out | grep -qx "  heap bytes: $2" || { echo "$1: expected $2"; tail -n 4 out; exit 1; }
}

# Each counter has a cell of 8 bytes and an environment of 16, with a header on each.
awk 'BEGIN {
  for (i = 0; i < 100000; i++) {
    print "fn make" i " {\nvar count 8\nvar step 8"
    print "fn next" i " escapes {\nreads step\nassigns count\n}"
    print "fn peek" i " escapes {\nreads count\n}\n}"
  }
}' > in
expect_heap_bytes many 4000000

# The same, with a comment on every line, and no LF anywhere.
awk '{ printf "%s # a comment\r", $0 }' in > with_cr
mv with_cr in
expect_heap_bytes many_with_cr 4000000

# Every level shares the one environment.
awk 'BEGIN {
  print "fn top {\nvar x 8"
  for (i = 0; i < 300000; i++) print "fn f" i " escapes {\nassigns x"
  for (i = 0; i <= 300000; i++) print "}"
}' > in
expect_heap_bytes deep 16

# A closure for each function would be cheap, but one environment for them all is cheaper. Each call
# of top builds it, with two words and a header, and a cell of one word and a header.
awk 'BEGIN {
  print "fn top calls 1000 {\nvar x 8\nvar y 8\nfn other {\nassigns y\n}"
  for (i = 0; i < 100000; i++) print "fn f" i " calls 999 {\nfn g" i " escapes {\nreads x y\n}\n}"
  print "}"
}' > in
expect_heap_bytes family 40000

# Each variable has its own cell, and one function points to them all.
awk 'BEGIN {
  print "fn top {"
  for (i = 0; i < 200000; i++) print "var v" i " 8\nfn f" i " escapes {\nassigns v" i "\n}"
  print "fn all escapes {"
  for (i = 0; i < 200000; i++) print "reads v" i
  print "}\n}"
}' > in
expect_heap_bytes wide 4800008

# The innermost function reads a variable of every level, so level n copies n words, after a header.
awk 'BEGIN {
  for (i = 0; i < 1000; i++) print "fn f" i " escapes {\nvar v" i " 8"
  print "fn last escapes {"
  for (i = 0; i < 1000; i++) print "reads v" i
  for (i = 0; i <= 1000; i++) print "}"
}' > in
expect_heap_bytes triangle 4012000

# Each of 1,000 functions has the largest count, and a closure over a variable of the largest size.
# That's 1000 * (2^64 - 1) * (2^32 + 8) bytes.
awk 'BEGIN {
  for (i = 0; i < 1000; i++) {
    print "fn f" i " calls 18446744073709551615 {\nvar x 4294967295"
    print "fn g" i " escapes {\nreads x\n}\n}"
  }
}' > in
expect_heap_bytes limits 79228162661838290178925395960000
