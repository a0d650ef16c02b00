#!/bin/sh
# Runs descriptions that are large in each direction, and checks totals that were worked out by hand.
set -eu

# Plans the file `in`, with an option if there's a third argument, and checks its heap bytes.
expect_heap_bytes() {
  "$PROGRAM" ${3:-} in > out
  tail -n 4 out | grep -qx "  heap bytes: $2" || { echo "$1: expected $2"; tail -n 4 out; exit 1; }
}

# Each counter has a cell of 8 bytes and an environment of 16, with a header on each.
awk 'BEGIN {
  for (i = 0; i < 100000; i++) {
    print "fn make" i " {\nvar count 8\nvar step 8"
    print "fn next" i " escapes {\nreads step\nassigns count\n}"
    print "fn peek" i " escapes {\nreads count\n}\n}"
  }
}' > in
expect_heap_bytes many 4000000

# The same, with a comment on every line, and no LF anywhere.
awk '{ printf "%s # a comment\r", $0 }' in > with_cr
mv with_cr in
expect_heap_bytes many_with_cr 4000000

# Every level shares the one environment.
awk 'BEGIN {
  print "fn top {\nvar x 8"
  for (i = 0; i < 300000; i++) print "fn f" i " escapes {\nassigns x"
  for (i = 0; i <= 300000; i++) print "}"
}' > in
expect_heap_bytes deep 16

# It's one word, but the variable was moved into it and changes, so it isn't by value.
expect_heap_bytes deep_by_value 16 --by-value

# A closure for each function would be cheap, but one environment for them all is cheaper. Each call
# of top builds it, with two words and a header, and a cell of one word and a header.
awk 'BEGIN {
  print "fn top calls 1000 {\nvar x 8\nvar y 8\nfn other {\nassigns y\n}"
  for (i = 0; i < 100000; i++) print "fn f" i " calls 999 {\nfn g" i " escapes {\nreads x y\n}\n}"
  print "}"
}' > in
expect_heap_bytes family 40000

# Each variable has its own cell, and one function points to them all.
awk 'BEGIN {
  print "fn top {"
  for (i = 0; i < 200000; i++) print "var v" i " 8\nfn f" i " escapes {\nassigns v" i "\n}"
  print "fn all escapes {"
  for (i = 0; i < 200000; i++) print "reads v" i
  print "}\n}"
}' > in
expect_heap_bytes wide 4800008

# The innermost function reads a variable of every level, so level n copies n words, after a header.
awk 'BEGIN {
  for (i = 0; i < 1000; i++) print "fn f" i " escapes {\nvar v" i " 8"
  print "fn last escapes {"
  for (i = 0; i < 1000; i++) print "reads v" i
  for (i = 0; i <= 1000; i++) print "}"
}' > in
expect_heap_bytes triangle 4012000

# Each of 1,000 functions has the largest count, and a closure over a variable of the largest size.
# That's 1000 * (2^64 - 1) * (2^32 + 8) bytes.
awk 'BEGIN {
  for (i = 0; i < 1000; i++) {
    print "fn f" i " calls 18446744073709551615 {\nvar x 4294967295"
    print "fn g" i " escapes {\nreads x\n}\n}"
  }
}' > in
expect_heap_bytes limits 79228162661838290178925395960000

# 100,000 helpers each call the next, and the last assigns both variables. With a step of 99,999
# they're written backward, and with 7,919 they're scattered. Whether or not the last calls the
# first, they all need the same, and so share one environment of two words.
for step in 1 99999 7919; do
  for is_ring in 0 1; do
    awk -v step=$step -v is_ring=$is_ring 'BEGIN {
      print "fn top {\nvar x 8\nvar y 8\nfn start escapes {\ncalls h0\n}"
      for (at = 0; at < 100000; at++) {
        i = at * step % 100000
        print "fn h" i " {"
        if (i < 99999 || is_ring) print "calls h" (i + 1) % 100000
        if (i == 99999) print "assigns x y"
        print "}"
      }
      print "}"
    }' > in
    expect_heap_bytes "helpers_${step}_$is_ring" 24
  done
done

# Each level has a helper that copies x and points to the environment of the helper above it. The
# last escapes, which takes that whole chain to the heap. The first helper only copies z.
awk 'BEGIN {
  print "fn top {\nvar x 1\nvar y 8\nvar z 8\nfn h0 {\nreads z\n}"
  for (i = 1; i <= 100000; i++) {
    print "fn f" i " {\nreads y\nfn h" i (i == 100000 ? " escapes" : "") " {"
    print "reads x\ncalls h" (i - 1) "\n}"
  }
  for (i = 0; i <= 100000; i++) print "}"
}' > in
expect_heap_bytes linked 2400016

# By value, only the first helper's word and its header are saved.
expect_heap_bytes linked_by_value 2400000 --by-value

# If x has no bytes, each helper's word is just the value of the one above it.
sed 's/^var x 1$/var x 0/' in > with_empty
mv with_empty in
expect_heap_bytes linked_words 0 --by-value

# The innermost function calls every level, so there are five billion pairs of a function and an
# outside callee. They all share one environment.
awk 'BEGIN {
  print "fn top {\nvar x 8\nfn f0 {\nassigns x"
  for (i = 1; i < 100000; i++) print "fn f" i " {"
  print "fn last escapes {"
  for (i = 0; i < 100000; i++) print "calls f" i
  for (i = 0; i <= 100001; i++) print "}"
}' > in
expect_heap_bytes deep_calls 16
