#!/bin/sh
# Checks the time and memory that large descriptions with direct calls take.
set -eu

if ! /usr/bin/time -f %M true 2> /dev/null; then
  echo "it needs GNU time, to measure memory" > "$SKIP_FILE"
  exit 0
fi

# Plans the file `in`, under this name. Each takes a few seconds at most, so the limit on CPU time
# leaves room for a slow machine.
plan() {
  name=$1
  (ulimit -t 20; /usr/bin/time -o peak -f %M "$PROGRAM" in > out) \
    || { echo "$name: no plan within 20 seconds"; exit 1; }
}

expect_megabytes() {
  used=$(($(cat peak) / 1000))
  [ "$used" -le "$1" ] || { echo "$name: took $used MB, which is over $1"; exit 1; }
}

expect_line() {
  grep -qxF "  $1" out || { echo "$name: expected '$1'"; tail -n 4 out; exit 1; }
}

# Writes the file `in`, by an awk program that may call these functions. `below` draws the same
# numbers in every awk. Leaf i reads the variables that the binary digits of i pick.
describe() {
  awk '
    function below(limit) {
      state = (state * 48271 + 12345) % 2147483647
      return int(state / 64) % limit
    }
    function top(variables, b) {
      print "fn top {"
      for (b = 0; b < variables; b++) print "var v" b " 8"
    }
    function leaf(i, b) {
      print "fn leaf" i " {"
      for (b = 0; b < 17; b++) if (int(i / 2 ^ b) % 2) print "reads v" b
      print "}"
    }
    '"$1" > in
}

describe 'BEGIN {
  top(50)
  for (i = 0; i < 300000; i++) {
    print "fn h" i " {"
    for (j = below(4); j >= 0; j--) print "reads v" below(50)
    for (j = 0; j < i % 2 * 5; j++) print "calls h" below(300000)
    print "}"
  }
  print "}"
}'
plan module
expect_megabytes 500

# The helpers share one environment, from which each loads the pointer for its leaf.
describe 'BEGIN {
  top(17)
  for (i = 1; i <= 100000; i++) {
    leaf(i)
    print "fn h" i " {\ncalls leaf" i " h" (i % 100000 + 1) "\n}"
  }
  print "}"
}'
plan ring
expect_megabytes 300
expect_line "extra loads: 100000"

# Draws a pattern of three functions by the seed $1, and repeats it $2 times. Each function may use
# a variable, have a child, and call a leaf or functions of the pattern, in any repeat that's in
# reach. A last function may call one from every repeat.
describe_pattern() {
  describe 'function draw_body(text, j) {
    text = use[1 + below(6)]
    for (j = below(3); j > 0; j--) {
      text = text "\ncalls " (below(3) ? "f" below(3) "_" : "leaf") repeat[1 + below(6)]
    }
    return text
  }
  function draw_head(name) {
    return "fn " name "_@this@ calls " below(4) (below(3) ? "" : " escapes") " {\n"
  }
  BEGIN {
    state = '"$1"' * 7919; n = '"$2"'
    split("reads v0,reads v1,assigns v2,reads v0 v1,,", use, ",")
    split("@this@,@this@,@previous@,@next@,@half@,1", repeat, ",")
    for (f = 0; f < 3; f++) {
      pattern = pattern draw_head("f" f)
      pattern = pattern draw_body() "\n"
      if (below(3) == 0) {
        pattern = pattern draw_head("child" f)
        pattern = pattern draw_body() "\n}\n"
      }
      pattern = pattern "}\n"
    }
    pieces = split(pattern, piece, "@")
    called_by_last = below(4)

    top(17)
    for (i = 1; i <= n; i++) leaf(i)
    for (i = 1; i <= n; i++) {
      number["this"] = i
      number["previous"] = i > 1 ? i - 1 : 1
      number["next"] = i % n + 1
      number["half"] = int((i + 1) / 2)
      for (at = 1; at <= pieces; at++) printf "%s", at % 2 ? piece[at] : number[piece[at]]
    }
    print "fn last {"
    for (i = 1; i <= n && called_by_last < 3; i++) print "calls f" called_by_last "_" i
    print "}\n}"
  }'
}

# Memory has to be in step with the input and the output. At this size, even one byte for each pair
# of repeats is far too much.
for seed in $(seq 40); do
  describe_pattern "$seed" 25000
  plan "pattern $seed"
  expect_megabytes $((20 + 5 * $(cat in out | wc -c) / 1000000))
done
