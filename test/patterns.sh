#!/bin/sh
# Checks that time and memory are in step with the text, for random patterns of direct calls.
set -eu
. "$(dirname "$0")/measure.sh"

# Draws a pattern of three functions by the seed $1, and repeats it $2 times. Each function may use
# a variable, have a child, and call a leaf or functions of the pattern, in any repeat that's in
# reach. A last function may call one from every repeat.
describe_pattern() {
  describe 'function draw_body(text, j) {
    text = use[1 + below(6)]
    for (j = below(3); j > 0; j--) {
      text = text "\ncalls " (below(3) ? "f" below(3) "_" : "leaf") repeat[1 + below(6)]
    }
    return text
  }
  function draw_head(name) {
    return "fn " name "_@this@ calls " below(4) (below(3) ? "" : " escapes") " {\n"
  }
  BEGIN {
    state = '"$1"' * 7919; n = '"$2"'
    split("reads v0,reads v1,assigns v2,reads v0 v1,,", use, ",")
    split("@this@,@this@,@previous@,@next@,@half@,1", repeat, ",")
    for (f = 0; f < 3; f++) {
      pattern = pattern draw_head("f" f)
      pattern = pattern draw_body() "\n"
      if (below(3) == 0) {
        pattern = pattern draw_head("child" f)
        pattern = pattern draw_body() "\n}\n"
      }
      pattern = pattern "}\n"
    }
    pieces = split(pattern, piece, "@")
    called_by_last = below(4)

    top(17)
    for (i = 1; i <= n; i++) leaf(i)
    for (i = 1; i <= n; i++) {
      number["this"] = i
      number["previous"] = i > 1 ? i - 1 : 1
      number["next"] = i % n + 1
      number["half"] = int((i + 1) / 2)
      for (at = 1; at <= pieces; at++) printf "%s", at % 2 ? piece[at] : number[piece[at]]
    }
    print "fn last {"
    for (i = 1; i <= n && called_by_last < 3; i++) print "calls f" called_by_last "_" i
    print "}\n}"
  }'
}

# Memory has to be in step with the input and the output. At this size, even one byte for each pair
# of repeats is far too much.
for seed in $(seq 40); do
  describe_pattern "$seed" 25000
  plan "pattern $seed"
  expect_megabytes $((20 + 5 * $(cat in out | wc -c) / 1000000))
done
