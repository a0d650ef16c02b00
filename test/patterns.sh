#!/bin/sh
# Checks that time and memory are in step with the text, for random patterns of direct calls.
set -eu
. "$(dirname "$0")/measure.sh"

# Draws a pattern of three functions by the seed $1, and repeats it $2 times. Each function may use
# a variable, have a child, and call a leaf or functions of the pattern, in any repeat that's in
# reach. A last function may call one from every repeat. If $3 is 1, each repeat is inside the third
# function of the one before.
describe_pattern() {
  describe 'function draw_body(text, j) {
    text = use[1 + below(6)]
    for (j = below(3); j > 0; j--) {
      text = text "\ncalls " (below(3) ? "f" below(3) "_" : "leaf") repeat[1 + below(6)]
    }
    return text
  }
  function draw_head(name) {
    return "fn " name "_@this@ calls " below(4) (below(3) ? "" : " escapes") " {\n"
  }
  BEGIN {
    state = '"$1"' * 7919; n = '"$2"'; is_nested = '"$3"'
    split("reads v0,reads v1,assigns v2,reads v0 v1,,", use, ",")
    split("@this@,@this@,@previous@,@next@,@half@,1", repeat, ",")
    for (f = 0; f < 3; f++) {
      pattern = pattern draw_head("f" f)
      pattern = pattern draw_body() "\n"
      if (below(3) == 0) {
        pattern = pattern draw_head("child" f)
        pattern = pattern draw_body() "\n}\n"
      }
      if (f < 2 || !is_nested) pattern = pattern "}\n"
    }
    pieces = split(pattern, piece, "@")
    called_by_last = below(4)

    top(17)
    for (i = 1; i <= n; i++) leaf(i)
    for (i = 1; i <= n; i++) {
      number["this"] = i
      number["previous"] = i > 1 ? i - 1 : 1
      number["next"] = is_nested ? i : i % n + 1
      number["half"] = int((i + 1) / 2)
      for (at = 1; at <= pieces; at++) printf "%s", at % 2 ? piece[at] : number[piece[at]]
    }
    print "fn last {"
    for (i = 1; i <= n && called_by_last < 3; i++) print "calls f" called_by_last "_" i
    for (i = 0; i < 2 + n * is_nested; i++) print "}"
  }'
}

count_lines_of_nest() {
  describe_pattern "$1" "$2" 1
  "$PROGRAM" in | wc -l
}

# In some nests, each level points to something of many others, so the plan itself grows with the
# square of the depth.
has_vast_plan() {
  [ $((2 * $(count_lines_of_nest "$1" 1000))) -gt $((5 * $(count_lines_of_nest "$1" 500))) ]
}

# At this size, even one byte for each pair of repeats is too much.
try_pattern() {
  describe_pattern "$1" 16000 "$2"
  plan "pattern $1, nested $2"
  expect_megabytes $((20 + 5 * $(cat in out | wc -c) / 1000000))
}

nests=0
for seed in $(seq 40); do
  try_pattern "$seed" 0
  if has_vast_plan "$seed"; then continue; fi
  try_pattern "$seed" 1
  nests=$((nests + 1))
done

[ "$nests" -ge 15 ] || { echo "only $nests nests were tried"; exit 1; }
