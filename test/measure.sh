# Helpers for the scripts that check time and memory.

if ! /usr/bin/time -f %M true 2> /dev/null; then
  echo "it needs GNU time, to measure memory" > "$SKIP_FILE"
  exit 0
fi

# Plans the file `in`, under this name. Each takes a few seconds at most, so the limit on CPU time
# leaves room for a slow machine.
plan() {
  name=$1
  (ulimit -t 20; /usr/bin/time -o peak -f %M "$PROGRAM" in > out) \
    || { echo "$name: no plan within 20 seconds"; exit 1; }
}

expect_megabytes() {
  used=$(($(cat peak) / 1000))
  [ "$used" -le "$1" ] || { echo "$name: took $used MB, which is over $1"; exit 1; }
}

expect_line() {
  grep -qxF "  $1" out || { echo "$name: expected '$1'"; tail -n 4 out; exit 1; }
}

# Writes the file `in`, by an awk program that may call these functions. `below` draws the same
# numbers in every awk. Leaf i reads the variables that the binary digits of i pick.
describe() {
  awk '
    function below(limit) {
      state = (state * 48271 + 12345) % 2147483647
      return int(state / 64) % limit
    }
    function top(variables, b) {
      print "fn top {"
      for (b = 0; b < variables; b++) print "var v" b " 8"
    }
    function leaf(i, b) {
      print "fn leaf" i " {"
      for (b = 0; b < 17; b++) if (int(i / 2 ^ b) % 2) print "reads v" b
      print "}"
    }
    '"$1" > in
}
