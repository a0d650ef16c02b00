import ./parse { parse }
import ./planner { make_plan }
import ./samples { parse_lines, random_description, with_small_sizes }

fn estimate_of(lines: Str) -> Estimate {
  program = parse_lines(lines)
  estimate(program, make_plan(program, 0))
}

test "an estimate worked by hand" {
  // x and y share a cell of 16 bytes and a header. g has a pointer to it and a copy of z.
  lines = `fn top calls 10 {; var x 8; var y 1; var z 2;`
    + `fn f calls 500 escapes {; assigns x y; }; fn g calls 70 {; reads x y z x; }; }`
  expect estimate_of(lines)
    == Estimate { heap_bytes: 240, heap_allocations: 10, stack_bytes: 160, extra_loads: 70 }
}

test "the largest size and count are added up exactly" {
  lines = `fn top calls 18446744073709551615 {; var x 4294967295; fn f escapes {; reads x; }; }`
  expect estimate_of(lines).heap_bytes == i128(u64.max_value()) * (4294967296 + 8)
}

test "a pointer isn't loaded by a function that only passes it on" {
  lines = `fn top {; var x 8; var y 8; fn f {; assigns x; };`
    + `fn g calls 100 {; reads y; fn h calls 7 {; reads x y; }; }; }`
  expect estimate_of(lines).extra_loads == 7
}

test "a pointer is loaded once, however many callees and variables it's for" {
  lines = "fn top \{; var x 8; var y 8; fn f \{; assigns x; }; fn g \{; reads x; };"
    + "fn h calls 7 \{; reads y {each("", "x")}; calls f g h; }; }"
  expect estimate_of(lines).extra_loads == 7
}

test "no total is higher with environments by value" (seed: u32, load_cost: u32) {
  drawn = random_description(seed, has_calls: each(false, true))
  for program in [parse(drawn), parse(with_small_sizes(drawn, seed))] {
    usual = estimate(program, make_plan(program, load_cost))
    passed = estimate(program, make_plan(program, load_cost, by_value: true))
    expect passed.heap_bytes <= usual.heap_bytes
    expect passed.heap_allocations <= usual.heap_allocations
    expect passed.stack_bytes <= usual.stack_bytes
    expect passed.extra_loads == usual.extra_loads
  }
}
