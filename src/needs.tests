import ./model { read_model }
import ./parse { parse }
import ./samples { parse_lines, random_description }

fn needed_names(body: Str) -> List<Text> {
  program = parse_lines("fn top \{; var a 8; var b 8; {body}; }")
  find_needs(program).items[1..].map(ids => ids.map(id => program.variables[id].name).join(" "))
}

test "a function needs what its callees do, through chains and cycles" {
  expect needed_names(`fn f {; calls g; }; fn g {; reads b; calls h; }; fn h {; reads a; }`)
    == ["a b", "a b", "a"]
  expect needed_names(`fn f {; reads b; calls g; }; fn g {; reads a; calls f; }`) == ["a b", "a b"]
  expect needed_names(`fn f {; calls g top; }; fn g {; calls f; }`) == ["", ""]
}

test "a function needs what a callee of its child does, but not that callee's own variables" {
  expect needed_names(`fn f {; fn g {; calls h; }; }; fn h {; var c 8; reads a c; }`)
    == ["a", "a", "a"]
  expect needed_names(`fn f {; var c 8; calls g; fn g {; reads a c; }; fn h {; calls f; }; }`)
    == ["a", "a c", "a"]
}

test "the needs are those that a slow reading of the text finds" (seed: u32) {
  description = random_description(seed, has_calls: each(false, true))
  meant = read_model(description)
  (names, expected) = (meant.variables.keys(), meant.needs().values())
  expect find_needs(parse(description)).items.map(ids => ids.map(id => names[Int(id)]))
    == expected.map(needed => names.filter(name => needed.has(name)))
}
