import ./model { read_model }
import ./parse { parse }
import ./samples { parse_lines, random_description, random_helpers, with_spare_variables }

fn list_needs(program: Program) -> List<List<VariableId>> {
  found = find_needs(program)
  List.filled_by(program.functions.size, at => found.of(FunctionId(at)).blocks.flat_map(block => {
    List
      .filled_by(64, bit => VariableId(64 * Int(block.number) + bit))
      .filter(id => block.bits & Block.of(id).bits != 0)
  }))
}

fn needed_names(body: Str) -> List<Text> {
  program = parse_lines("fn top \{; var a 8; var b 8; {body}; }")
  list_needs(program)[1..].map(ids => ids.map(id => program.variables[id].name).join(" "))
}

test "a function needs what its callees do, through chains and cycles" {
  expect needed_names(`fn f {; calls g; }; fn g {; reads b; calls h; }; fn h {; reads a; }`)
    == ["a b", "a b", "a"]
  expect needed_names(`fn f {; reads b; calls g; }; fn g {; reads a; calls f; }`) == ["a b", "a b"]
  expect needed_names(`fn f {; calls g top; }; fn g {; calls f; }`) == ["", ""]
}

test "a function needs what a callee of its child does, but not that callee's own variables" {
  expect needed_names(`fn f {; fn g {; calls h; }; }; fn h {; var c 8; reads a c; }`)
    == ["a", "a", "a"]
  expect needed_names(`fn f {; var c 8; calls g; fn g {; reads a c; }; fn h {; calls f; }; }`)
    == ["a", "a c", "a"]
}

fn compare_needs(description: Str) {
  meant = read_model(description)
  (names, expected) = (meant.variables.keys(), meant.needs().values())
  expect list_needs(parse(description)).map(ids => ids.map(id => names[Int(id)]))
    == expected.map(needed => names.filter(name => needed.has(name)))
}

test "the needs are those that a slow reading of the text finds" (seed: u32) {
  compare_needs(random_description(seed, has_calls: each(false, true)))
}

test "the needs are found through many calls, and across blocks of variables" (seed: u32) {
  compare_needs(random_helpers(seed))
  compare_needs(with_spare_variables(random_helpers(seed), seed))
  compare_needs(with_spare_variables(random_description(seed, has_calls: true), seed))
}
