import ./samples { parse_lines }

fn captured_names(lines: Str) -> List<Text> {
  program = parse_lines(lines)
  find_captures(program).items.map(ids => ids.map(id => program.variables[id].name).join(" "))
}

test "a function doesn't capture its own variables, or those that it never mentions" {
  expect captured_names(`fn f {; var a 8; var b 8; reads a; fn g {; reads b b; }; }`) == ["", "b"]
}

test "a function captures what it has to pass on" {
  lines = `fn f {; var a 8; fn g {; var b 8; fn h {; reads b a; }; fn i {; assigns a; }; }; }`
  expect captured_names(lines) == ["", "a", "a b", "a"]
}
