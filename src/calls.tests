import ./samples { parse_lines }

fn outside_calls(lines: Str, class_of: fn(FunctionId) -> Int?) -> List<Text> {
  program = parse_lines(lines)
  find_outside_calls(program, class_of)
    .map(call => {
      "{program.functions[call.function].name} {program.functions[call.callee].name}"
    })
    .sorted()
}

const nest = `fn top {; calls f; fn f {; fn g {; fn h {; calls h g late f; }; }; }; fn late {; }; }`

test "a callee is outside each function between its caller and its parent, apart from itself" {
  expect outside_calls(nest, id => Int(id)) == ["f late", "g f", "g late", "h f", "h g", "h late"]
}

test "only an outermost callee of each class is kept" {
  expect outside_calls(nest, id => Int(id) % 2) == ["f late", "g f", "g late", "h f", "h late"]
  expect outside_calls(nest, _ => none).is_empty()
}

test "a call pairs its callee with just the sibling that it comes from" {
  program = parse_lines(nest)
  expect find_sibling_calls(program).map(call => {
    "{program.functions[call.function].name} {program.functions[call.callee].name}"
  }) == ["f late"]
}
