import ./samples { parse_lines }

const nest = `fn top {; calls f; fn f {; fn g {; fn h {; calls h g late f; }; }; }; fn late {; }; }`

test "a call pairs its callee with just the sibling that it comes from" {
  program = parse_lines(nest)
  expect find_sibling_calls(program).map(call => {
    "{program.functions[call.function].name} {program.functions[call.callee].name}"
  }) == ["f late"]
}
