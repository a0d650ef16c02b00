import ./captures { find_captures }
import ./samples { first_sharing, parse_lines }

fn bundles_in(body: Str) -> List<Text> {
  program = parse_lines("fn top \{; var a 8; var b 8; var c 8; var unused 8; {body}; }")
  captured = find_captures(program)
  bundles = find_bundles(program, captured, first_sharing(program))
  bundles.all.map(bundle => {
    names = bundle.variables.map(id => program.variables[id].name).join(" ")
    "{names}: {bundle.holders.map(id => Int(id))}{if bundle.escapes { " escapes" } else { "" }}"
  })
}

test "variables are bundled only if the same environments hold them" {
  expect bundles_in(`fn f {; reads a b c; }; fn g escapes {; reads a c; }`)
    == ["a c: [0, 1] escapes", "b: [0]"]
}

test "variables of different functions are never bundled" {
  expect bundles_in(`fn f {; var d 8; fn g {; reads a d; }; }`) == ["a: [0, 1]", "d: [1]"]
}
