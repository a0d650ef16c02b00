import ./samples { parse_lines }

// Describes the environments of the functions in `body`, which is inside ten calls of `top`.
fn environments_in(body: Str) -> List<Text> {
  program = parse_lines("fn top calls 10 \{; var a 8; var b 8; {body}; }")
  share_environments(program, captures.find_captures(program)).environments.map(environment => {
    users = environment.users.map(user => program.functions[user].name).join(" ")
    region = if environment.escapes { "heap" } else { "stack" }
    "{program.functions[environment.maker].name} {region}: {users}"
  })
}

test "a function that captures nothing has no environment" {
  expect environments_in(`reads a; fn f escapes {; }`).is_empty()
}

test "siblings share only if they capture the same variables" {
  expect environments_in(`fn f {; reads a b; }; fn g {; reads a; }; fn h escapes {; reads b a; }`)
    == ["top heap: f h", "top stack: g"]
}

test "a child reuses its parent's environment only if it needs all of it, and no more" {
  expect environments_in(`fn f {; fn g {; fn h {; reads a; }; }; }`) == ["top stack: f g h"]
  expect environments_in(`fn f {; reads b; fn g {; reads a; }; }`) == ["top stack: f", "f stack: g"]
  expect environments_in(`fn f {; var c 8; fn g {; reads a c; }; }`)
    == ["top stack: f", "f stack: g"]
}

test "an environment moves to the heap for a child only if that takes no more allocations" {
  expect environments_in(`fn f calls 10 {; fn g escapes {; reads a; }; }`) == ["top heap: f g"]
  expect environments_in(`fn f calls 9 {; fn g escapes {; reads a; }; }`)
    == ["top stack: f", "f heap: g"]
  expect environments_in(`fn f calls 9 escapes {; fn g escapes {; reads a; }; }`)
    == ["top heap: f g"]
}

// A function that's called this often, and makes a closure over a.
fn maker_of_closure(name: Str, calls: Int) -> Text {
  "fn {name} calls {calls} \{; fn in_{name} escapes \{; reads a; }; };"
}

test "children that would take more allocations between them all share" {
  expect environments_in(maker_of_closure("f", 9) + maker_of_closure("g", 9))
    == ["top heap: f g in_f in_g"]
  expect environments_in(maker_of_closure("f", 4) + maker_of_closure("g", 5))
    == ["top stack: f g", "f heap: in_f", "g heap: in_g"]
}

test "a child shares an environment that a later function moves to the heap" {
  expect environments_in(maker_of_closure("f", 9) + maker_of_closure("g", 10))
    == ["top heap: f g in_f in_g"]
}

test "a function shares with its children and not its parent, unless that takes more allocations" {
  expect environments_in("fn f calls 5 \{; {maker_of_closure("g", 5)} }")
    == ["top stack: f", "f heap: g in_g"]
  expect environments_in("fn f calls 5 \{; {maker_of_closure("g", 4)} }")
    == ["top stack: f g", "g heap: in_g"]
}
