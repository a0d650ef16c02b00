import ./order { order_environments }
import ./pointers { find_pointers }
import ./samples { first_sharing, parse_lines }

// Describes the environments of the functions in `body`, which is inside ten calls of `top`.
fn environments_in(body: Str) -> List<Text> {
  program = parse_lines("fn top calls 10 \{; var a 8; var b 8; {body}; }")
  shared = first_sharing(program)
  targets = find_pointers(program, shared).list_targets(shared, _ => true)
  ordered = order_environments(shared, targets)
  ordered.map(id => {
    environment = shared.environments[id]
    users = environment.users.map(user => program.functions[user].name).join(" ")
    region = if environment.escapes { "heap" } else { "stack" }
    arrows = targets[id].filter_map(target => ordered.find(target)).map(at => " ->{at}").join("")
    "{program.functions[environment.maker].name} {region}: {users}{arrows}"
  })
}

test "a function that needs nothing has no environment" {
  expect environments_in(`reads a; fn f escapes {; }`).is_empty()
}

test "siblings share only if they need the same variables" {
  expect environments_in(`fn f {; reads a b; }; fn g {; reads a; }; fn h escapes {; reads b a; }`)
    == ["top heap: f h", "top stack: g"]
}

test "a child reuses its parent's environment only if it needs all of it, and no more" {
  expect environments_in(`fn f {; fn g {; fn h {; reads a; }; }; }`) == ["top stack: f g h"]
  expect environments_in(`fn f {; reads b; fn g {; reads a; }; }`) == ["top stack: f", "f stack: g"]
  expect environments_in(`fn f {; var c 8; fn g {; reads a c; }; }`)
    == ["top stack: f", "f stack: g"]
}

test "an environment moves to the heap for a child only if that takes no more allocations" {
  expect environments_in(`fn f calls 10 {; fn g escapes {; reads a; }; }`) == ["top heap: f g"]
  expect environments_in(`fn f calls 9 {; fn g escapes {; reads a; }; }`)
    == ["top stack: f", "f heap: g"]
  expect environments_in(`fn f calls 9 escapes {; fn g escapes {; reads a; }; }`)
    == ["top heap: f g"]
}

// A function that's called this often, and makes a closure over a.
fn maker_of_closure(name: Str, calls: Int) -> Text {
  "fn {name} calls {calls} \{; fn in_{name} escapes \{; reads a; }; };"
}

test "children that would take more allocations between them all share" {
  expect environments_in(maker_of_closure("f", 9) + maker_of_closure("g", 9))
    == ["top heap: f g in_f in_g"]
  expect environments_in(maker_of_closure("f", 4) + maker_of_closure("g", 5))
    == ["top stack: f g", "f heap: in_f", "g heap: in_g"]
}

test "a child shares an environment that a later function moves to the heap" {
  expect environments_in(maker_of_closure("f", 9) + maker_of_closure("g", 10))
    == ["top heap: f g in_f in_g"]
}

test "a function shares with its children and not its parent, unless that takes more allocations" {
  expect environments_in("fn f calls 5 \{; {maker_of_closure("g", 5)} }")
    == ["top stack: f", "f heap: g in_g"]
  expect environments_in("fn f calls 5 \{; {maker_of_closure("g", 4)} }")
    == ["top stack: f g", "g heap: in_g"]
}

test "siblings that call each other in a cycle share" {
  expect environments_in(`fn f {; reads a; calls g; }; fn g {; reads b; calls f; }`)
    == ["top stack: f g"]
}

test "an environment comes after a callee's, and takes it to the heap" {
  expect environments_in(
    `fn f escapes {; reads a b; }; fn g {; reads a; calls h; }; fn h {; reads b; }`
  ) == ["top heap: h", "top heap: f g ->0"]
}

test "a function with only one callee's environment to hold uses that" {
  expect environments_in(`fn h {; reads a; }; fn f {; reads b; fn g escapes {; calls h; }; }`)
    == ["top heap: h g", "top stack: f ->0"]
}

test "children keep apart from their parent if they point to a sibling's environment" {
  expect environments_in(
    `fn f {; fn g {; reads b; calls h; }; fn h {; reads a; }; fn i {; reads a b; }; }`
  ) == ["top stack: f", "f stack: h", "f stack: g i ->1"]
  expect environments_in(`fn f {; fn g {; reads b; calls h i; }; fn h {; }; fn i {; reads b; }; }`)
    == ["top stack: f g i"]
}

test "a helper is weighed as if it escaped, however it comes to be on the heap" {
  // The caller escapes, or shares with a sibling or a child that does.
  caller = each(
    `fn g escapes {; reads c; calls h; }`,
    `fn g {; reads c; calls h; }; fn i escapes {; reads a c; }`,
    `fn g calls 99 {; calls h; fn i escapes {; reads a c; }; }`,
  )

  helper = `fn h {; reads a; }`
  body = if each(false, true) { "{caller}; {helper}" } else { "{helper}; {caller}" }
  expect environments_in("fn f calls 10 \{; var c 8; {body}; }")[0] == "top heap: f h"
  expect environments_in("fn f calls 9 \{; var c 8; {body}; }")[..2]
    == ["top stack: f", "f heap: h"]
}

test "a child that would only point to a callee's environment costs nothing apart" {
  inner = `fn g calls 99 {; reads a; fn i escapes {; calls h; }; }`
  expect environments_in("fn h \{; reads a; }; fn f \{; reads b; {inner}; }")
    == ["top heap: h i", "top stack: f ->0", "f stack: g ->0"]
}

test "a function that calls its parent doesn't go to the heap alone for a child's sake" {
  expect environments_in(
    `fn f calls 2 {; fn g calls 5 {; calls f; fn h escapes {; reads a; }; }; }`
  ) == ["top stack: f g", "g heap: h"]
}
