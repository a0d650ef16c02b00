import random
import ./model { read_lines, read_model }
import ./samples { parse_lines, random_description }

const nested = """
  # A comment, and then a blank line.

  fn outer \{
    var x 8  # another comment
    var y 0
    fn inner calls 7 escapes \{
      reads x y
      assigns y
    }
  }
  """

test "a description becomes functions and variables" {
  (outer, inner) = (FunctionId(0), FunctionId(1))
  expect parse(nested).functions == [
    Function { name: "outer", parent: none, calls: 1, escapes: false },
    Function { name: "inner", parent: outer, calls: 7, escapes: true },
  ]
  expect parse(nested).variables == [
    Variable { name: "x", size: 8, owner: outer, users: [inner] },
    Variable { name: "y", size: 0, owner: outer, users: [inner, inner], changes: true },
  ]
}

test "a file from Windows reads the same" {
  expect parse("\u{feff}" + nested.replace("\n", "\r\n")) == parse(nested)
}

type Reading = accepted(Program) | refused(Mistake)

fn reading_of(input: [u8]) -> Reading {
  program = parse(input) catch mistake { return :refused(mistake) }
  :accepted(program)
}

// The lines of a description, with some blank ones. Half the time, one is added that's a mistake
// there or further down.
fn random_lines(edit rng: random.Rng) -> List<Text> {
  description = random_description(u32(rng.below(1 << 32)), has_calls: rng.chance(0.5))
  var lines = description.lines().map(line => "{line}")
  for _ in 0..rng.below(20) { lines.insert(rng.below(lines.size + 1), "") }
  if rng.chance(0.5) {
    strays: List<Text> = ["}", "fn stray \{", "var n", "8", "reads missing", "calls missing"]
    lines.insert(rng.below(lines.size + 1), strays[rng.below(strays.size)])
  }

  lines
}

const line_ends: List<Text> = ["\n", "\r\n", "\r"]

// Draws each line's end separately.
fn join_lines(edit rng: random.Rng, lines: [List<u8>]) -> List<u8> {
  var input = copy lines[0]
  for line in lines[1..] {
    end = line_ends[rng.below(line_ends.size)]

    // A blank line can't end in a bare LF after a CR, since those two would be one line end.
    input.extend(if input.ends_with("\r") and end == "\n" { "\r\n" } else { end })
    input.extend(line)
  }

  input
}

test "a description reads the same, or has the same mistake, with any line ends" (seed: u32) {
  var rng = random.new(seed)
  lines = random_lines(edit rng)
  expected = reading_of(lines.join("\n"))
  for end in line_ends { expect reading_of(lines.join(end)) == expected }
  expect reading_of(join_lines(edit rng, lines.map(line => copy line.bytes))) == expected
}

test "a comment changes nothing, whatever it holds and however it ends" (seed: u32, noise: [u8]) {
  var rng = random.new(seed)
  lines = random_lines(edit rng)
  comment = noise.filter(byte => byte is not '\n' | '\r')
  commented = lines.map(line => match rng.below(3) {
    0 => concat([line, "#", comment])
    1 => concat([line, " # ", comment, " }"])
    else => copy line.bytes
  })

  expect reading_of(join_lines(edit rng, commented)) == reading_of(lines.join("\n"))
}

test "a mistake is on the line where a slow reading finds it, after any line ends and comments" {
  input = List.filled_by(5, _ => each("\n", "\r", "#", " ")).join("") + "oops"
  expected: Reading = match read_lines(input).find_where(line => not line.is_empty()) {
    some(at) => :refused(Mistake { line: at + 1, problem: :unknown_statement("oops") })
    none => :accepted(Program { functions: [], variables: [] })
  }

  expect reading_of(input) == expected
}

test "a variable hides an outer one, from its line to the end of its function" {
  program = parse_lines(`fn f {; var x 8; fn g {; reads x; var x 4; assigns x; }; reads x; }`)
  expect program.variables.map(x => x.users.map(user => Int(user))) == [[1, 0], [1]]
  expect program.variables.map(x => x.changes) == [false, true]
}

test "names mean what a slow reading of the text says" (seed: u32) {
  description = random_description(seed, has_calls: each(false, true))
  (parsed, meant) = (parse(description), read_model(description))
  names = meant.functions.keys()
  expect parsed.functions.map(function => function.name) == names
  for function in parsed.functions {
    expected = meant.functions[function.name]
    expect function.parent.map(parent => names[Int(parent)]) == expected.parent
    expect function.calls == expected.calls and function.escapes == expected.escapes
    expect function.callees.map(callee => names[Int(callee)])
      == names.filter(name => expected.callees.has(name))
  }

  full_names = parsed.variables.map(variable => "{names[Int(variable.owner)]}.{variable.name}")
  expect full_names == meant.variables.keys()
  for at, variable in parsed.variables {
    expected = meant.variables[full_names[at]]
    expect variable.size == expected.size and variable.changes == expected.changes
    expect Set.of(variable.users.map(user => names[Int(user)]))
      == Set.of(names.filter(name => meant.functions[name].uses.has(full_names[at])))
  }
}

// Whether one function uses two variables of the same name.
fn uses_namesakes(description: Str) -> Bool {
  read_model(description).functions.any((_, function) => {
    Set.of(function.uses.map(name => "{name.cut('.').1 else name}")).size < function.uses.size
  })
}

test "the random descriptions hide names, declare late and have several functions at the top" {
  descriptions = List.filled_by(100, seed => random_description(u32(seed)))
  expect descriptions.count(uses_namesakes) >= 5
  expect descriptions.count(text => text.contains("}\nvar ")) >= 10
  expect descriptions.count(text => read_model(text).children(none).size > 1) >= 10
}

fn expect_mistake(lines: Str, line: Int, problem: Problem) {
  _ = parse_lines(lines) catch mistake {
    expect mistake == Mistake { line, problem }
    return
  }

  panic("the description was accepted")
}

test "a statement of the wrong shape is refused" {
  expect_mistake("let x", 1, :unknown_statement("let"))
  for header in [`fn`, `fn {`, `fn f`, `fn f calls {`, `fn f escape {`, `fn f escapes calls 1 {`] {
    expect_mistake(header, 1, :expected(function_form))
  }

  expect_mistake(`fn f {; var x`, 2, :expected("var NAME BYTES"))
  expect_mistake(`fn f {; reads`, 2, :expected("reads NAME..."))
  expect_mistake(`fn f {; assigns`, 2, :expected("assigns NAME..."))
  expect_mistake(`fn f {; calls`, 2, :expected("calls NAME..."))
  expect_mistake(`fn f {; } }`, 2, :expected("}"))
}

test "braces have to match, and hold every other statement" {
  for line in ["}", "var x 8", "reads x", "calls f", "calls"] {
    expect_mistake(line, 1, :outside_function)
  }

  expect_mistake(`; fn f {; fn g {; }`, 2, :unclosed("f"))
}

test "names are checked" {
  expect_mistake(`fn 1f {`, 1, :bad_name("1f"))
  expect_mistake(`fn f {; var a.b 8`, 2, :bad_name("a.b"))
  expect_mistake(`fn f {; }; fn g {; fn f {`, 4, :repeated_function("f"))
  expect_mistake(`fn f {; var x 8; fn g {; var x 8; }; var x 8`, 6, :repeated_variable("x"))
  expect_mistake(`fn f {; fn g {; var x 8; }; reads x`, 5, :unknown_variable("x"))
}

test "a function may call itself and later ones, and neither a variable nor a repeat matters" {
  program = parse_lines(`fn f {; var g 8; calls h g; calls f h; fn g {; }; }; fn h {; }`)
  expect program.functions[0].callees.map(callee => Int(callee)) == [0, 1, 2]
}

test "a callee is in reach just if a slow reading says so" (seed: u32) {
  description = random_description(seed)
  (meant, lines) = (read_model(description), description.lines())
  var rng = random.new(seed)
  caller = meant.functions.keys()[rng.below(meant.functions.size)]
  at = lines.find_where(line => line.starts_with("fn {caller} ")) else panic("it has a `fn` line")
  for callee in meant.functions.keys() {
    reading = reading_of(description.replace(lines[at], "{lines[at]}\ncalls {callee}"))
    if meant.may_call(caller, callee) {
      expect reading is :accepted(_)
    } else {
      expect reading == :refused(Mistake { line: at + 2, problem: :out_of_reach(callee) })
    }
  }
}

test "the earliest bad callee is reported" {
  hidden = `fn g {; fn hidden {; }; }`
  expect_mistake("fn f \{; calls f hidden x; calls y; {hidden}; }", 2, :out_of_reach("hidden"))
  expect_mistake("fn f \{; var x 8; calls x hidden; {hidden}; }", 3, :unknown_function("x"))
  expect_mistake(`fn f {; fn g {; calls 1x; }; calls y; }`, 3, :unknown_function("1x"))
}

test "any other mistake is reported before a bad callee" {
  expect_mistake(`fn f {; calls nobody; reads x; }`, 3, :unknown_variable("x"))
  expect_mistake(`fn f {; calls nobody; }; fn g {`, 4, :unclosed("g"))
  expect_mistake(`fn f {; fn g {; }; }; fn h {; calls g; }; }`, 8, :outside_function)
}

// An empty word leaves its place out.
fn header_word() -> Str { each("", "f", "calls", "5", "escapes") }

test "a header is refused, or its function escapes just if it has that word" {
  words = List.filled_by(4, _ => header_word())
  program = parse_lines("fn {words.join(" ")} \{; }") catch _ { return }
  expect program.functions[0].escapes == words.has("escapes")
}

test "`escapes` is refused as a function's name, whatever follows it" {
  words = List.filled_by(3, _ => header_word())
  end = each("", " \{", "# a comment")
  expect_mistake("fn f \{; fn escapes {words.join(" ")}{end}; }; }", 2, :nameless_function)
}

test "no word but `escapes` is reserved" {
  name = each("fn", "var", "reads", "assigns", "calls", "Escapes", "escapes2", "escape", "_escapes")
  mark = each("", "escapes")
  expect parse_lines("fn {name} {mark} \{; }").functions
    == [Function { name, parent: none, calls: 1, escapes: not mark.is_empty() }]
}

test "numbers are checked at both ends" {
  program = parse_lines(`fn f calls 18446744073709551615 {; var x 4294967295; }`)
  expect program.functions[0].calls == u64.max_value()
  expect program.variables[0].size == u32.max_value()
  for count in ["-1", "18446744073709551616", "many"] {
    expect_mistake("fn f calls {count} \{", 1, :bad_count(count))
  }

  for size in ["-1", "4294967296", "1.5"] {
    expect_mistake("fn f \{; var x {size}", 2, :bad_size(size))
  }
}

test "damaged input is read or refused, with a line that exists" (position: u16, new_byte: u8?) {
  var input = copy nested.bytes
  index = Int(position) % input.size
  if new_byte is some(byte) { input[index] = byte } else { input.truncate(index) }
  _ = parse(input) catch mistake {
    expect 1 <= mistake.line <= read_lines(input.utf8_lossy()).size
  }
}

test "each problem has its message" {
  cases: List<(Problem, Text)> = [
    (:unknown_statement("let"), "expected fn, var, reads, assigns, calls or }, but found `let`"),
    (:expected("var NAME BYTES"), "expected `var NAME BYTES`"),
    (:bad_name("1f"), "`1f` isn't a name: use letters, digits, _ and $, with no digit first"),
    (:nameless_function, "the function needs a name, and `escapes` can't be one"),
    (:bad_size("-1"), "`-1` isn't a size from 0 to 4294967295"),
    (:bad_count("many"), "`many` isn't a count from 0 to 18446744073709551615"),
    (:outside_function, "this has to be inside a function"),
    (:repeated_function("f"), "there's already a function named `f`"),
    (:repeated_variable("x"), "this function already has a variable named `x`"),
    (:unknown_variable("x"), "no variable named `x` is in scope"),
    (:unknown_function("f"), "there's no function named `f`"),
    (:out_of_reach("f"), "the function `f` is out of reach: it's local to another function"),
    (:unclosed("f"), "the function `f` has no closing }"),
  ]
  for (problem, message) in cases { expect problem.message() == message }
}
