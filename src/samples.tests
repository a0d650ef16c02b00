// Programs for the other modules' tests.
import random
import ./captures { find_captures }
import ./groups { find_groups }
import ./heap_choices { choose_heap }
import ./model { Model, read_model }
import ./needs { find_needs }
import ./parse { parse }
import ./program { Program }
import ./sharing { Sharing, share_environments }

// Reads a description that has a semicolon for each line break.
pub fn parse_lines(lines: Str) -> Program { parse(lines.replace(";", "\n")) }

// The sharing before any cells are known.
pub fn first_sharing(program: Program) -> Sharing {
  (captured, found) = (find_captures(program), find_groups(program, find_needs(program)))
  share_environments(program, captured, found, choose_heap(program, captured, found))
}

// One program with direct calls from each generator.
pub fn programs_with_calls(seed: u32) -> List<Program> {
  [
    parse(random_helpers(seed)),
    random_nest(seed, has_calls: true),
    random_program(seed, has_calls: true),
  ]
}

pub fn random_program(seed: u32, has_calls: Bool = false) -> Program {
  parse(random_description(seed, has_calls))
}

// Makes up about a dozen functions. Variables are declared in groups, which are usually used whole,
// so that there's plenty to share. One description in three has sizes and counts near their limits.
pub fn random_description(seed: u32, has_calls: Bool = false) -> Text {
  var writer = Writer { rng: random.new(seed), is_extreme: seed % 3 == 2 }
  writer.function(depth: 0, groups: [])
  while writer.rng.chance(0.2) { writer.function(depth: 2, groups: []) }
  if has_calls { with_calls(writer.text, seed) } else { writer.text }
}

// Gives each variable a word at most, so that many environments could be by value. Many get no
// bytes, since only those can share a word with a pointer.
pub fn with_small_sizes(description: Str, seed: u32) -> Text {
  var rng = random.new(seed), text = ""
  empty_share = [0.2, 0.7, 1.0][rng.below(3)]
  for line in description.lines() {
    match line.words().list() {
      ["var", name, _] => {
        size = if rng.chance(empty_share) { 0 } else { [1, 2, 3, 4, 8][rng.below(5)] }
        text.add("var {name} {size}\n")
      }
      else => text.add("{line}\n")
    }
  }

  text
}

// Adds about 150 variables that nothing uses, which spreads the others over a few blocks.
pub fn with_spare_variables(description: Str, seed: u32) -> Text {
  var rng = random.new(seed), text = ""
  for at, line in description.lines() {
    if line.contains("var ") {
      for spare in 0..rng.below(300 / description.count("var ") + 1) {
        text.add("var spare{at}_{spare} 8\n")
      }
    }

    text.add("{line}\n")
  }

  text
}

// Adds `calls` statements to a description, at the start or the end of some of its functions. They
// don't depend on the order of the functions.
fn with_calls(description: Str, seed: u32) -> Text {
  meant = read_model(description)
  var rng = random.new(seed)
  density = [0.1, 0.2, 0.4][rng.below(3)]
  at_start = random_calls(meant, density, edit rng)
  at_end = random_calls(meant, density, edit rng)
  splice_calls(description, at_start, at_end)
}

// Statements by the name of the function that they go in. A function that's left out gets none.
type Statements = Map<Text, Text>

fn splice_calls(description: Str, at_start: Statements, at_end: Statements) -> Text {
  var text = "", open = List<Text>()
  for line in description.lines() {
    match line.words().list() {
      ["fn", name, ..] => {
        open.push(name)
        text.add("{line}\n{at_start.get(name) else ""}")
      }
      ["}"] => {
        name = open.pop() else panic("the braces match")
        text.add("{at_end.get(name) else ""}}\n")
      }
      else => text.add("{line}\n")
    }
  }

  text
}

// A `calls` statement for each function, or no text.
fn random_calls(meant: Model, density: F64, edit rng: random.Rng) -> Statements {
  names = meant.functions.keys().sorted()
  Map.of(names, caller => {
    in_reach = names.filter(name => meant.may_call(caller, name))
    callees = List.filled_by(1 + rng.below(2), _ => in_reach[rng.below(in_reach.size)])
    (caller, if rng.chance(density) { "calls {callees.join(" ")}\n" } else { "" })
  })
}

type Writer {
  rng: random.Rng,
  is_extreme: Bool,
  text: Text = "",
  names: Int = 0,
  variables: List<Text> = [],
}

const sizes: List<u64> = [0, 1, 2, 3, 4, 8, 8, 12, 16, 24, 40, 200]
const counts: List<u64> = [0, 1, 1, 2, 10, 100, 5000]
const huge_sizes: List<u64> = [65536, 0x8000_0000, 0xffff_fff8, 0xffff_fffe, 0xffff_ffff]
const huge_counts: List<u64> = [1 << 32, 1 << 63, u64.max_value() - 1, u64.max_value()]

// `groups` has the names that are in scope.
fn Writer.function(edit self, depth: Int, take groups: List<List<Text>>) {
  name = @new_name("f")
  calls = @pick(counts, huge_counts)
  escapes = if @rng.chance(0.3) { "escapes" } else { "" }
  @text.add("fn {name} calls {calls} {escapes} \{\n")

  // A name that's used here may mean another variable further down.
  if @rng.chance(0.15) { @use_some(groups) }
  var own = Set<Text>()
  for _ in 0..@rng.below(3) + Int(depth == 0) { groups.push(@declare_group(edit own)) }
  @use_some(groups)

  children = if depth == 4 { 0 } else { @rng.below(3) + Int(depth == 0) }
  for _ in 0..children {
    @function(depth + 1, groups)
    if @rng.chance(0.15) { groups.push(@declare_group(edit own)) }
    if @rng.chance(0.15) { @use_some(groups) }
  }

  @text.add("}\n")
}

fn Writer.use_some(edit self, groups: [List<Text>]) {
  for group in groups {
    if @rng.chance(0.6) { continue }
    verb = if @rng.chance(0.15) { "assigns" } else { "reads" }
    used = if @rng.chance(0.2) { group[..1] } else { group[..] }
    @text.add("{verb} {used.join(" ")}\n")
  }
}

// `own` has the names that this function has declared, which it can't declare again.
fn Writer.declare_group(edit self, edit own: Set<Text>) -> List<Text> {
  var group = List<Text>()
  for _ in 0..=@rng.below(3) {
    name = @variable_name(own)
    size = @pick(sizes, huge_sizes)
    @text.add("var {name} {size}\n")
    own.add(name)
    group.push(name)
  }

  group
}

// A name that's used again either hides a variable, or follows one that has gone out of scope.
fn Writer.variable_name(edit self, own: Set<Text>) -> Text {
  if @rng.chance(0.25) and @rng.choice(@variables) is some(name) and not own.has(name) {
    return name
  }

  name = @new_name("v")
  @variables.push(name)
  name
}

fn Writer.pick(edit self, usual: [u64], huge: [u64]) -> u64 {
  choices = if @is_extreme and @rng.chance(0.5) { huge } else { usual }
  choices[@rng.below(choices.size)]
}

fn Writer.new_name(edit self, prefix: Str) -> Text {
  @names += 1
  "{prefix}{@names}"
}

// Makes up a few functions that mostly need the same variables, so that parents and children have
// many ways to share. If `is_reversed`, it's the same program with all siblings in reverse order.
pub fn random_nest(seed: u32, is_reversed: Bool = false, has_calls: Bool = false) -> Program {
  description = nest_description(seed, is_reversed)
  parse(if has_calls { with_calls(description, seed) } else { description })
}

fn nest_description(seed: u32, is_reversed: Bool) -> Text {
  var writer = Writer { rng: random.new(seed), is_extreme: seed % 5 == 4 }
  var body = ""
  for name in ["x", "y", "z"] {
    body.add("var {name} {writer.pick(sizes, huge_sizes)};")
    if writer.rng.chance(0.3) { body.add("assigns {name};") }
  }

  body.add(writer.nest(count: 7, is_reversed))
  "fn top calls {writer.pick([12], huge_counts)} \{; {body} }".replace(";", "\n")
}

const nest_uses: List<Text> = ["x y", "x y", "x y", "x y", "x y z", "y"]
const nest_counts: List<u64> = [0, 1, 3, 5, 6, 7, 11, 12, 20]

fn Writer.nest(edit self, count: Int, is_reversed: Bool) -> Text {
  var siblings = List<Text>(), left = count
  while left > 0 {
    inside = @rng.below(left)
    left -= inside + 1
    name = @new_name("f")
    calls = @pick(nest_counts, huge_counts)
    escapes = if @rng.chance(if inside == 0 { 0.7 } else { 0.1 }) { "escapes" } else { "" }
    body = if inside == 0 {
      "reads {nest_uses[@rng.below(nest_uses.size)]};"
    } else {
      @nest(inside, is_reversed)
    }

    siblings.push("fn {name} calls {calls} {escapes} \{; {body} };")
  }

  if is_reversed { siblings.reverse() }
  siblings.join("")
}

// Makes up a dozen functions over a few variables. Many of them do nothing but call, so there are
// plenty of pointers between environments, and of lone ones.
pub fn random_helpers(seed: u32) -> Text {
  var writer = Writer { rng: random.new(seed), is_extreme: false }
  var body = ""
  for name in ["x", "y", "z"] { body.add("var {name} {writer.pick(sizes, [])};") }
  body.add(writer.helpers(count: 12))
  description = "fn top calls 6 \{; {body} }".replace(";", "\n")
  meant = read_model(description)
  var calls = random_calls(meant, 0.9, edit writer.rng)
  for name, function in meant.functions {
    if not function.uses.is_empty() and not writer.rng.chance(0.2) { calls[name] = "" }
  }

  splice_calls(description, at_start: calls, at_end: Map())
}

const helper_uses: List<Text> = ["reads x", "reads y", "reads z", "assigns z", "reads x y"]

fn Writer.helpers(edit self, count: Int) -> Text {
  var text = "", left = count
  while left > 0 {
    inside = if @rng.chance(0.5) { 0 } else { @rng.below(left) }
    left -= inside + 1
    name = @new_name("f")
    calls = @pick(nest_counts, [])
    escapes = if @rng.chance(0.2) { "escapes" } else { "" }
    used = if @rng.chance(0.5) { "" } else { helper_uses[@rng.below(helper_uses.size)] }
    text.add("fn {name} calls {calls} {escapes} \{; {used}; {@helpers(inside)} };")
  }

  text
}
