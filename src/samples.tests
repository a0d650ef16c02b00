// Programs for the other modules' tests.
import random
import ./parse { parse }
import ./program { Program }

// Reads a description that has a semicolon for each line break.
pub fn parse_lines(lines: Str) -> Program { parse(lines.replace(";", "\n")) }

// Makes up a program of about a dozen functions. Variables are declared in groups, which are
// usually used whole, so that there's plenty to share.
pub fn random_program(seed: u32) -> Program {
  var writer = Writer { rng: random.new(seed) }
  writer.function(depth: 0, groups: [])
  parse(writer.text)
}

type Writer { rng: random.Rng, text: Text = "", names: Int = 0 }

const sizes = [0, 1, 2, 3, 4, 8, 8, 12, 16, 24, 40, 200]
const counts = [0, 1, 1, 2, 10, 100, 5000]

fn Writer.function(edit self, depth: Int, take groups: List<List<Text>>) {
  name = @new_name("f")
  calls = counts[@rng.below(counts.size)]
  escapes = if @rng.chance(0.3) { "escapes" } else { "" }
  @text.add("fn {name} calls {calls} {escapes} \{\n")
  for _ in 0..@rng.below(3) + Int(depth == 0) { groups.push(@declare_group()) }
  for group in groups {
    if @rng.chance(0.6) { continue }
    verb = if @rng.chance(0.15) { "assigns" } else { "reads" }
    used = if @rng.chance(0.2) { group[..1] } else { group[..] }
    @text.add("{verb} {used.join(" ")}\n")
  }

  children = if depth == 4 { 0 } else { @rng.below(3) + Int(depth == 0) }
  for _ in 0..children { @function(depth + 1, groups) }
  @text.add("}\n")
}

fn Writer.declare_group(edit self) -> List<Text> {
  var group = List<Text>()
  for _ in 0..=@rng.below(3) {
    name = @new_name("v")
    size = sizes[@rng.below(sizes.size)]
    @text.add("var {name} {size}\n")
    group.push(name)
  }

  group
}

fn Writer.new_name(edit self, prefix: Str) -> Text {
  @names += 1
  "{prefix}{@names}"
}
