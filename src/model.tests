// What a description means, worked out slowly from its text. It shares no code or types with the
// parser, so a slip in resolving names can't change both. The description has to be a valid one.

pub data Function {
  parent: Text?,
  calls: i128,
  escapes: Bool,
  uses: Set<Text> = Set(),     // The variables that it reads or assigns itself.
  callees: Set<Text> = Set(),  // The functions that it calls itself.
}

pub data Variable { owner: Text, size: Int, changes: Bool = false }

// A variable goes by its full name, such as `serve.port`.
pub data Model { functions: Map<Text, Function> = Map(), variables: Map<Text, Variable> = Map() }

pub type Line = List<Text>

pub fn read_model(description: Str) -> Model {
  lines = read_lines(description).filter(line => not line.is_empty())
  var model = Model {}
  for at, line in lines {
    visible = still_open(lines[..at])
    match line {
      ["fn", name, "calls", count, ..] => model.functions[name] = Function {
        parent: last_function(visible),
        calls: count.to_u64() else panic("expected a count"),
        escapes: line.has("escapes"),
      }
      ["var", name, size] => {
        owner = last_function(visible) else panic("a variable is inside a function")
        model.variables["{owner}.{name}"] = Variable { owner, size: number(size) }
      }
      ["reads" | "assigns", ..] => for name in line[1..] {
        user = last_function(visible) else panic("a use is inside a function")
        variable = resolve(visible, name)
        model.functions[user].uses.add(variable)
        if line[0] == "assigns" { model.variables[variable].changes = true }
      }
      ["calls", ..] => {
        caller = last_function(visible) else panic("a call is inside a function")
        model.functions[caller].callees.extend(line[1..])
      }
      ["}"] => {}
      else => panic("expected a statement")
    }
  }

  model
}

// The words of each line of any text, without its comment.
pub fn read_lines(text: Str) -> List<Line> {
  var lines: List<Text> = [""], in_comment = false, after_cr = false
  for char in text.chars {
    match char {
      '\n' if after_cr => {}
      '\n' | '\r' => {
        lines.push("")
        in_comment = false
      }
      '#' => in_comment = true
      else => if not in_comment { lines[lines.size - 1].push_char(char) }
    }

    after_cr = char == '\r'
  }

  lines.map(line => line.words().map(word => "{word}"))
}

// Leaves out each function that has been closed, and all that's in it.
fn still_open(lines: [Line]) -> List<Line> {
  var kept = List<Line>(), closed = 0
  for _, line in reverse lines {
    if line[0] == "}" { closed += 1 }
    if closed == 0 { kept.push(line) } else if line[0] == "fn" { closed -= 1 }
  }

  kept.reversed()
}

fn last_function(visible: [Line]) -> Text? { (try visible.last_where(line => line[0] == "fn"))[1] }

fn resolve(visible: [Line], name: Str) -> Text {
  declared = visible.find_last_where(line => line[0] == "var" and line[1] == name)
  owner = last_function(visible[..declared else panic("the name is declared")])
  "{owner else panic("a variable is inside a function")}.{name}"
}

pub fn number(text: Str) -> Int { text.to_int() else panic("expected a number") }

pub fn Model.children(self, parent: Text?) -> List<Text> {
  @functions.keys().filter(name => @functions[name].parent == parent)
}

// Whether a function is `outer`, or is inside it.
fn Model.is_within(self, function: Str, outer: Str) -> Bool {
  function == outer or (@functions[function].parent is some(parent) and @is_within(parent, outer))
}

pub fn Model.may_call(self, caller: Str, callee: Str) -> Bool {
  @is_within(caller, @functions[callee].parent else return true)
}

pub fn Model.declared_by(self, function: Str) -> List<Text> {
  @variables.keys().filter(name => @variables[name].owner == function)
}

// The textbook definition: what it uses and what its children capture, less what it declares.
pub fn Model.free_variables(self, function: Str) -> Set<Text> {
  var names = copy @functions[function].uses
  for child in @children("{function}") { names.add_all(@free_variables(child)) }
  names.difference(Set.of(@declared_by(function)))
}

pub fn Model.outside_callees(self, function: Str) -> List<Text> {
  inside = @functions.keys().filter(name => @is_within(name, function))
  inside.flat_map(name => @functions[name].callees.keys()).filter(name => not inside.has(name))
}

// Each function takes on the needs of its outside callees, until nothing changes.
pub fn Model.needs(self) -> Map<Text, Set<Text>> {
  var needs = Map.of(@functions.keys(), name => (name, @free_variables(name)))
  callees = Map.of(@functions.keys(), name => (name, @outside_callees(name)))
  loop {
    before = copy needs
    for name, outside in callees {
      for callee in outside { needs[name].add_all(before[callee]) }
    }

    if needs == before { return needs }
  }
}
