// Reads a description, which has one statement on each line. `#` begins a comment.
//
//   fn NAME [calls COUNT] [escapes] {
//   var NAME BYTES
//   reads NAME...
//   assigns NAME...
//   calls NAME...
//   }
import ./program { Function, FunctionId, Program, Variable, VariableId }

pub data Mistake { line: Int, problem: Problem }

pub type Problem =
  | unknown_statement(Text)
  | expected(Text)
  | bad_name(Text)
  | nameless_function
  | bad_size(Text)
  | bad_count(Text)
  | outside_function
  | repeated_function(Text)
  | repeated_variable(Text)
  | unknown_variable(Text)
  | unknown_function(Text)
  | out_of_reach(Text)
  | unclosed(Text)

pub fn Problem.message(self) -> Text {
  match self {
    :unknown_statement(word) => "expected fn, var, reads, assigns, calls or }, but found `{word}`"
    :expected(form) => "expected `{form}`"
    :bad_name(word) => "`{word}` isn't a name: use letters, digits, _ and $, with no digit first"
    :nameless_function => "the function needs a name, and `escapes` can't be one"
    :bad_size(word) => "`{word}` isn't a size from 0 to {u32.max_value()}"
    :bad_count(word) => "`{word}` isn't a count from 0 to {u64.max_value()}"
    :outside_function => "this has to be inside a function"
    :repeated_function(name) => "there's already a function named `{name}`"
    :repeated_variable(name) => "this function already has a variable named `{name}`"
    :unknown_variable(name) => "no variable named `{name}` is in scope"
    :unknown_function(name) => "there's no function named `{name}`"
    :out_of_reach(name) => "the function `{name}` is out of reach: it's local to another function"
    :unclosed(name) => "the function `{name}` has no closing }"
  }
}

pub fn parse(input: [u8]) -> Program fails Mistake {
  var parser = Parser {}, words = List<[u8]>()
  var unread = input.strip_prefix(byte_order_mark) else input
  while not unread.is_empty() {
    (line, rest) = cut_line(unread)
    unread = rest
    parser.line += 1
    words.clear()
    for word in line.cut('#').0.words() { words.push(word) }
    if words.is_empty() { continue }
    parser.statement(words[0], words[1..]) catch problem {
      fail Mistake { line: parser.line, problem }
    }
  }

  if parser.open.last() is some(scope) {
    name = parser.functions[Int(scope.function)].name
    fail Mistake { line: scope.line, problem: :unclosed(name) }
  }

  parser.resolve_calls()
  Program { functions: take parser.functions, variables: take parser.variables }
}

const byte_order_mark = "\u{feff}"
const line_end_bytes = ascii_set("\r\n")
const function_form = "fn NAME [calls COUNT] [escapes] \{"
const name_bytes = ascii_set_where(c => c is 'a'..='z' | 'A'..='Z' | '0'..='9' | '_' | '$')

// Returns the first line, without its end, and all that follows that end.
fn cut_line(text: [u8]) -> ([u8], [u8]) {
  // A line never runs on into the next, and only its end is left out.
  claim every byte in result.0 { byte is not '\r' | '\n' }
  claim {
    (line, rest) = result
    text == line + "\n".bytes + rest
      or text == line + "\r\n".bytes + rest
      or (text == line + "\r".bytes + rest and not rest.starts_with("\n"))
      or (text == line and rest.is_empty())
  }

  end = text.find_in(line_end_bytes) else return (text, [])
  (text[..end], text[end..].strip_prefix("\r\n") else text[end + 1..])
}

// A function whose closing brace hasn't been read yet.
type Scope { function: FunctionId, line: Int, declared: List<VariableId> = [] }

// A name in a `calls` statement. Its function may not have been read yet.
type NamedCall { caller: FunctionId, name: Text, line: Int }

type Parser {
  functions: List<Function> = [],
  variables: List<Variable> = [],
  line: Int = 0,
  open: List<Scope> = [],
  function_ids: Map<Text, FunctionId> = Map(),
  // The last function that began before each one's closing brace.
  last_inside: SideTable<FunctionId, FunctionId> = SideTable(),
  named_calls: List<NamedCall> = [],
  in_scope: Map<List<u8>, List<VariableId>> = Map(),  // The last of a name hides the others.
}

fn Parser.statement(edit self, keyword: [u8], words: [[u8]]) fails Problem {
  match keyword {
    "fn" => @open_function(words)
    "}" => @close_function(words)
    "var" => @declare(words)
    "reads" => @mention(words, is_assignment: false)
    "assigns" => @mention(words, is_assignment: true)
    "calls" => @note_calls(words)
    else => fail :unknown_statement(keyword.utf8_lossy())
  }
}

fn Parser.open_function(edit self, words: [[u8]]) fails Problem {
  if words is ["escapes", ..] { fail :nameless_function }
  if words.size < 2 or words[words.size - 1] != "\{" { fail :expected(function_form) }
  name = parse_name(words[0])
  var attributes = words[1..words.size - 1], calls = u64(1)
  if attributes is ["calls", count, ..] {
    calls = count.to_u64() else fail :bad_count(count.utf8_lossy())
    attributes = attributes[2..]
  }

  escapes = attributes is ["escapes"]
  if not escapes and not attributes.is_empty() { fail :expected(function_form) }
  id = FunctionId(@functions.size)
  if @function_ids.get_or_insert(name, id) != id { fail :repeated_function(name) }

  parent = @open.last()?.function
  @open.push(Scope { function: id, line: @line })
  @last_inside.push(id)
  @functions.push(Function { name, parent, calls, escapes })
}

fn Parser.close_function(edit self, words: [[u8]]) fails Problem {
  if not words.is_empty() { fail :expected("}") }
  scope = @open.pop() else fail :outside_function
  @last_inside[scope.function] = FunctionId(@functions.size - 1)
  for id in scope.declared {
    name = @variables[Int(id)].name
    edit namesakes = @in_scope.get(name.bytes) else panic("a declared variable is in scope")
    _ = namesakes.pop()
  }
}

fn Parser.declare(edit self, words: [[u8]]) fails Problem {
  edit scope = @open.last() else fail :outside_function
  [word, digits] = words else fail :expected("var NAME BYTES")
  name = parse_name(word)
  size = parse_size(digits) else fail :bad_size(digits.utf8_lossy())
  edit namesakes = @in_scope.get_or_insert(word, [])
  if namesakes.last() is some(hidden) and @variables[Int(hidden)].owner == scope.function {
    fail :repeated_variable(name)
  }

  id = VariableId(@variables.size)
  namesakes.push(id)
  scope.declared.push(id)
  @variables.push(Variable { name, size, owner: scope.function })
}

fn Parser.mention(edit self, names: [[u8]], is_assignment: Bool) fails Problem {
  user = @open.last()?.function else fail :outside_function
  if names.is_empty() {
    fail :expected(if is_assignment { "assigns NAME..." } else { "reads NAME..." })
  }

  for name in names {
    id = @in_scope.get(name)?.last() else fail :unknown_variable(name.utf8_lossy())
    edit variable = @variables[Int(id)]
    variable.users.push(user)
    if is_assignment { variable.changes = true }
  }
}

fn Parser.note_calls(edit self, names: [[u8]]) fails Problem {
  caller = @open.last()?.function else fail :outside_function
  if names.is_empty() { fail :expected("calls NAME...") }
  for name in names {
    @named_calls.push(NamedCall { caller, name: name.utf8_lossy(), line: @line })
  }
}

fn Parser.resolve_calls(edit self) fails Mistake {
  for call in @named_calls {
    NamedCall { caller, name, line } = call
    callee = @function_ids.get(name) else fail Mistake { line, problem: :unknown_function(name) }
    if @functions[Int(callee)].parent is some(parent)
        and not parent <= caller <= @last_inside[parent] {
      fail Mistake { line, problem: :out_of_reach(name) }
    }

    @functions[Int(caller)].callees.push(callee)
  }

  for edit function in @functions {
    function.callees.sort()
    function.callees.dedup()
  }
}

fn parse_name(word: [u8]) -> Text fails Problem {
  name = word.utf8_lossy()
  if word[0].is_digit() or word.skip(0, name_bytes) < word.size { fail :bad_name(name) }
  name
}

fn parse_size(digits: [u8]) -> u32? { u32.of(try digits.to_u64()) }
