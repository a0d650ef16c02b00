// Runs a program on a toy machine that knows nothing of the plan but its printed text. Beside it
// runs the meaning of nested functions: each call has new variables, and each closure sees those of
// the calls around it. The two have to agree at every step.
import random
import ./program { Program }

data PrintedSlot { offset: Int, name: Text, is_pointer: Bool }
data PrintedRecord { size: Int, is_on_heap: Bool, maker: Text, slots: List<PrintedSlot> = [] }
data PrintedFunction { environment: Text?, paths: Map<Text, Text> = Map() }

type Printed {
  records: Map<Text, PrintedRecord> = Map(),
  functions: Map<Text, PrintedFunction> = Map(),
}

fn number(text: Str) -> Int { text.to_int() else panic("expected a number") }

fn read_report(report: Str) -> Printed {
  var printed = Printed {}, current = ""
  for line in report.replace(":", "").replace(",", "").lines() {
    match line.words().list() {
      [name, size, _, "on", "the", region, "made", "by", maker] => {
        printed.records[name] = PrintedRecord {
          size: number(size),
          is_on_heap: region == "heap",
          maker,
        }

        current = name
      }
      [name, verb, record] if verb == "uses" or verb == "no" => {
        printed.functions[name] = PrintedFunction {
          environment: if verb == "no" { none } else { record },
        }

        current = name
      }
      [name, "at" | "is", path] => printed.functions[current].paths[name] = path
      [offset, first, ..] if offset.starts_with("+") => {
        name = line.words().last() else panic("a slot has a name")
        slot = PrintedSlot { offset: number(offset), name, is_pointer: first == "pointer" }
        printed.records[current].slots.push(slot)
      }
      else => {}
    }
  }

  printed
}

// Each byte remembers what it's part of, so slots that overlap spoil each other.
type Byte = unset | part_of_value(Int) | part_of_pointer(Int)
data Block { record: Text, bytes: List<Byte>, is_alive: Bool = true }

// `scope` says which of the machine's values each visible variable should have.
data Closure { function: Int, environment: Int?, scope: Map<Text, Int> }
data Call { name: Text, environment: Int?, scope: Map<Text, Int>, blocks: Map<Text, Int> = Map() }

type Machine {
  program: Program,
  printed: Printed,
  rng: random.Rng,
  blocks: List<Block> = [],
  values: List<Int> = [],
  last_value: Int = 0,
  escaped: List<Closure> = [],
}

// Calls the first function twice, and then calls escaped closures, whose creators have returned.
pub fn run(program: Program, report: Str, seed: u32) {
  var machine = Machine { program, printed: read_report(report), rng: random.new(seed) }
  for _ in 0..2 {
    machine.call(Closure { function: 0, environment: none, scope: Map() })
  }

  for _ in 0..12 {
    machine.call(machine.rng.choice(machine.escaped) else return)
  }
}

fn Machine.call(edit self, closure: Closure) {
  name = @program.functions[closure.function].name
  var call = Call { name, environment: closure.environment, scope: closure.scope }
  expect @kept_alive(call.environment) == free_variables(@program, closure.function)
  @enter(edit call, closure.function)
  @use_variables(call, closure.function)
  for at in 0..@program.functions.size {
    child = @program.functions[at]
    if child.parent.map(parent => Int(parent)) != closure.function { continue }
    environment = @printed.functions[child.name].environment.map(record => @find(call, record))
    made = Closure { function: at, environment, scope: call.scope }
    if child.escapes { @escaped.push(made) }
    @call(made)
    @use_variables(call, closure.function)
  }

  for record, block in call.blocks {
    @blocks[block].is_alive = @printed.records.get(record)?.is_on_heap == true
  }
}

// Makes the call's records, gives its variables their first values, and then makes the copies.
fn Machine.enter(edit self, edit call: Call, function: Int) {
  made = @printed.records.filter((_, record) => record.maker == call.name)
  for name, record in made {
    @allocate(edit call, name, record.size)
    for slot in record.slots.filter(each => each.is_pointer) {
      @store((call.blocks[name], slot.offset), 8, :part_of_pointer(@find(call, slot.name)))
    }
  }

  for at in 0..@program.variables.size {
    if Int(@program.variables[at].owner) != function { continue }
    name = full_name(@program, at)
    if @printed.functions[call.name].paths[name] == "local" {
      @allocate(edit call, name, @size_of(name))
    }

    call.scope[name] = @values.size
    @values.push(0)
    @assign(call, name)
  }

  for name, record in made {
    for slot in record.slots.filter(each => not each.is_pointer) {
      size = @size_of(slot.name)
      value = @load(@address(call, slot.name), size) else continue
      @store((call.blocks[name], slot.offset), size, value)
    }
  }
}

fn Machine.use_variables(edit self, call: Call, function: Int) {
  for at in 0..@program.variables.size {
    variable = @program.variables[at]
    if not variable.users.any(user => Int(user) == function) { continue }
    name = full_name(@program, at)
    if @load(@address(call, name), variable.size) is some(value) {
      expect value == :part_of_value(@values[call.scope[name]])
    }

    if variable.changes { @assign(call, name) }
  }
}

fn Machine.assign(edit self, call: Call, name: Str) {
  @last_value += 1
  @values[call.scope[name]] = @last_value
  @store(@address(call, name), @size_of(name), :part_of_value(@last_value))
}

// Follows a printed path to a block and an offset.
fn Machine.address(self, call: Call, name: Str) -> (Int, Int) {
  path = @printed.functions[call.name].paths[name].replace("]", "")
  match (path.split('+').list(), call.environment) {
    (["local"], _) => (call.blocks[name], 0)
    (["env", offset], some(block)) => (block, number(offset))
    (["[env", via, offset], some(block)) => (@follow(block, number(via)), number(offset))
    ([record, offset], _) => (call.blocks[record], number(offset))
    else => panic("the path can't be followed")
  }
}

// A call has the records that it made, its environment, and those that its environment points to.
fn Machine.find(self, call: Call, record: Str) -> Int {
  if call.blocks.get(record) is some(block) { return block }
  environment = call.environment else panic("the record is out of reach")
  if @blocks[environment].record == record { return environment }
  slots = @printed.records[@blocks[environment].record].slots
  slot = slots.first_where(each => each.name == record) else panic("the record is out of reach")
  @follow(environment, slot.offset)
}

fn Machine.kept_alive(self, start: Int?) -> Set<Text> {
  var names = Set<Text>()
  block = start else return names
  expect @blocks[block].is_alive
  for slot in @printed.records[@blocks[block].record].slots {
    if slot.is_pointer {
      names.add_all(@kept_alive(@follow(block, slot.offset)))
    } else {
      names.add(slot.name)
    }
  }

  names
}

fn Machine.allocate(edit self, edit call: Call, record: Str, size: Int) {
  call.blocks[record] = @blocks.size
  @blocks.push(Block { record, bytes: List.filled(size, Byte.unset) })
}

fn Machine.store(edit self, address: (Int, Int), size: Int, value: Byte) {
  @blocks[address.0].bytes[address.1..address.1 + size].fill(value)
}

// It's none for a variable of no bytes.
fn Machine.load(self, address: (Int, Int), size: Int) -> Byte? {
  bytes = @blocks[address.0].bytes[address.1..address.1 + size]
  expect @blocks[address.0].is_alive and bytes.all(byte => byte == bytes[0])
  bytes.first()
}

fn Machine.follow(self, block: Int, offset: Int) -> Int {
  some(:part_of_pointer(target)) = @load((block, offset), 8) else panic("expected a pointer")
  target
}

fn Machine.size_of(self, name: Str) -> Int {
  variable = @program.variables.first_where(each => each.name == name.cut('.').1)
  variable?.size else panic("the report names an unknown variable")
}

fn full_name(program: Program, at: Int) -> Text {
  "{program.variables[at].owner.name}.{program.variables[at].name}"
}

// The textbook definition: what it uses and what its children need, less what it declares.
fn free_variables(program: Program, function: Int) -> Set<Text> {
  var names = Set<Text>()
  for at, child in program.functions {
    if child.parent.map(parent => Int(parent)) == function {
      names.add_all(free_variables(program, at))
    }
  }

  for at, variable in program.variables {
    if variable.users.any(user => Int(user) == function) { names.add(full_name(program, at)) }
    if Int(variable.owner) == function { names.swap_remove(full_name(program, at)) }
  }

  names
}

// Works out the report's last four lines from its layouts and paths.
pub fn expected_totals(program: Program, report: Str) -> Text {
  printed = read_report(report)
  var heap = 0, allocations = 0, stack = 0, loads = 0
  for id, function in program.functions {
    calls = Int(function.calls)
    for name, record in printed.records.filter((_, each) => each.maker == function.name) {
      if record.is_on_heap {
        heap += calls * (8 + record.size)
        allocations += calls
      } else if name.starts_with("env") {
        stack += calls * record.size
      }
    }

    var pointers = Set<Text>()
    for at, variable in program.variables {
      if not variable.users.any(user => Int(user) == id) { continue }
      path = printed.functions[function.name].paths[full_name(program, at)]
      if path.starts_with("[") { pointers.add(path.cut(']').0) }
    }

    loads += calls * pointers.size
  }

  "  heap bytes: {heap}\n  heap allocations: {allocations}\n"
    + "  stack bytes: {stack}\n  extra loads: {loads}\n"
}
