// Runs a program on a toy machine that knows nothing of the plan but its printed text. Beside it
// runs the meaning of nested functions: each call has new variables, and each closure sees those of
// the calls around it. The two have to agree at every step. Neither uses the parser's result.
import random
import ./model { Model, number }

data PrintedSlot { offset: Int, name: Text, is_pointer: Bool }
data PrintedRecord { size: Int, is_on_heap: Bool, maker: Text, slots: List<PrintedSlot> = [] }
data PrintedFunction { environment: Text?, paths: Map<Text, Text> = Map() }

type Printed {
  records: Map<Text, PrintedRecord> = Map(),
  functions: Map<Text, PrintedFunction> = Map(),
}

fn read_report(report: Str) -> Printed {
  var printed = Printed {}, current = ""
  for line in report.replace(":", "").replace(",", "").lines() {
    match line.words().list() {
      [name, size, _, "on", "the", region, "made", "by", maker] => {
        printed.records[name] = PrintedRecord {
          size: number(size),
          is_on_heap: region == "heap",
          maker,
        }

        current = name
      }
      [name, verb, record] if verb == "uses" or verb == "no" => {
        printed.functions[name] = PrintedFunction {
          environment: if verb == "no" { none } else { record },
        }

        current = name
      }
      [name, "at" | "is", path] => printed.functions[current].paths[name] = path
      [offset, first, ..] if offset.starts_with("+") => {
        name = line.words().last() else panic("a slot has a name")
        slot = PrintedSlot { offset: number(offset), name, is_pointer: first == "pointer" }
        printed.records[current].slots.push(slot)
      }
      else => {}
    }
  }

  printed
}

// Each byte remembers what it's part of, so slots that overlap spoil each other.
type Byte = unset | part_of_value(Int) | part_of_pointer(Int)
data Block { record: Text, bytes: List<Byte>, is_alive: Bool = true }

// `scope` says which of the machine's values each visible variable should have.
data Closure { function: Text, environment: Int?, scope: Map<Text, Int> }
data Call { name: Text, environment: Int?, scope: Map<Text, Int>, blocks: Map<Text, Int> = Map() }

type Machine {
  model: Model,
  printed: Printed,
  rng: random.Rng,
  blocks: List<Block> = [],
  values: List<Int> = [],
  last_value: Int = 0,
  escaped: List<Closure> = [],
}

// Calls each function at the top twice, and then calls escaped closures, whose creators have
// returned.
pub fn run(model: Model, report: Str, seed: u32) {
  var machine = Machine { model, printed: read_report(report), rng: random.new(seed) }
  for function in model.children(none) {
    for _ in 0..2 {
      machine.call(Closure { function, environment: none, scope: Map() })
    }
  }

  for _ in 0..12 {
    machine.call(machine.rng.choice(machine.escaped) else return)
  }
}

fn Machine.call(edit self, closure: Closure) {
  var call = Call { name: closure.function, environment: closure.environment, scope: closure.scope }
  expect @kept_alive(call.environment) == @model.free_variables(call.name)
  @enter(edit call)
  @use_variables(call)
  for child in @model.children(call.name) {
    environment = @printed.functions[child].environment.map(record => @find(call, record))
    made = Closure { function: child, environment, scope: call.scope }
    if @model.functions[child].escapes { @escaped.push(made) }
    @call(made)
    @use_variables(call)
  }

  for record, block in call.blocks {
    @blocks[block].is_alive = @printed.records.get(record)?.is_on_heap == true
  }
}

// Makes the call's records, gives its variables their first values, and then makes the copies.
fn Machine.enter(edit self, edit call: Call) {
  made = @printed.records.filter((_, record) => record.maker == call.name)
  for name, record in made {
    @allocate(edit call, name, record.size)
    for slot in record.slots.filter(each => each.is_pointer) {
      @store((call.blocks[name], slot.offset), 8, :part_of_pointer(@find(call, slot.name)))
    }
  }

  for name in @model.declared_by(call.name) {
    if @printed.functions[call.name].paths[name] == "local" {
      @allocate(edit call, name, @size_of(name))
    }

    call.scope[name] = @values.size
    @values.push(0)
    @assign(call, name)
  }

  for name, record in made {
    for slot in record.slots.filter(each => not each.is_pointer) {
      size = @size_of(slot.name)
      value = @load(@address(call, slot.name), size) else continue
      @store((call.blocks[name], slot.offset), size, value)
    }
  }
}

fn Machine.use_variables(edit self, call: Call) {
  for name in @model.functions[call.name].uses.keys() {
    variable = @model.variables[name]
    if @load(@address(call, name), variable.size) is some(value) {
      expect value == :part_of_value(@values[call.scope[name]])
    }

    if variable.changes { @assign(call, name) }
  }
}

fn Machine.assign(edit self, call: Call, name: Str) {
  @last_value += 1
  @values[call.scope[name]] = @last_value
  @store(@address(call, name), @size_of(name), :part_of_value(@last_value))
}

// Follows a printed path to a block and an offset.
fn Machine.address(self, call: Call, name: Str) -> (Int, Int) {
  path = @printed.functions[call.name].paths[name].replace("]", "")
  match (path.split('+').list(), call.environment) {
    (["local"], _) => (call.blocks[name], 0)
    (["env", offset], some(block)) => (block, number(offset))
    (["[env", via, offset], some(block)) => (@follow(block, number(via)), number(offset))
    ([record, offset], _) => (call.blocks[record], number(offset))
    else => panic("the path can't be followed")
  }
}

// A call has the records that it made, its environment, and those that its environment points to.
fn Machine.find(self, call: Call, record: Str) -> Int {
  if call.blocks.get(record) is some(block) { return block }
  environment = call.environment else panic("the record is out of reach")
  if @blocks[environment].record == record { return environment }
  slots = @printed.records[@blocks[environment].record].slots
  slot = slots.first_where(each => each.name == record) else panic("the record is out of reach")
  @follow(environment, slot.offset)
}

fn Machine.kept_alive(self, start: Int?) -> Set<Text> {
  var names = Set<Text>()
  block = start else return names
  expect @blocks[block].is_alive
  for slot in @printed.records[@blocks[block].record].slots {
    if slot.is_pointer {
      names.add_all(@kept_alive(@follow(block, slot.offset)))
    } else {
      names.add(slot.name)
    }
  }

  names
}

fn Machine.allocate(edit self, edit call: Call, record: Str, size: Int) {
  call.blocks[record] = @blocks.size
  @blocks.push(Block { record, bytes: List.filled(size, Byte.unset) })
}

fn Machine.store(edit self, address: (Int, Int), size: Int, value: Byte) {
  @blocks[address.0].bytes[address.1..address.1 + size].fill(value)
}

// It's none for a variable of no bytes.
fn Machine.load(self, address: (Int, Int), size: Int) -> Byte? {
  bytes = @blocks[address.0].bytes[address.1..address.1 + size]
  expect @blocks[address.0].is_alive and bytes.all(byte => byte == bytes[0])
  bytes.first()
}

fn Machine.follow(self, block: Int, offset: Int) -> Int {
  some(:part_of_pointer(target)) = @load((block, offset), 8) else panic("expected a pointer")
  target
}

fn Machine.size_of(self, name: Str) -> Int { @model.variables[name].size }

// Works out the report's last four lines from its layouts and paths.
pub fn expected_totals(model: Model, report: Str) -> Text {
  printed = read_report(report)
  var heap = 0, allocations = 0, stack = 0, loads = 0
  for maker, function in model.functions {
    calls = Int(function.calls)
    for name, record in printed.records.filter((_, each) => each.maker == maker) {
      if record.is_on_heap {
        heap += calls * (8 + record.size)
        allocations += calls
      } else if name.starts_with("env") {
        stack += calls * record.size
      }
    }

    var pointers = Set<Text>()
    for variable in function.uses {
      path = printed.functions[maker].paths[variable]
      if path.starts_with("[") { pointers.add(path.cut(']').0) }
    }

    loads += calls * pointers.size
  }

  "  heap bytes: {heap}\n  heap allocations: {allocations}\n"
    + "  stack bytes: {stack}\n  extra loads: {loads}\n"
}
