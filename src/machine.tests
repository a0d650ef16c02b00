// Runs a program on a toy machine that knows nothing of the plan but its printed text. Beside it
// runs the meaning of nested functions: each call has new variables, and each closure sees those of
// the calls around it. The two have to agree at every step. Neither uses the parser's result.
import random
import ./model { Model, number }
import ./printed { Printed, read_report }

// A block keeps only the spans that were stored, since it may be gigabytes long. A record
// that's by value gets a new block each time it's stored or handed over, and its maker's own ends
// with the frame.
type Value = number(Int) | pointer(Int) | word(Int)
data Span { start: Int, end: Int, value: Value }

data Block {
  record: Text,
  size: Int,
  original: Int,  // The block that the maker built, which is this one unless it's a copy.
  spans: List<Span> = [],
  is_alive: Bool = true,
}

data Scope {
  values: Map<Text, Int> = Map(),        // Which of the machine's values each variable should have.
  environments: Map<Text, Int> = Map(),  // The block that each function was created with, if any.
}

data Closure { function: Text, environment: Int?, scope: Scope }
data Call { name: Text, environment: Int?, scope: Scope, blocks: Map<Text, Int> = Map() }

type Machine {
  model: Model,
  needs: Map<Text, Set<Text>>,
  printed: Printed,
  rng: random.Rng,
  blocks: List<Block> = [],
  values: List<Int> = [],
  last_value: Int = 0,
  escaped: List<Closure> = [],
  followed: Set<(Text, Text)> = Set(),  // The direct calls that have run since the outermost began.
}

// Calls each function at the top twice, and then calls escaped closures, whose creators have
// returned.
pub fn run(model: Model, report: Str, seed: u32) {
  var machine = Machine {
    model,
    needs: model.needs(),
    printed: read_report(report),
    rng: random.new(seed),
  }

  for function in model.children(none) {
    for _ in 0..2 {
      machine.followed.clear()
      machine.call(Closure { function, environment: none, scope: Scope {} })
    }
  }

  for _ in 0..12 {
    machine.followed.clear()
    machine.call(machine.rng.choice(machine.escaped) else return)
  }
}

fn Machine.call(edit self, closure: Closure) {
  var call = Call { name: closure.function, environment: none, scope: closure.scope }
  if closure.environment is some(block) { call.environment = @pass(block) }
  expect @kept_alive(call.environment) == @needs[call.name]
  @enter(edit call)
  @use_variables(call)
  for child in @model.children(call.name) {
    environment = call.scope.environments.get(child)
    made = Closure { function: child, environment, scope: call.scope }
    if @model.functions[child].escapes { @escaped.push(made) }
    @call(made)
    @use_variables(call)
  }

  @call_directly(call)
  for record, block in call.blocks {
    @blocks[block].is_alive = @printed.records.get(record)?.region is some(:heap)
  }
}

// Every handover is checked, but each call only runs once, so that recursion ends.
fn Machine.call_directly(edit self, call: Call) {
  for (callee, handed) in copy @printed.functions[call.name].calls {
    environment = @hand_over(call, handed)
    expect @original(environment) == @original(call.scope.environments.get(callee))
    if not @followed.add((call.name, callee)) { continue }
    @call(Closure { function: callee, environment, scope: call.scope })
    @use_variables(call)
  }
}

fn Machine.original(self, block: Int?) -> Int? { block.map(at => @blocks[at].original) }

// What a closure or a call gets for its environment: the block itself, or a copy if it's by value.
fn Machine.pass(edit self, block: Int) -> Int {
  if @printed.records[@blocks[block].record].region is :by_value {
    @copy_word(block)
  } else {
    block
  }
}

fn Machine.copy_word(edit self, block: Int) -> Int {
  expect @blocks[block].is_alive and @blocks[block].size <= 8
  @blocks.push(@blocks[block])
  @blocks.size - 1
}

fn Machine.hand_over(self, call: Call, handed: Str) -> Int? {
  match (handed.trim_suffix("]").split('+').list(), call.environment) {
    (["nothing"], _) => none
    (["env"], some(block)) => block
    (["[env", offset], some(block)) => @follow(block, number(offset))
    else => call.blocks[handed]
  }
}

// Makes the call's records, gives its variables their first values, makes the copies, and then
// finds its children's environments.
fn Machine.enter(edit self, edit call: Call) {
  made = @printed.records.filter((_, record) => record.maker == call.name)
  for name, record in made {
    @allocate(edit call, name, record.size)
    for slot in record.slots.filter(each => each.kind is :pointer) {
      @store((call.blocks[name], slot.offset), 8, :pointer(@find(call, slot.name)))
    }
  }

  for name in @model.declared_by(call.name) {
    if @printed.functions[call.name].paths[name] == "local" {
      @allocate(edit call, name, @size_of(name))
    }

    call.scope.values[name] = @values.size
    @values.push(0)
    @assign(call, name)
  }

  for name, record in made {
    for slot in record.slots.filter(each => not each.has_record()) {
      size = @size_of(slot.name)
      value = @load(@address(call, slot.name), size) else continue
      @store((call.blocks[name], slot.offset), size, value)
    }

    for slot in record.slots.filter(each => each.kind is :value_of) {
      word = @copy_word(@find(call, slot.name))
      @store((call.blocks[name], slot.offset), 8, :word(word))
    }
  }

  for child in @model.children(call.name) {
    record = @printed.functions[child].environment else continue
    call.scope.environments[child] = @pass(@find(call, record))
  }
}

fn Machine.use_variables(edit self, call: Call) {
  for name in @model.functions[call.name].uses.keys() {
    variable = @model.variables[name]
    if @load(@address(call, name), variable.size) is some(value) {
      expect value == :number(@values[call.scope.values[name]])
    }

    if variable.changes { @assign(call, name) }
  }
}

fn Machine.assign(edit self, call: Call, name: Str) {
  @last_value += 1
  @values[call.scope.values[name]] = @last_value
  @store(@address(call, name), @size_of(name), :number(@last_value))
}

// Follows a printed path to a block and an offset.
fn Machine.address(self, call: Call, name: Str) -> (Int, Int) {
  path = @printed.functions[call.name].paths[name].replace("]", "")
  match (path.split('+').list(), call.environment) {
    (["local"], _) => (call.blocks[name], 0)
    (["env", offset], some(block)) => (block, number(offset))
    (["[env", via, offset], some(block)) => {
      some(:pointer(target)) = @load((block, number(via)), 8) else panic("expected an address")
      (target, number(offset))
    }
    ([record, offset], _) => (call.blocks[record], number(offset))
    else => panic("the path can't be followed")
  }
}

// A call has the records that it made, its environment, and those that its environment points to.
fn Machine.find(self, call: Call, record: Str) -> Int {
  if call.blocks.get(record) is some(block) { return block }
  environment = call.environment else panic("the record is out of reach")
  if @blocks[environment].record == record { return environment }
  slots = @printed.records[@blocks[environment].record].slots
  slot = slots.first_where(each => each.name == record) else panic("the record is out of reach")
  @follow(environment, slot.offset)
}

fn Machine.kept_alive(self, start: Int?) -> Set<Text> {
  var names = Set<Text>()
  block = start else return names
  expect @blocks[block].is_alive
  for slot in @printed.records[@blocks[block].record].slots {
    if slot.has_record() {
      names.add_all(@kept_alive(@follow(block, slot.offset)))
    } else {
      names.add(slot.name)
    }
  }

  names
}

fn Machine.allocate(edit self, edit call: Call, record: Str, size: Int) {
  call.blocks[record] = @blocks.size
  @blocks.push(Block { record, size, original: @blocks.size })
}

// A store destroys each span that it touches, so slots that overlap spoil each other.
fn Machine.store(edit self, address: (Int, Int), size: Int, value: Value) {
  edit block = @blocks[address.0]
  (start, end) = (address.1, address.1 + size)
  expect 0 <= start and end <= block.size and start % size.gcd(8) == 0
  if size == 0 { return }
  block.spans.retain(span => span.end <= start or end <= span.start)
  block.spans.push(Span { start, end, value })
}

// It's none for a variable of no bytes.
fn Machine.load(self, address: (Int, Int), size: Int) -> Value? {
  block = @blocks[address.0]
  expect block.is_alive
  if size == 0 { return none }
  span = block.spans.first_where(each => each.start == address.1 and each.end == address.1 + size)
  span?.value else panic("the bytes were never stored, or were overwritten")
}

fn Machine.follow(self, block: Int, offset: Int) -> Int {
  some(:pointer(target) | :word(target)) =
    @load((block, offset), 8) else panic("expected a pointer or an environment's value")
  target
}

fn Machine.size_of(self, name: Str) -> Int { @model.variables[name].size }
