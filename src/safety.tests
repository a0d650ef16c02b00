import ./layout { pack }
import ./needs { find_needs }
import ./parse { parse }
import ./plan { Closure, Handover, Region }
import ./planner { make_plan }
import ./samples { parse_lines, random_description, random_program, with_spare_variables }

fn passes(program: Program, made: Plan) -> Bool { passes_check(program, find_needs(program), made) }

test "the planner's plans pass" (seed: u32, load_cost: u32) {
  program = random_program(seed, has_calls: each(false, true))
  expect passes(program, make_plan(program, load_cost))
}

test "they pass if their variables are spread over several blocks" (seed: u32) {
  program = parse(with_spare_variables(random_description(seed, has_calls: true), seed))
  expect passes(program, make_plan(program, 4))
}

// The plan for this has a cell for count, and an environment that points to it and copies step.
const counter = `fn top {; var count 8; var step 8; var spare 8; reads spare;`
  + `fn next escapes {; reads step; assigns count; }; fn peek escapes {; reads count; }; }`

const count = VariableId(0)
const step = VariableId(1)
const spare = VariableId(2)
const top = FunctionId(0)
const next = FunctionId(1)
const peek = FunctionId(2)
const cell = RecordId(0)
const environment = RecordId(1)

fn is_caught(damage: fn(edit Plan)) -> Bool {
  program = parse_lines(counter)
  var made = make_plan(program, 0)
  damage(edit made)
  not passes(program, made)
}

fn Record.fill_with(edit self, take contents: List<Content>) { @layout = pack(contents, _ => 8) }

test "a missing path is caught" {
  expect is_caught(made => made.closures[next].accesses.truncate(1))
}

test "a path to another variable is caught" {
  expect is_caught(made => made.closures[next].accesses[1] = Access {
    variable: step,
    via: 0,
    slot: 0,
  })
}

test "a second place for a changing variable is caught" {
  for second in [Content.copy_of(count), Content.storage(count)] {
    expect is_caught(made => {
      made.records[environment].fill_with([second, :copy_of(step)])
      made.closures[next].accesses[0].via = none
    })
  }
}

test "an owner that keeps its own copy is caught" {
  expect is_caught(made => made.homes[count] = none)
}

test "a frame that an escaping function can reach is caught, even behind a pointer" {
  expect is_caught(made => made.records[environment].region = :stack)

  program = parse_lines(counter.replace("peek escapes", "peek"))
  var made = make_plan(program, 0)
  made.records[cell].region = :stack
  expect not passes(program, made)
}

test "a record that the parent has no way to hand down is caught" {
  expect is_caught(made => made.records[environment].maker = peek)
}

test "sharing that keeps an unneeded variable alive is caught" {
  expect is_caught(made => {
    made.closures[peek] = Closure {
      environment,
      accesses: [Access { variable: count, via: 0, slot: 0 }],
    }
  })

  expect is_caught(made => made.records[cell].fill_with([:storage(count), :pointer(environment)]))
}

test "a record at the end of a longer chain isn't overlooked" {
  expect is_caught(made => {
    (link, last) = (RecordId(2), RecordId(3))
    for content in [Content.pointer(last), Content.copy_of(step)] {
      made.records.push(Record { ..made.records[cell], layout: pack([content], _ => 8) })
    }

    made.records[cell].fill_with([:storage(count), :pointer(link)])
  })
}

test "a slot that isn't the size of its variable or pointer is caught" {
  (size, resized) = (u32(each(0, 4, 16)), each(0..2))
  expect is_caught(made => {
    contents = made.records[environment].layout.slots.map(slot => slot.content)
    wrong = contents[resized]
    made.records[environment].layout = pack(contents, each => if each == wrong { size } else { 8 })
  })
}

// Adds a record that no function uses.
fn Plan.add_record(edit self, maker: FunctionId, take contents: List<Content>) -> RecordId {
  @records.push(Record { kind: :environment, maker, region: :heap, layout: pack(contents, _ => 8) })
  RecordId(@records.size - 1)
}

test "an owner's path to a copy, to another variable or to nothing is caught" {
  variable = each(step, spare)
  home = Location { record: each(cell, environment), slot: u32(each(0..3)) }
  expect is_caught(made => made.homes[variable] = home)
  expect is_caught(made => made.homes.items.truncate(2))
}

test "a constant's home in a record that its owner doesn't make is caught" {
  maker = each(top, next)
  expect (maker != top) == is_caught(made => {
    // The environment moves to the end, so that the constant is stored before it's copied.
    moved = made.add_record(top, [:pointer(cell), :copy_of(step)])
    made.closures[next].environment = moved
    made.records[environment].maker = maker
    made.records[environment].fill_with([:storage(step)])
    made.homes[step] = Location { record: environment, slot: 0 }
  })
}

test "a variable that nothing captures is caught outside its frame" {
  expect is_caught(made => {
    record = made.add_record(top, [:storage(spare)])
    made.homes[spare] = Location { record, slot: 0 }
  })
}

test "storage that no path leads to is caught" {
  variable = each(count, step, spare)
  expect is_caught(made => { _ = made.add_record(top, [:storage(variable)]) })
}

test "a heap record whose maker isn't around its user is caught" {
  program = parse_lines(`fn top {; var x 8; fn f escapes {; reads x; }; }; fn other {; }`)
  var made = make_plan(program, 0)
  made.records[0].maker = FunctionId(each(1..4))
  expect not passes(program, made)
}

test "a record is caught unless its maker can get the value that it copies" {
  maker = each(top, next, peek)
  expect (maker == peek) == is_caught(made => { _ = made.add_record(maker, [:copy_of(step)]) })
  expect is_caught(made => { _ = made.add_record(maker, [:copy_of(count)]) })
}

test "a record is caught unless its maker has the record that it points to" {
  maker = each(top, next, peek)
  expect not is_caught(made => { _ = made.add_record(maker, [:pointer(cell)]) })
  expect (maker == peek)
    == is_caught(made => { _ = made.add_record(maker, [:pointer(environment)]) })
}

test "a record that points to itself, or to one that's built later, is caught" {
  target = RecordId(each(2..5))
  expect (target != RecordId(2)) == is_caught(made => {
    _ = made.add_record(top, [])
    _ = made.add_record(top, [:pointer(target)])
    _ = made.add_record(top, [])
  })
}

test "a copy that's made before its variable is stored is caught" {
  expect is_caught(made => {
    record = made.add_record(top, [:storage(step)])
    made.homes[step] = Location { record, slot: 0 }
  })
}

test "a cell that holds a copy or a pointer is caught" {
  content = each(Content.copy_of(step), Content.pointer(cell))
  expect is_caught(made => {
    record = made.add_record(top, [content])
    made.records[record].kind = :cell
  })
}

// Gives `next` a chain of three records, of which the last has these contents, and returns them.
fn Plan.add_chain(edit self, take last: List<Content>) -> List<RecordId> {
  var chain: List<RecordId> = [@add_record(top, last)]
  for at in 0..2 { chain.push(@add_record(top, [:pointer(chain[at])])) }
  first = @add_record(top, [:pointer(cell), :copy_of(step), :pointer(chain[2])])
  @closures[next].environment = first
  chain
}

test "a chain of pointers is caught just if it ends at a variable that isn't needed" {
  variable = each(step, spare)
  expect (variable == spare) == is_caught(made => { _ = made.add_chain([:copy_of(variable)]) })
}

test "a frame is caught anywhere along a chain from an escaping function" {
  at = each(0..3)
  expect is_caught(made => {
    chain = made.add_chain([:copy_of(step)])
    made.records[chain[at]].region = :stack
  })
}

// Each function has one callee, and each hands over its environment in another way.
const callers = `fn top {; var x 8; var y 8; calls f; fn f {; reads x; calls g; };`
  + `fn g {; reads y; calls g; }; fn h {; calls top; }; }`

test "a call is caught if it's missing, or hands over anything else" {
  (program, caller) = (parse_lines(callers), FunctionId(each(0..4)))
  var made = make_plan(program, 4), handovers: List<Handover> = [:nothing, :own]
  for at in 0..3 { handovers.extend([:made(RecordId(at)), :loaded(u32(at))]) }
  right = made.closures[caller].calls[0].handover
  for handover in handovers {
    made.closures[caller].calls[0].handover = handover
    expect passes(program, made) == (handover == right)
  }

  made.closures[caller].calls.clear()
  expect not passes(program, made)
}

test "a record is caught by value if it's a cell, is over a word or has a variable moved into it" {
  (declared, is_safe_by_value) = each(
    ("var x 8", true),
    ("var x 0", true),
    ("var x 9", false),
    ("var x 8; assigns x", false),
    ("var x 0; assigns x", false),
  )

  program = parse_lines("fn top \{; {declared}; fn f escapes \{; reads x; }; }")
  var made = make_plan(program, 0)
  expect made.records.map(record => record.kind) == [:environment]
  made.records[0].region = :by_value
  expect passes(program, made) == is_safe_by_value

  expect is_caught(damaged => {
    record = damaged.add_record(top, [])
    damaged.records[record].kind = :cell
    damaged.records[record].region = :by_value
  })
}

test "a frame that an escaping function can reach is caught behind environments' values" {
  at = each(0..3)
  region = each(Region.stack, Region.heap)
  expect (region is :stack) == is_caught(made => {
    chain = made.add_chain([:copy_of(step)])
    for record in chain { made.records[record].region = :by_value }
    made.records[chain[at]].region = region
  })
}

test "an escaping function's own word is caught if it points to a frame" {
  program = parse_lines(
    `fn top {; var x 8; var unit 0; fn f {; assigns x; }; fn g escapes {; reads x unit; }; }`
  )
  var made = make_plan(program, 0)
  made.records[environment].region = :by_value
  expect passes(program, made)
  made.records[cell].region = :stack
  expect not passes(program, made)
}

test "a path that takes an environment's value for an address is caught" {
  region = each(Region.heap, Region.by_value)
  expect (region is :by_value) == is_caught(made => {
    inner = made.add_record(top, [:copy_of(step)])
    made.records[inner].region = region
    outer = made.add_record(top, [:pointer(cell), :pointer(inner)])
    made.closures[next].environment = outer
    made.closures[next].accesses[1] = Access { variable: step, via: 1, slot: 0 }
  })
}
