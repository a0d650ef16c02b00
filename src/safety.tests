import ./layout { pack }
import ./plan { Closure, Content, Record }
import ./planner { make_plan }
import ./samples { parse_lines, random_program }

test "the planner's plans pass" (seed: u32, load_cost: u32) {
  program = random_program(seed)
  expect passes_check(program, make_plan(program, load_cost))
}

// The plan for this has a cell for count, and an environment that points to it and copies step.
const counter = `fn top {; var count 8; var step 8; var spare 8; reads spare;`
  + `fn next escapes {; reads step; assigns count; }; fn peek escapes {; reads count; }; }`

const count = VariableId(0)
const step = VariableId(1)
const spare = VariableId(2)
const top = FunctionId(0)
const next = FunctionId(1)
const peek = FunctionId(2)
const cell = RecordId(0)
const environment = RecordId(1)

fn is_caught(damage: fn(edit Plan)) -> Bool {
  program = parse_lines(counter)
  var made = make_plan(program, 0)
  damage(edit made)
  not passes_check(program, made)
}

fn Record.fill_with(edit self, take contents: List<Content>) { @layout = pack(contents, _ => 8) }

test "a missing path is caught" {
  expect is_caught(made => made.closures[next].accesses.truncate(1))
}

test "a path to another variable is caught" {
  expect is_caught(made => made.closures[next].accesses[1] = Access {
    variable: step,
    via: 0,
    slot: 0,
  })
}

test "a second place for a changing variable is caught" {
  for second in [Content.copy_of(count), Content.storage(count)] {
    expect is_caught(made => {
      made.records[environment].fill_with([second, :copy_of(step)])
      made.closures[next].accesses[0].via = none
    })
  }
}

test "an owner that keeps its own copy is caught" {
  expect is_caught(made => made.homes[count] = none)
}

test "a frame that an escaping function can reach is caught, even behind a pointer" {
  expect is_caught(made => made.records[environment].region = :stack)

  program = parse_lines(counter.replace("peek escapes", "peek"))
  var made = make_plan(program, 0)
  made.records[cell].region = :stack
  expect not passes_check(program, made)
}

test "a record that the parent has no way to hand down is caught" {
  expect is_caught(made => made.records[environment].maker = peek)
}

test "sharing that keeps an unneeded variable alive is caught" {
  expect is_caught(made => {
    made.closures[peek] = Closure {
      environment,
      accesses: [Access { variable: count, via: 0, slot: 0 }],
    }
  })

  expect is_caught(made => made.records[cell].fill_with([:storage(count), :pointer(environment)]))
}

test "a record at the end of a longer chain isn't overlooked" {
  expect is_caught(made => {
    (link, last) = (RecordId(2), RecordId(3))
    for content in [Content.pointer(last), Content.copy_of(step)] {
      made.records.push(Record { ..made.records[cell], layout: pack([content], _ => 8) })
    }

    made.records[cell].fill_with([:storage(count), :pointer(link)])
  })
}

test "a slot that isn't the size of its variable or pointer is caught" {
  (size, resized) = (u32(each(0, 4, 16)), each(0..2))
  expect is_caught(made => {
    contents = made.records[environment].layout.slots.map(slot => slot.content)
    wrong = contents[resized]
    made.records[environment].layout = pack(contents, each => if each == wrong { size } else { 8 })
  })
}

// Adds a cell that no function uses.
fn Plan.add_record(edit self, maker: FunctionId, take contents: List<Content>) -> RecordId {
  @records.push(Record { kind: :cell, maker, region: :heap, layout: pack(contents, _ => 8) })
  RecordId(@records.size - 1)
}

test "an owner's path to a copy, to another variable or to nothing is caught" {
  variable = each(step, spare)
  home = Location { record: each(cell, environment), slot: u32(each(0..3)) }
  expect is_caught(made => made.homes[variable] = home)
  expect is_caught(made => made.homes.items.truncate(2))
}

test "a constant's home in a record that its owner doesn't make is caught" {
  maker = each(top, next)
  expect (maker != top) == is_caught(made => {
    record = made.add_record(maker, [:storage(step)])
    made.homes[step] = Location { record, slot: 0 }
  })
}

test "a variable that nothing captures is caught outside its frame" {
  expect is_caught(made => {
    record = made.add_record(top, [:storage(spare)])
    made.homes[spare] = Location { record, slot: 0 }
  })
}

test "storage that no path leads to is caught" {
  variable = each(count, step, spare)
  expect is_caught(made => { _ = made.add_record(top, [:storage(variable)]) })
}
