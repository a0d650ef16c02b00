// What a plan costs over a whole run, in exact arithmetic. These are only definitions, for claims
// to use. They follow README.md, and share no code or constants with the estimate.
import ./plan { Access, Plan, Record }
import ./program { Program }

// A heap allocation has a header of 8 bytes. Frames aren't counted, nor a cell that's lent from
// one, nor a record that's by value.
pub spec fn cost_each(record: Record) -> Int {
  if record.region is :by_value { return 0 }
  if record.region is :heap { return 8 + record.layout.size }
  if record.kind is :environment { record.layout.size } else { 0 }
}

// Each call of its maker builds a record once.
pub spec fn times_built(program: Program, record: Record) -> Int {
  calls_of(program, Int(record.maker))
}

pub spec fn heap_bytes_of(program: Program, records: [Record]) -> Int {
  records.sum(record => if record.region is :heap {
    cost_each(record) * times_built(program, record)
  } else {
    0
  })
}

pub spec fn allocations_of(program: Program, records: [Record]) -> Int {
  records.sum(record => if record.region is :heap { times_built(program, record) } else { 0 })
}

pub spec fn stack_bytes_of(program: Program, records: [Record]) -> Int {
  records.sum(record => if record.region is :stack {
    cost_each(record) * times_built(program, record)
  } else {
    0
  })
}

pub spec fn loads_of(program: Program, plan: Plan) -> Int {
  range_list(0, program.functions.size).sum(function => loads_by(program, plan, function))
}

// A call makes one extra load for each pointer that it reads or assigns through, or hands over.
pub spec fn loads_by(program: Program, plan: Plan, function: Int) -> Int {
  slots = range_list(0, slot_count(plan, function))
  calls_of(program, function) * slots.count(slot => is_loaded(program, plan, function, slot))
}

// The slots in a function's environment.
pub spec fn slot_count(plan: Plan, function: Int) -> Int {
  environment = plan.closures.items.get(function)?.environment else return 0
  plan.records.get(Int(environment))?.layout.slots.size else 0
}

pub spec fn is_loaded(program: Program, plan: Plan, function: Int, slot: Int) -> Bool {
  closure = plan.closures.items.get(function) else return false
  hands_over(plan, function, slot) or any access in closure.accesses {
    goes_through(access, slot) and is_used(program, function, access)
  }
}

pub spec fn hands_over(plan: Plan, function: Int, slot: Int) -> Bool {
  closure = plan.closures.items.get(function) else return false
  any call in closure.calls { call.handover is :loaded(pointer) and pointer == slot }
}

pub spec fn goes_through(access: Access, slot: Int) -> Bool {
  access.via is some(via) and via == slot
}

// A path isn't used if the function only passes its variable on.
pub spec fn is_used(program: Program, function: Int, access: Access) -> Bool {
  variable = program.variables.get(Int(access.variable)) else return false
  Int(variable.owner) != function and any user in variable.users { Int(user) == function }
}

spec fn calls_of(program: Program, function: Int) -> Int {
  program.functions.get(function)?.calls else 0
}
