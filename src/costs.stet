// What a plan costs over a whole run, in exact arithmetic. These are only definitions, for claims
// to use. They follow README.md, and share no code or constants with the estimate.
import ./plan { Record }
import ./program { Program }

// A heap allocation has a header of 8 bytes. Frames aren't counted, nor a cell that's lent from
// one.
pub spec fn cost_each(record: Record) -> Int {
  if record.region is :heap { return 8 + record.layout.size }
  if record.kind is :environment { record.layout.size } else { 0 }
}

// Each call of its maker builds a record once.
pub spec fn times_built(program: Program, record: Record) -> Int {
  calls_of(program, Int(record.maker))
}

pub spec fn heap_bytes_of(program: Program, records: [Record]) -> Int {
  records.sum(record => if record.region is :heap {
    cost_each(record) * times_built(program, record)
  } else {
    0
  })
}

pub spec fn allocations_of(program: Program, records: [Record]) -> Int {
  records.sum(record => if record.region is :heap { times_built(program, record) } else { 0 })
}

pub spec fn stack_bytes_of(program: Program, records: [Record]) -> Int {
  records.sum(record => if record.region is :stack {
    cost_each(record) * times_built(program, record)
  } else {
    0
  })
}

spec fn calls_of(program: Program, function: Int) -> Int {
  program.functions.get(function)?.calls else 0
}
