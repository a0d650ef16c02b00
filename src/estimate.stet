// Adds up what a plan costs over a whole run.
import ./costs { allocations_of, cost_each, heap_bytes_of, stack_bytes_of, times_built }
import ./layout { heap_header_size }
import ./plan { Plan, Record }
import ./program { FunctionId, Program, VariableId }

pub data Estimate { heap_bytes: i128, heap_allocations: i128, stack_bytes: i128, extra_loads: i128 }

pub fn estimate(program: Program, plan: Plan) -> Estimate {
  claim result.heap_bytes == heap_bytes_of(program, plan.records)
  claim result.heap_allocations == allocations_of(program, plan.records)
  claim result.stack_bytes == stack_bytes_of(program, plan.records)

  var heap_bytes = i128(0), heap_allocations = i128(0), stack_bytes = i128(0)
  for at, record in plan.records {
    invariant heap_bytes == heap_bytes_of(program, plan.records[..at])
    invariant heap_allocations == allocations_of(program, plan.records[..at])
    invariant stack_bytes == stack_bytes_of(program, plan.records[..at])

    match record.region {
      :heap => {
        heap_bytes += total_bytes(program, record)
        heap_allocations += record.maker.calls
      }
      :stack => stack_bytes += total_bytes(program, record)
    }
  }

  Estimate { heap_bytes, heap_allocations, stack_bytes, extra_loads: count_loads(program, plan) }
}

pub fn total_bytes(program: Program, record: Record) -> i128 {
  claim result == cost_each(record) * times_built(program, record)

  i128(bytes_each(record)) * record.maker.calls
}

pub fn bytes_each(record: Record) -> Int {
  claim result == cost_each(record)

  match (record.region, record.kind) {
    (:heap, _) => heap_header_size + record.layout.size
    (:stack, :environment) => record.layout.size
    (:stack, :cell) => 0  // Its variables would have been in the frame anyway.
  }
}

// Each call loads the pointer to each cell that it reads or assigns through, once.
fn count_loads(program: Program, plan: Plan) -> i128 {
  var loaded = Set<(FunctionId, u32)>(), loads = i128(0)
  for id: VariableId, variable in program.variables {
    for user in variable.users {
      if user == variable.owner { continue }
      accesses = plan.closures[user].accesses
      access = accesses[accesses.partition_point(each => each.variable < id)]
      if access.via is some(pointer) and loaded.add((user, pointer)) { loads += user.calls }
    }
  }

  loads
}
