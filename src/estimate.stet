// Adds up what a plan costs over a whole run.
import ./layout { heap_header_size }
import ./plan { Plan, Record }
import ./program { FunctionId, Program, VariableId }

pub data Estimate { heap_bytes: i128, heap_allocations: i128, stack_bytes: i128, extra_loads: i128 }

pub fn estimate(program: Program, plan: Plan) -> Estimate {
  var heap_bytes = i128(0), heap_allocations = i128(0), stack_bytes = i128(0)
  for record in plan.records {
    match record.region {
      :heap => {
        heap_bytes += total_bytes(program, record)
        heap_allocations += record.maker.calls
      }
      :stack => stack_bytes += total_bytes(program, record)
    }
  }

  Estimate { heap_bytes, heap_allocations, stack_bytes, extra_loads: count_loads(program, plan) }
}

pub fn total_bytes(program: Program, record: Record) -> i128 {
  i128(bytes_each(record)) * record.maker.calls
}

pub fn bytes_each(record: Record) -> Int {
  match (record.region, record.kind) {
    (:heap, _) => heap_header_size + record.layout.size
    (:stack, :environment) => record.layout.size
    (:stack, :cell) => 0  // Its variables would have been in the frame anyway.
  }
}

// Each call loads the pointer to each cell that it reads or assigns through, once.
fn count_loads(program: Program, plan: Plan) -> i128 {
  var loaded = Set<(FunctionId, u32)>(), loads = i128(0)
  for id: VariableId, variable in program.variables {
    for user in variable.users {
      if user == variable.owner { continue }
      accesses = plan.closures[user].accesses
      access = accesses[accesses.partition_point(each => each.variable < id)]
      if access.via is some(pointer) and loaded.add((user, pointer)) { loads += user.calls }
    }
  }

  loads
}
