// Adds up what a plan costs over a whole run.
import ./costs {
  allocations_of, cost_each, heap_bytes_of, goes_through, hands_over, is_loaded, is_used, loads_by,
  loads_of, slot_count, stack_bytes_of, times_built,
}
import ./guarantees { has_one_path_each, is_safe }
import ./layout { heap_header_size }
import ./plan { Plan, Record }
import ./program { FunctionId, Program, VariableId }

pub data Estimate { heap_bytes: i128, heap_allocations: i128, stack_bytes: i128, extra_loads: i128 }

pub fn estimate(program: Program, plan: Plan) -> Estimate {
  proved require is_safe(program, plan)
  claim result.heap_bytes == heap_bytes_of(program, plan.records)
  claim result.heap_allocations == allocations_of(program, plan.records)
  claim result.stack_bytes == stack_bytes_of(program, plan.records)
  claim result.extra_loads == loads_of(program, plan)

  var heap_bytes = i128(0), heap_allocations = i128(0), stack_bytes = i128(0)
  for at, record in plan.records {
    // Each total is right for the records so far.
    invariant heap_bytes == heap_bytes_of(program, plan.records[..at])

    // A record that's by value counts as no allocation,
    invariant heap_allocations == allocations_of(program, plan.records[..at])

    // and as no bytes of the stack.
    invariant stack_bytes == stack_bytes_of(program, plan.records[..at])

    match record.region {
      :heap => {
        heap_bytes += total_bytes(program, record)
        heap_allocations += record.maker.calls
      }
      :stack => stack_bytes += total_bytes(program, record)
      :by_value => {}
    }
  }

  Estimate { heap_bytes, heap_allocations, stack_bytes, extra_loads: count_loads(program, plan) }
}

pub fn total_bytes(program: Program, record: Record) -> i128 {
  claim result == cost_each(record) * times_built(program, record)

  i128(bytes_each(record)) * record.maker.calls
}

pub fn bytes_each(record: Record) -> Int {
  claim result == cost_each(record)

  match (record.region, record.kind) {
    (:heap, _) => heap_header_size + record.layout.size
    (:stack, :environment) => record.layout.size
    (:stack, :cell) => 0  // Its variables would have been in the frame anyway.
    (:by_value, _) => 0   // It takes the place of a pointer.
  }
}

// Each call loads each pointer that it reads or assigns through, or hands over, once.
fn count_loads(program: Program, plan: Plan) -> i128 {
  proved require is_safe(program, plan)
  claim result == loads_of(program, plan)

  loaded = find_loaded(program, plan)
  var loads = i128(0)
  for at, function in program.functions {
    invariant loads == range_list(0, at).sum(each => loads_by(program, plan, each))

    count = loaded[at].count(is_set => is_set)
    prove count
      == range_list(0, slot_count(plan, at)).count(slot => is_loaded(program, plan, at, slot))
    loads += i128(count) * function.calls
  }

  loads
}

// Returns a flag for each slot of each function's environment, which says if the function loads it.
fn find_loaded(program: Program, plan: Plan) -> List<List<Bool>> {
  proved require is_safe(program, plan)
  claim result.size == plan.closures.items.size
  claim every function, flags in result {
    flags.size == slot_count(plan, function)
      and every slot, flag in flags { flag == is_loaded(program, plan, function, slot) }
  }

  var loaded = List.filled_by(plan.closures.items.size, function => find_handed(plan, function))
  for done in 0..program.variables.size {
    invariant every function, flags in loaded {
      flags.size == slot_count(plan, function) and every slot, flag in flags {
        flag
          == (hands_over(plan, function, slot)
            or any access in plan.closures.items[function].accesses {
              Int(access.variable) < done
                and goes_through(access, slot)
                and is_used(program, function, access)
            })
      }
    }

    mark_loads(program, plan, VariableId(done), edit loaded)
  }

  loaded
}

// Returns a flag for each slot of a function's environment, which says if a callee is handed it.
fn find_handed(plan: Plan, function: Int) -> List<Bool> {
  claim result.size == slot_count(plan, function)
  claim every slot, flag in result { flag == hands_over(plan, function, slot) }

  closure = plan.closures.items[function]
  environment = closure.environment else return []
  var flags = List.filled(environment.layout.slots.size, false)
  for call in closure.calls {
    if call.handover is :loaded(pointer) { flags[pointer] = true }
  }

  flags
}

// Sets the flag of each pointer through which a function reads or assigns this variable.
fn mark_loads(program: Program, plan: Plan, id: VariableId, edit loaded: [List<Bool>]) {
  require loaded.size == plan.closures.items.size
  proved require every function: FunctionId {
    if Int(function) < loaded.size { has_one_path_each(plan, function) }
  }

  claim every function, flags in loaded {
    flags.size == (old loaded)[function].size and every slot, flag in flags {
      flag
        == ((old loaded)[function][slot] or any access in plan.closures.items[function].accesses {
          access.variable == id
            and goes_through(access, slot)
            and is_used(program, function, access)
        })
    }
  }

  variable = program.variables[id]
  for at, user in variable.users {
    invariant every function, flags in loaded {
      flags.size == (old loaded)[function].size and every slot, flag in flags {
        flag
          == ((old loaded)[function][slot]
            or (Int(variable.owner) != function
              and variable.users[..at].any(each => Int(each) == function)
              and any access in plan.closures.items[function].accesses {
                access.variable == id and goes_through(access, slot)
              }))
      }
    }

    if user == variable.owner { continue }
    access = plan.closures[user].access_to(id) else panic("a function has a path to what it uses")
    if access.via is some(pointer) { loaded[Int(user)][pointer] = true }
  }
}
