// Adds up what a plan costs over a whole run.
import ./costs {
  allocations_of, cost_each, heap_bytes_of, goes_through, hands_over, is_loaded, is_used, loads_by,
  loads_of, slot_count, stack_bytes_of, times_built,
}
import ./guarantees { has_one_path_each, has_right_calls, has_right_paths, is_safe }
import ./layout { heap_header_size }
import ./plan { Plan, Record }
import ./program { FunctionId, Program, VariableId }

pub data Estimate { heap_bytes: i128, heap_allocations: i128, stack_bytes: i128, extra_loads: i128 }

pub fn estimate(program: Program, plan: Plan) -> Estimate {
  proved require is_safe(program, plan)
  claim result.heap_bytes == heap_bytes_of(program, plan.records)
  claim result.heap_allocations == allocations_of(program, plan.records)
  claim result.stack_bytes == stack_bytes_of(program, plan.records)
  claim result.extra_loads == loads_of(program, plan)

  var heap_bytes = i128(0), heap_allocations = i128(0), stack_bytes = i128(0)
  for at, record in plan.records {
    // Each total is right for the records so far.
    invariant heap_bytes == heap_bytes_of(program, plan.records[..at])
    invariant heap_allocations == allocations_of(program, plan.records[..at])
    invariant stack_bytes == stack_bytes_of(program, plan.records[..at])

    match record.region {
      :heap => {
        heap_bytes += total_bytes(program, record)
        heap_allocations += record.maker.calls
      }
      :stack => stack_bytes += total_bytes(program, record)
      :by_value => {}  // It counts as no allocation, and as no bytes of the stack.
    }
  }

  Estimate { heap_bytes, heap_allocations, stack_bytes, extra_loads: count_loads(program, plan) }
}

pub fn total_bytes(program: Program, record: Record) -> i128 {
  claim result == cost_each(record) * times_built(program, record)

  i128(bytes_each(record)) * record.maker.calls
}

pub fn bytes_each(record: Record) -> Int {
  claim result == cost_each(record)

  match (record.region, record.kind) {
    (:heap, _) => heap_header_size + record.layout.size
    (:stack, :environment) => record.layout.size
    (:stack, :cell) => 0  // Its variables would have been in the frame anyway.
    (:by_value, _) => 0   // It takes the place of a pointer.
  }
}

// Each call loads each pointer that it reads or assigns through, or hands over, once.
fn count_loads(program: Program, plan: Plan) -> i128 {
  proved require is_safe(program, plan)
  claim result == loads_of(program, plan)

  loaded = find_loaded(program, plan)
  var loads = i128(0)
  for at, function in program.functions {
    invariant loads == range_list(0, at).sum(each => loads_by(program, plan, each))

    loads += i128(count_loaded(program, plan, FunctionId(at), loaded[at])) * function.calls
  }

  loads
}

fn count_loaded(program: Program, plan: Plan, function: FunctionId, take slots: List<Int>) -> Size {
  proved require has_right_paths(program, plan, function), has_right_calls(program, plan, function)
  proved require every slot: Int {
    slots.has(slot) == is_loaded(program, plan, Int(function), slot)
  }

  claim result == range_list(0, slot_count(plan, Int(function)))
    .count(slot => is_loaded(program, plan, Int(function), slot))

  slots.sort()
  slots.dedup()
  proof loaded_slots_exist(program, plan, function)
  proof rising_slots_count_once(slots, slot_count(plan, Int(function)))
  slots.size
}

// Lists the slots of its environment that each function loads, perhaps more than once. A flag for
// each slot would take far more, since an environment can have many slots and many users.
fn find_loaded(program: Program, plan: Plan) -> List<List<Int>> {
  proved require is_safe(program, plan)
  claim result.size == plan.closures.items.size
  claim every function, slots in result {
    every slot: Int { slots.has(slot) == is_loaded(program, plan, function, slot) }
  }

  var loaded = List.filled_by(plan.closures.items.size, function => find_handed(plan, function))
  for done in 0..program.variables.size {
    invariant every function, slots in loaded {
      every slot: Int {
        slots.has(slot)
          == (hands_over(plan, function, slot)
            or any access in plan.closures.items[function].accesses {
              Int(access.variable) < done
                and goes_through(access, slot)
                and is_used(program, function, access)
            })
      }
    }

    add_loads(program, plan, VariableId(done), edit loaded)
  }

  loaded
}

// Lists the slots of a function's environment that it hands to its callees.
fn find_handed(plan: Plan, function: Int) -> List<Int> {
  claim every slot: Int { result.has(slot) == hands_over(plan, function, slot) }

  var slots = List<Int>()
  for call in plan.closures.items[function].calls {
    if call.handover is :loaded(pointer) { slots.push(pointer) }
  }

  slots
}

// Adds each pointer through which a function reads or assigns this variable.
fn add_loads(program: Program, plan: Plan, id: VariableId, edit loaded: [List<Int>]) {
  require loaded.size == plan.closures.items.size
  proved require every function: FunctionId {
    if Int(function) < loaded.size { has_one_path_each(plan, function) }
  }

  claim every function, slots in loaded {
    every slot: Int {
      slots.has(slot)
        == ((old loaded)[function].has(slot)
          or any access in plan.closures.items[function].accesses {
            access.variable == id
              and goes_through(access, slot)
              and is_used(program, function, access)
          })
    }
  }

  variable = program.variables[id]
  for at, user in variable.users {
    invariant every function, slots in loaded {
      every slot: Int {
        slots.has(slot)
          == ((old loaded)[function].has(slot)
            or (Int(variable.owner) != function
              and variable.users[..at].any(each => Int(each) == function)
              and any access in plan.closures.items[function].accesses {
                access.variable == id and goes_through(access, slot)
              }))
      }
    }

    if user == variable.owner { continue }
    access = plan.closures[user].access_to(id) else panic("a function has a path to what it uses")
    if access.via is some(pointer) { loaded[Int(user)].push(pointer) }
  }
}

proof fn rising_slots_count_once(slots: [Int], limit: Int) {
  require every later in 0..slots.size {
    every earlier in 0..later { slots[earlier] < slots[later] }
  }

  require every slot in slots { 0 <= slot < limit }
  decreases slots.size
  claim slots.size == range_list(0, limit).count(slot => slots.has(slot))

  last = slots.last() else return
  before = slots[..slots.size - 1]
  rising_slots_count_once(before, limit)
  count_differs_at(range_list(0, limit), last, slot => slots.has(slot), slot => before.has(slot))
}

proof fn loaded_slots_exist(program: Program, plan: Plan, function: FunctionId) {
  require has_right_paths(program, plan, function), has_right_calls(program, plan, function)
  claim every slot: Int {
    if is_loaded(program, plan, Int(function), slot) { 0 <= slot < slot_count(plan, Int(function)) }
  }
}
