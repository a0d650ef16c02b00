// The harms that a plan mustn't do, in a user's terms. Each is proved from `is_safe` alone, so a
// hole in those definitions would show here.
import ./guarantees {
  accesses_of, bytes_of, destination, ends_within, environment_of, hands_over_its_record, outlasts,
  has_at_hand, is_handed, is_safe, points_to, reaches,
}
import ./plan { Plan, RecordId }
import ./program {
  FunctionId, Program, VariableId, calls_directly, inside_is_transitive, is_captured, is_inside,
  parent_of,
}

// Writing all the bytes of one variable or pointer never touches another, or leaves the record.
pub proof fn contents_never_overlap(program: Program, plan: Plan, id: RecordId) {
  require is_safe(program, plan)
  claim if plan.records.get(Int(id))?.layout is some(layout) {
    every at, slot in layout.slots {
      bytes_of(program, slot.content) is some(size)
        and 0 <= slot.offset
        and slot.offset + size <= layout.size
        and every later in at + 1..layout.slots.size {
          slot.offset + size <= layout.slots[later].offset
        }
    }
  }
}

// No function misses another's assignment: it has a path, and the path ends where the owner's does,
// in a record that's never copied.
pub proof fn assignments_are_seen(
  program: Program,
  plan: Plan,
  function: FunctionId,
  id: VariableId,
) {
  require is_safe(program, plan), Int(function) < program.functions.size
  require is_captured(program, function, id), program.variables.get(Int(id))?.changes == true
  claim plan.homes.get(id) is some(some(home)) and any access in accesses_of(plan, function) {
    access.variable == id
      and destination(plan, function, access) == home.record
      and access.slot == home.slot
      and plan.records.get(Int(home.record))?.region is some(:stack | :heap)
  }
}

// No function reaches a record that comes from nowhere: one of the functions around it makes it.
pub proof fn makers_are_around_users(
  program: Program,
  plan: Plan,
  function: FunctionId,
  record: RecordId,
  hops: u32,
) {
  require is_safe(program, plan), Int(function) < program.functions.size
  require reaches(plan, function, record, hops)
  decreases (Int(function), Int(hops))
  claim is_made_around(program, plan, record, function)

  // The record is at hand for the function's parent, or for the maker of one that points to it.
  prove every holder: FunctionId {
    if is_inside(program, function, holder) and has_at_hand(plan, holder, record) {
      is_made_around(program, plan, record, function)
    }
  } by {
    if is_handed(plan, holder, record) {
      makers_are_around_users(
        program,
        plan,
        holder,
        record,
        if reaches(plan, holder, record, 0) { 0 } else { 1 },
      )
      inside_is_transitive(program, function, holder)
    }
  }

  if hops == 0 { return }

  prove every before: RecordId {
    if reaches(plan, function, before, hops - 1) and points_to(plan, before, record) {
      is_made_around(program, plan, record, function)
    }
  } by {
    makers_are_around_users(program, plan, function, before, hops - 1)
  }
}

// Neither an escaping function nor one inside it can reach the frame of a function around that one.
pub proof fn frames_stay_behind(
  program: Program,
  plan: Plan,
  escaping: FunctionId,
  function: FunctionId,
  id: RecordId,
  hops: u32,
) {
  require is_safe(program, plan), Int(function) < program.functions.size
  require program.functions.get(Int(escaping))?.escapes == true
  require function == escaping or is_inside(program, function, escaping)
  require reaches(plan, function, id, hops)
  claim plan.records.get(Int(id)) is some(record)
    and (record.region is not :stack or not is_inside(program, escaping, record.maker))

  if plan.records.get(Int(id)) is some(record) {
    nothing_escapes_within(program, function, escaping, record.maker)
  }
}

// No callee is left without its record. And all that it reaches from there is by value, on the
// heap, in its caller's frame, or in a frame that its caller never outlives.
pub proof fn callees_get_live_records(
  program: Program,
  plan: Plan,
  caller: FunctionId,
  callee: FunctionId,
  record: RecordId,
  hops: u32,
) {
  require is_safe(program, plan), calls_directly(program, caller, callee)
  claim plan.closures.get(caller) is some(closure) and any call in closure.calls {
    call.callee == callee and hands_over_its_record(plan, caller, call)
  }

  claim if reaches(plan, callee, record, hops) {
    plan.records.get(Int(record))?.maker == caller or outlasts(program, plan, record, caller)
  }

  if reaches(plan, callee, record, hops) {
    holder_reaches_it_too(program, plan, caller, callee, record, hops)
  }
}

// The limit on `hops` leaves room for one more, since a pointer leads to an earlier record.
spec fn makes_or_reaches(plan: Plan, function: FunctionId, record: RecordId) -> Bool {
  plan.records.get(Int(record))?.maker == function or any hops: u32 {
    reaches(plan, function, record, hops) and hops + Int(record) <= u32.max_value()
  }
}

proof fn holder_reaches_it_too(
  program: Program,
  plan: Plan,
  holder: FunctionId,
  function: FunctionId,
  record: RecordId,
  hops: u32,
) {
  require is_safe(program, plan), reaches(plan, function, record, hops)
  require environment_of(plan, function) is some(start) and has_at_hand(plan, holder, start)
  decreases Int(hops)
  claim makes_or_reaches(plan, holder, record)

  if is_handed(plan, holder, record) {
    chain_shows_reach(plan, holder, record, if reaches(plan, holder, record, 0) { 0 } else { 1 })
  }

  if hops == 0 { return }

  prove every before: RecordId {
    if reaches(plan, function, before, hops - 1) and points_to(plan, before, record) {
      makes_or_reaches(plan, holder, record)
    }
  } by {
    holder_reaches_it_too(program, plan, holder, function, before, hops - 1)
    prove every earlier: u32 {
      if reaches(plan, holder, before, earlier) and earlier + Int(before) <= u32.max_value() {
        makes_or_reaches(plan, holder, record)
      }
    } by {
      chain_shows_reach(plan, holder, record, earlier + 1)
    }
  }
}

proof fn chain_shows_reach(plan: Plan, function: FunctionId, record: RecordId, hops: u32) {
  require reaches(plan, function, record, hops), hops + Int(record) <= u32.max_value()
  claim makes_or_reaches(plan, function, record)
}

spec fn is_made_around(
  program: Program,
  plan: Plan,
  record: RecordId,
  function: FunctionId,
) -> Bool {
  plan.records.get(Int(record))?.maker is some(maker) and is_inside(program, function, maker)
}

proof fn nothing_escapes_within(
  program: Program,
  inner: FunctionId,
  middle: FunctionId,
  outer: FunctionId,
) {
  decreases Int(inner)
  claim if ends_within(program, inner, outer)
      and (inner == middle or is_inside(program, inner, middle))
      and is_inside(program, middle, outer) {
    program.functions.get(Int(middle))?.escapes == false
  }

  if parent_of(program, inner) is some(parent) {
    nothing_escapes_within(program, parent, middle, outer)
  }
}
