// The part of a plan's check which shows that no function reaches a finished stack frame.
import ./guarantees {
  avoids_finished_frames, can_all_be_created, ends_within, environment_of, has_at_hand, is_handed,
  outlasts, points_to, reaches, records_are_safe,
}
import ./plan { Plan, RecordId }
import ./program { FunctionId, Program, parent_of }

// A function only gets records that its parent makes or can reach. So one on the stack is safe if
// no function that escapes is handed a record that leads to it.
pub fn check_frames(program: Program, plan: Plan) -> Bool {
  proved require records_are_safe(program, plan), can_all_be_created(program, plan)
  claim if result {
    every function: FunctionId {
      if Int(function) < program.functions.size { avoids_finished_frames(program, plan, function) }
    }
  }

  leads_to_stack = flag_stack_records(plan)
  if not check_regions(program, plan, leads_to_stack) { return false }

  prove every function: FunctionId {
    if Int(function) < program.functions.size { avoids_finished_frames(program, plan, function) }
  } by {
    prove every record: RecordId {
      every hops: u32 {
        if reaches(plan, function, record, hops) { outlasts(program, plan, record, function) }
      }
    } by {
      reached_outlasts(program, plan, leads_to_stack, function, record, hops)
    }
  }

  true
}

// Returns a flag for each record, which says if it's on the stack or leads to one that is.
fn flag_stack_records(plan: Plan) -> List<Bool> {
  claim result.size == plan.records.size and flags_all_frames(plan, result)

  var flags = List<Bool>()
  for record in plan.records {
    flags.push(
      record.region is :stack or record.layout.slots.any(slot => {
        slot.content is :pointer(target) and flags[Int(target)]
      })
    )
  }

  flags
}

fn check_regions(program: Program, plan: Plan, leads_to_stack: [Bool]) -> Bool {
  claim if result { no_frame_escapes(program, plan, leads_to_stack) }

  for id: FunctionId, function in program.functions {
    environment = plan.closures[id].environment else continue
    if function.escapes and leads_to_stack[Int(environment)] { return false }
  }

  for at, record in plan.records {
    if record.region is :heap and leads_to_stack[at] { return false }
  }

  true
}

spec fn is_flagged(flags: [Bool], record: RecordId) -> Bool { flags.get(Int(record)) == true }

// A record is flagged if it's on the stack, or points to one that's flagged.
spec fn flags_all_frames(plan: Plan, flags: [Bool]) -> Bool {
  flags.size <= plan.records.size and every at, flag in flags {
    (flag or plan.records[at].region is not :stack)
      and every slot in plan.records[at].layout.slots {
        if slot.content is :pointer(target) {
          flag or (Int(target) < at and not is_flagged(flags, target))
        }
      }
  }
}

spec fn no_frame_escapes(program: Program, plan: Plan, leads_to_stack: [Bool]) -> Bool {
  every function: FunctionId {
    if program.functions.get(Int(function))?.escapes == true
        and environment_of(plan, function) is some(record) {
      not is_flagged(leads_to_stack, record)
    }
  }
}

// The record exists, and if it's flagged, the function never outlives the call that made it.
spec fn outlasts_if_flagged(
  program: Program,
  plan: Plan,
  leads_to_stack: [Bool],
  id: RecordId,
  function: FunctionId,
) -> Bool {
  record = plan.records.get(Int(id)) else return false
  not is_flagged(leads_to_stack, id) or ends_within(program, function, record.maker)
}

proof fn reached_outlasts(
  program: Program,
  plan: Plan,
  leads_to_stack: [Bool],
  function: FunctionId,
  record: RecordId,
  hops: u32,
) {
  require records_are_safe(program, plan), can_all_be_created(program, plan)
  require leads_to_stack.size == plan.records.size, flags_all_frames(plan, leads_to_stack)
  require no_frame_escapes(program, plan, leads_to_stack), reaches(plan, function, record, hops)
  decreases (Int(function), Int(hops))
  claim outlasts_if_flagged(program, plan, leads_to_stack, record, function)

  // The record is at hand for the function's parent, or for the maker of one that points to it.
  prove every holder: FunctionId {
    if ends_within(program, function, holder) and has_at_hand(plan, holder, record) {
      outlasts_if_flagged(program, plan, leads_to_stack, record, function)
    }
  } by {
    if is_handed(plan, holder, record) {
      ending_is_transitive(program, function, holder)
      reached_outlasts(
        program,
        plan,
        leads_to_stack,
        holder,
        record,
        if reaches(plan, holder, record, 0) { 0 } else { 1 },
      )
    }
  }

  if hops == 0 { return }

  prove every before: RecordId {
    if reaches(plan, function, before, hops - 1) and points_to(plan, before, record) {
      outlasts_if_flagged(program, plan, leads_to_stack, record, function)
    }
  } by {
    reached_outlasts(program, plan, leads_to_stack, function, before, hops - 1)
  }
}

proof fn ending_is_transitive(program: Program, inner: FunctionId, middle: FunctionId) {
  decreases Int(inner)
  claim every outer: FunctionId {
    if ends_within(program, inner, middle) and ends_within(program, middle, outer) {
      ends_within(program, inner, outer)
    }
  }

  if parent_of(program, inner) is some(parent) { ending_is_transitive(program, parent, middle) }
}
