// What every plan has to guarantee. These are only definitions, for claims to use. They say nothing
// of how a plan is made or checked, and call none of the code that does.
import ./plan { Access, Call, Content, Plan, Record, RecordId }
import ./program { FunctionId, Program, VariableId, is_captured, is_needed, parent_of }

pub spec fn is_safe(program: Program, plan: Plan) -> Bool {
  plan.closures.items.size == program.functions.size
    and functions_are_safe(program, plan)
    and variables_are_safe(program, plan)
    and records_are_safe(program, plan)
}

pub spec fn functions_are_safe(program: Program, plan: Plan) -> Bool {
  every function: FunctionId {
    if Int(function) < program.functions.size {
      has_right_paths(program, plan, function)
        and has_right_calls(program, plan, function)
        and avoids_finished_frames(program, plan, function)
        and keeps_only_what_it_needs(program, plan, function)
        and can_be_created(program, plan, function)
    }
  }
}

pub spec fn variables_are_safe(program: Program, plan: Plan) -> Bool {
  every variable: VariableId {
    if Int(variable) < program.variables.size { has_right_home(program, plan, variable) }
  }
}

pub spec fn records_are_safe(program: Program, plan: Plan) -> Bool {
  every id: RecordId {
    if plan.records.get(Int(id)) is some(record) {
      has_right_sizes(program, record)
        and stores_only_at_homes(plan, id)
        and can_be_built(program, plan, id)
        and if record.region is :by_value { can_be_by_value(record) }
    }
  }
}

pub spec fn has_right_paths(program: Program, plan: Plan, function: FunctionId) -> Bool {
  has_every_path(program, plan, function)
    and has_one_path_each(plan, function)
    and every access in accesses_of(plan, function) {
      leads_to_its_variable(plan, function, access)
        and shares_changing_storage(program, plan, function, access)
    }
}

spec fn has_every_path(program: Program, plan: Plan, function: FunctionId) -> Bool {
  every variable: VariableId {
    if is_captured(program, function, variable) { has_path(plan, function, variable) }
  }
}

// The paths are in the order of their variables, and no variable has two.
pub spec fn has_one_path_each(plan: Plan, function: FunctionId) -> Bool {
  accesses = accesses_of(plan, function)
  every later in 0..accesses.size {
    every earlier in 0..later { accesses[earlier].variable < accesses[later].variable }
  }
}

pub spec fn has_path(plan: Plan, function: FunctionId, variable: VariableId) -> Bool {
  any access in accesses_of(plan, function) { access.variable == variable }
}

pub spec fn leads_to_its_variable(plan: Plan, function: FunctionId, access: Access) -> Bool {
  record = destination(plan, function, access) else return false
  holds(plan, record, access.slot, access.variable)
}

// A path to a changing variable ends at its one home, which each call of its owner makes anew.
pub spec fn shares_changing_storage(
  program: Program,
  plan: Plan,
  function: FunctionId,
  access: Access,
) -> Bool {
  variable = program.variables.get(Int(access.variable)) else return false
  if not variable.changes { return true }
  some(some(home)) = plan.homes.get(access.variable) else return false
  destination(plan, function, access) == home.record
    and access.slot == home.slot
    and plan.records.get(Int(home.record))?.maker == variable.owner
}

// There's one call for each callee, and no other.
pub spec fn has_right_calls(program: Program, plan: Plan, function: FunctionId) -> Bool {
  closure = plan.closures.get(function) else return false
  described = program.functions.get(Int(function)) else return false
  closure.calls.map(call => call.callee) == described.callees
    and every call in closure.calls { hands_over_its_record(plan, function, call) }
}

// A call hands over the record that its callee uses, or nothing if that has none.
pub spec fn hands_over_its_record(plan: Plan, caller: FunctionId, call: Call) -> Bool {
  record = environment_of(plan, call.callee) else return call.handover is :nothing
  match call.handover {
    :nothing => false
    :own => environment_of(plan, caller) == record
    :made(made) => made == record and plan.records.get(Int(record))?.maker == caller
    :loaded(slot) => {
      environment_of(plan, caller) is some(own)
        and content_at(plan, own, slot) == Content.pointer(record)
    }
  }
}

// A function can only reach a record on the stack if it never outlives the call that made that.
pub spec fn avoids_finished_frames(program: Program, plan: Plan, function: FunctionId) -> Bool {
  every record: RecordId {
    every hops: u32 {
      if reaches(plan, function, record, hops) { outlasts(program, plan, record, function) }
    }
  }
}

pub spec fn keeps_only_what_it_needs(program: Program, plan: Plan, function: FunctionId) -> Bool {
  every record: RecordId {
    every hops: u32 {
      if reaches(plan, function, record, hops) { needs_all_of(program, plan, function, record) }
    }
  }
}

// Whether following this many pointers from a function's environment can lead to the record. The
// value of an environment counts as a pointer to it.
pub spec fn reaches(plan: Plan, function: FunctionId, record: RecordId, hops: Int) -> Bool {
  decreases hops
  claim if result { environment_of(plan, function) is not none }

  if hops <= 0 { return environment_of(plan, function) == record }
  any before: RecordId {
    reaches(plan, function, before, hops - 1) and points_to(plan, before, record)
  }
}

pub spec fn points_to(plan: Plan, source: RecordId, target: RecordId) -> Bool {
  record = plan.records.get(Int(source)) else return false
  any slot in record.layout.slots { slot.content == :pointer(target) }
}

pub spec fn outlasts(program: Program, plan: Plan, id: RecordId, function: FunctionId) -> Bool {
  record = plan.records.get(Int(id)) else return false
  record.region is not :stack or ends_within(program, function, record.maker)
}

// Whether a function is inside `outer`, and neither it nor any function between them escapes.
pub spec fn ends_within(program: Program, function: FunctionId, outer: FunctionId) -> Bool {
  decreases Int(function)
  claim if result { outer < function }

  parent = parent_of(program, function) else return false
  program.functions.get(Int(function))?.escapes == false
    and (parent == outer or ends_within(program, parent, outer))
}

pub spec fn needs_all_of(program: Program, plan: Plan, function: FunctionId, id: RecordId) -> Bool {
  record = plan.records.get(Int(id)) else return false
  every slot in record.layout.slots {
    match slot.content {
      :storage(variable) | :copy_of(variable) => is_needed(program, function, variable)
      :pointer(_) => true
    }
  }
}

// The owner's own path. A variable is a plain local, unless another function uses it. Then it may
// be in a slot of a record that its owner makes, and that slot holds the variable and not a copy.
pub spec fn has_right_home(program: Program, plan: Plan, id: VariableId) -> Bool {
  variable = program.variables.get(Int(id)) else return false
  place = plan.homes.get(id) else return false
  home = place else return true
  content_at(plan, home.record, home.slot) == Content.storage(id)
    and plan.records.get(Int(home.record))?.maker == variable.owner
    and any user in variable.users { user != variable.owner }
}

// A variable is only stored where its owner finds it, so never twice, and never if it's a local.
pub spec fn stores_only_at_homes(plan: Plan, id: RecordId) -> Bool {
  record = plan.records.get(Int(id)) else return false
  every at, slot in record.layout.slots {
    if slot.content is :storage(variable) {
      plan.homes.get(variable) is some(some(home)) and home.record == id and home.slot == at
    }
  }
}

// Each holder of a record that's by value has its own copy, in one word. So no variable can live
// there.
pub spec fn can_be_by_value(record: Record) -> Bool {
  record.kind is :environment
    and record.layout.size <= 8
    and every slot in record.layout.slots { slot.content is not :storage(_) }
}

pub spec fn can_all_be_created(program: Program, plan: Plan) -> Bool {
  every function: FunctionId { can_be_created(program, plan, function) }
}

// The function that creates a closure has the environment to give it.
pub spec fn can_be_created(program: Program, plan: Plan, function: FunctionId) -> Bool {
  environment = environment_of(plan, function) else return true
  parent = parent_of(program, function) else return false
  has_at_hand(plan, parent, environment)
}

// When a record's turn comes, its maker has everything that goes in it.
pub spec fn can_be_built(program: Program, plan: Plan, id: RecordId) -> Bool {
  record = plan.records.get(Int(id)) else return false
  Int(record.maker) < program.functions.size
    and every slot in record.layout.slots { can_be_filled(program, plan, id, slot.content) }
}

// A cell holds only variables, which is why one on the stack counts as free.
pub spec fn can_be_filled(program: Program, plan: Plan, id: RecordId, content: Content) -> Bool {
  record = plan.records.get(Int(id)) else return false
  match content {
    :storage(variable) => program.variables.get(Int(variable))?.owner == record.maker
    :copy_of(variable) => record.kind is :environment and can_copy(program, plan, id, variable)
    :pointer(target) => {
      record.kind is :environment and target < id and has_at_hand(plan, record.maker, target)
    }
  }
}

// Only a constant is copied. The maker has a path to it, or owns it and has already stored it.
spec fn can_copy(program: Program, plan: Plan, into: RecordId, id: VariableId) -> Bool {
  variable = program.variables.get(Int(id)) else return false
  maker = plan.records.get(Int(into))?.maker else return false
  if variable.changes { return false }
  if variable.owner != maker { return has_path(plan, maker, id) }
  if plan.homes.get(id) is some(some(home)) { home.record < into } else { true }
}

// A call has the records that it makes, and those that it's handed.
pub spec fn has_at_hand(plan: Plan, function: FunctionId, record: RecordId) -> Bool {
  plan.records.get(Int(record))?.maker == function or is_handed(plan, function, record)
}

// A call is handed its environment, and the records that this points to.
pub spec fn is_handed(plan: Plan, function: FunctionId, record: RecordId) -> Bool {
  environment = environment_of(plan, function) else return false
  record == environment or points_to(plan, environment, record)
}

// A layout only keeps its slots apart, so each has to be as large as what goes in it.
pub spec fn has_right_sizes(program: Program, record: Record) -> Bool {
  every slot in record.layout.slots { bytes_of(program, slot.content) == slot.size }
}

pub spec fn bytes_of(program: Program, content: Content) -> u32? {
  match content {
    :storage(variable) | :copy_of(variable) => program.variables.get(Int(variable))?.size
    :pointer(_) => 8
  }
}

// The record in which an access ends. It can't go through a value, which isn't an address.
pub spec fn destination(plan: Plan, function: FunctionId, access: Access) -> RecordId? {
  environment = try environment_of(plan, function)
  via = access.via else return environment
  some(:pointer(target)) = content_at(plan, environment, via) else return none
  if plan.records.get(Int(target))?.region is some(:by_value) { none } else { target }
}

spec fn holds(plan: Plan, record: RecordId, slot: Int, variable: VariableId) -> Bool {
  content = content_at(plan, record, slot) else return false
  content == :storage(variable) or content == :copy_of(variable)
}

spec fn content_at(plan: Plan, record: RecordId, slot: Int) -> Content? {
  (try plan.records.get(Int(record))).layout.slots.get(slot)?.content
}

pub spec fn environment_of(plan: Plan, function: FunctionId) -> RecordId? {
  (try plan.closures.get(function)).environment
}

pub spec fn accesses_of(plan: Plan, function: FunctionId) -> [Access] {
  closure = plan.closures.get(function) else return []
  closure.accesses
}
