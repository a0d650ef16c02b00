// What every plan has to guarantee. These are only definitions, for claims to use. They say nothing
// of how a plan is made or checked, and call none of the code that does.
import ./plan { Access, Content, Plan, RecordId }
import ./program { FunctionId, Program, VariableId, needs }

pub spec fn is_safe(program: Program, plan: Plan) -> Bool {
  every function: FunctionId {
    if Int(function) < program.functions.size { is_safe_for(program, plan, function) }
  }
}

pub spec fn is_safe_for(program: Program, plan: Plan, function: FunctionId) -> Bool {
  has_every_path(program, plan, function) and every access in accesses_of(plan, function) {
    leads_to_its_variable(plan, function, access)
      and shares_changing_storage(program, plan, function, access)
  }
}

spec fn has_every_path(program: Program, plan: Plan, function: FunctionId) -> Bool {
  every variable: VariableId {
    if needs(program, function, variable) {
      any access in accesses_of(plan, function) { access.variable == variable }
    }
  }
}

pub spec fn leads_to_its_variable(plan: Plan, function: FunctionId, access: Access) -> Bool {
  record = destination(plan, function, access) else return false
  holds(plan, record, access.slot, access.variable)
}

// A path to a changing variable ends at its one home, which each call of its owner makes anew.
pub spec fn shares_changing_storage(
  program: Program,
  plan: Plan,
  function: FunctionId,
  access: Access,
) -> Bool {
  variable = program.variables.get(Int(access.variable)) else return false
  if not variable.changes { return true }
  some(some(home)) = plan.homes.get(access.variable) else return false
  destination(plan, function, access) == home.record
    and access.slot == home.slot
    and plan.records.get(Int(home.record))?.maker == variable.owner
}

// The record in which an access ends.
spec fn destination(plan: Plan, function: FunctionId, access: Access) -> RecordId? {
  environment = try environment_of(plan, function)
  via = access.via else return environment
  if content_at(plan, environment, via) is some(:pointer(target)) { target } else { none }
}

spec fn holds(plan: Plan, record: RecordId, slot: Int, variable: VariableId) -> Bool {
  content = content_at(plan, record, slot) else return false
  content == :storage(variable) or content == :copy_of(variable)
}

spec fn content_at(plan: Plan, record: RecordId, slot: Int) -> Content? {
  (try plan.records.get(Int(record))).layout.slots.get(slot)?.content
}

spec fn environment_of(plan: Plan, function: FunctionId) -> RecordId? {
  (try plan.closures.get(function)).environment
}

spec fn accesses_of(plan: Plan, function: FunctionId) -> [Access] {
  closure = plan.closures.get(function) else return []
  closure.accesses
}
