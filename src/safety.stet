// Checks a finished plan. The check is proved to pass only safe plans, so the planner's choices can
// change without any new proof.
import ./captures { Captures, find_captures }
import ./guarantees { is_safe, is_safe_for, leads_to_its_variable, shares_changing_storage }
import ./plan { Access, Location, Plan }
import ./program { FunctionId, Program, VariableId }

pub fn passes_check(program: Program, plan: Plan) -> Bool {
  claim if result { is_safe(program, plan) }

  captures = find_captures(program)
  if plan.closures.items.size != program.functions.size { return false }
  for at, closure in plan.closures.items {
    invariant every function: FunctionId {
      if Int(function) < at { is_safe_for(program, plan, function) }
    }

    function = FunctionId(at)
    if closure.accesses.map(access => access.variable) != captures[function] { return false }
    if not closure.accesses.all(access => check_access(program, plan, function, access)) {
      return false
    }
  }

  true
}

fn check_access(program: Program, plan: Plan, function: FunctionId, access: Access) -> Bool {
  claim if result { leads_to_its_variable(plan, function, access) }
  claim if result { shares_changing_storage(program, plan, function, access) }

  var record = plan.closures[function].environment else return false
  if access.via is some(via) {
    :pointer(target) = record.layout.slots[via].content else return false
    record = target
  }

  id = access.variable
  match record.layout.slots[access.slot].content {
    :storage(stored) => {
      stored == id
        and record.maker == id.owner
        and plan.homes[id] == Location { record, slot: access.slot }
    }
    :copy_of(copied) => copied == id and not id.changes
    :pointer(_) => false
  }
}
