// Finds the variables that each function needs: those that it captures, and all that its outside
// callees need.
import ./program {
  FunctionId, Program, VariableId, calls_directly, is_captured, is_inside, is_needed, is_between,
  outside_callee_passes_it, parent_of,
}

// Each function's variables, in the order of their declarations.
pub type Needs = SideTable<FunctionId, List<VariableId>>

pub spec fn are_all_needed(program: Program, needs: Needs) -> Bool {
  every function: FunctionId {
    if needs.get(function) is some(needed) {
      every id in needed { is_needed(program, function, id) }
    }
  }
}

pub fn find_needs(program: Program) -> Needs {
  claim are_all_needed(program, result)

  callers = find_callers(program)
  var needs = Needs.filled(program.functions, [])
  for id: VariableId, _ in program.variables { add_variable(program, callers, id, edit needs) }

  needs
}

type Callers = SideTable<FunctionId, List<FunctionId>>

fn find_callers(program: Program) -> Callers {
  claim are_all_callers(program, result)

  var callers = Callers.filled(program.functions, [])
  for id: FunctionId, function in program.functions {
    for callee in function.callees { callers[callee].push(id) }
  }

  callers
}

// A variable is followed back from its users, so it passes along each call at most once, whatever
// the order of the functions.
fn add_variable(program: Program, callers: Callers, id: VariableId, edit needs: Needs) {
  proved require are_all_callers(program, callers), are_all_needed(program, needs)
  claim are_all_needed(program, needs)

  variable = program.variables[id]
  var pending = List<FunctionId>()
  for user in variable.users {
    proof users_pass_it_outward(program, id, user, variable.owner)
    add_outward(program, id, user, variable.owner, edit needs, edit pending)
  }

  while pending.pop() is some(callee) {
    invariant are_all_needed(program, needs) and all_need(program, pending, id)

    parent = callee.parent else panic("a function at the top needs nothing")
    for caller in callers[callee] {
      proof callers_pass_it_outward(program, id, caller, callee, parent)
      add_outward(program, id, caller, parent, edit needs, edit pending)
    }
  }
}

// Adds a variable to the needs of each function from `inner` out to just inside `outer`, and adds
// those functions to `pending`. It stops at one that has it, since those further out do too.
fn add_outward(
  program: Program,
  id: VariableId,
  inner: FunctionId,
  outer: FunctionId,
  edit needs: Needs,
  edit pending: List<FunctionId>,
) {
  proved require is_needed_outward(program, id, inner, outer)
  proved require are_all_needed(program, needs), all_need(program, pending, id)
  claim are_all_needed(program, needs), all_need(program, pending, id)

  var at = inner
  while at > outer and needs[at].last() != id {
    needs[at].push(id)
    pending.push(at)
    at = at.parent else panic("a name is only used inside the function that declares it")
  }
}

spec fn are_all_callers(program: Program, callers: Callers) -> Bool {
  every callee: FunctionId {
    if callers.get(callee) is some(found) {
      every caller in found { calls_directly(program, caller, callee) }
    }
  }
}

spec fn all_need(program: Program, functions: [FunctionId], id: VariableId) -> Bool {
  every function in functions { is_needed(program, function, id) }
}

spec fn is_needed_outward(
  program: Program,
  id: VariableId,
  inner: FunctionId,
  outer: FunctionId,
) -> Bool {
  every function: FunctionId {
    if function > outer and (function == inner or is_inside(program, inner, function)) {
      is_needed(program, function, id)
    }
  }
}

proof fn users_pass_it_outward(
  program: Program,
  id: VariableId,
  user: FunctionId,
  owner: FunctionId,
) {
  require program.variables.get(Int(id)) is some(variable)
    and variable.users.has(user)
    and variable.owner == owner
  claim is_needed_outward(program, id, user, owner)

  prove every function: FunctionId {
    if function > owner and (function == user or is_inside(program, user, function)) {
      is_needed(program, function, id)
    }
  } by {
    inside_is_between(program, user, function, owner)
  }
}

proof fn callers_pass_it_outward(
  program: Program,
  id: VariableId,
  caller: FunctionId,
  callee: FunctionId,
  parent: FunctionId,
) {
  require calls_directly(program, caller, callee), parent_of(program, callee) == parent
  require is_needed(program, callee, id)
  claim is_needed_outward(program, id, caller, parent)

  prove every function: FunctionId {
    if function > parent and (function == caller or is_inside(program, caller, function)) {
      is_needed(program, function, id)
    }
  } by {
    if function != callee { outside_callee_passes_it(program, id, function, callee) }
  }
}

pub proof fn captures_are_needed(program: Program) {
  claim every function: FunctionId {
    every id: VariableId {
      if is_captured(program, function, id) { is_needed(program, function, id) }
    }
  }
}

proof fn inside_is_between(
  program: Program,
  inner: FunctionId,
  function: FunctionId,
  outer: FunctionId,
) {
  decreases Int(inner)
  claim if function > outer and (function == inner or is_inside(program, inner, function)) {
    is_between(program, inner, function, outer)
  }

  if parent_of(program, inner) is some(parent) {
    inside_is_between(program, parent, function, outer)
  }
}
