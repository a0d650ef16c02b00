// Finds the variables that each function needs: those that it captures, and all that its outside
// callees need.
import ./program { FunctionId, Program, VariableId, is_needed }

// Each function's variables, in the order of their declarations.
pub type Needs = SideTable<FunctionId, List<VariableId>>

pub spec fn are_all_needed(program: Program, needs: Needs) -> Bool {
  every function: FunctionId {
    if needs.get(function) is some(needed) {
      every id in needed { is_needed(program, function, id) }
    }
  }
}

// Each variable is followed back from its users, so it passes along a call at most once, whatever
// the order of the functions.
pub fn find_needs(program: Program) -> Needs {
  claim are_all_needed(program, result)

  callers = find_callers(program)
  var needs = Needs.filled(program.functions, []), pending = List<FunctionId>()
  for id: VariableId, variable in program.variables {
    for user in variable.users {
      add_need(program, id, user, variable.owner, edit needs, edit pending)
    }

    while pending.pop() is some(callee) {
      parent = callee.parent else panic("a function at the top needs nothing")
      for caller in callers[callee] {
        add_need(program, id, caller, parent, edit needs, edit pending)
      }
    }
  }

  needs
}

// Adds a variable to the needs of each function from `inner` out to just inside `outer`, and adds
// those functions to `pending`. It stops at one that has it, since those further out do too.
fn add_need(
  program: Program,
  id: VariableId,
  inner: FunctionId,
  outer: FunctionId,
  edit needs: Needs,
  edit pending: List<FunctionId>,
) {
  var at = inner
  while at != outer and needs[at].last() != id {
    needs[at].push(id)
    pending.push(at)
    at = at.parent else panic("a name is only used inside the function that declares it")
  }
}

fn find_callers(program: Program) -> SideTable<FunctionId, List<FunctionId>> {
  var callers = SideTable<FunctionId, List<FunctionId>>.filled(program.functions, [])
  for id: FunctionId, function in program.functions {
    for callee in function.callees { callers[callee].push(id) }
  }

  callers
}
