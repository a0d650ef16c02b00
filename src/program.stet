// The nested functions that are to be planned, with every name resolved.

pub type FunctionId = index of Program.functions
pub type VariableId = index of Program.variables

pub data Function {
  name: Text,
  parent: FunctionId?,  // The function that creates this one.
  calls: u64,           // How often it's called in a whole run.
  escapes: Bool,        // Whether it may outlive the call that created it.
  // The functions that it calls directly, once each, in the order of their `fn` lines.
  callees: List<FunctionId> = [],
}

pub data Variable {
  name: Text,
  size: u32,
  owner: FunctionId,
  users: List<FunctionId> = [],  // The functions that read or assign it, once for each mention.
  changes: Bool = false,         // Whether anything assigns it after it has its first value.
}

pub data Program { functions: List<Function>, variables: List<Variable> }
  where every at, function in functions {
    if function.parent is some(parent) { Int(parent) < at }
  }

pub fn Program.has_calls(self) -> Bool {
  @functions.any(function => not function.callees.is_empty())
}

// The length of a chain, which unlike an Int has no limit.
pub spec data Steps { count: Int }

// A function needs what it captures, and all that its outside callees need.
pub spec fn is_needed(program: Program, function: FunctionId, id: VariableId) -> Bool {
  any chain: Steps { is_needed_within(program, function, id, chain.count) }
}

// Whether a chain of at most this many outside callees ends at one that captures the variable.
pub spec fn is_needed_within(
  program: Program,
  function: FunctionId,
  id: VariableId,
  chain: Int,
) -> Bool {
  decreases chain

  if is_captured(program, function, id) { return true }
  chain > 0 and any callee: FunctionId {
    is_outside_callee(program, function, callee)
      and is_needed_within(program, callee, id, chain - 1)
  }
}

// Whether `callee` is outside the function, and it or a function inside it calls that.
pub spec fn is_outside_callee(program: Program, function: FunctionId, callee: FunctionId) -> Bool {
  callee != function and not is_inside(program, callee, function) and any caller: FunctionId {
    calls_directly(program, caller, callee)
      and (caller == function or is_inside(program, caller, function))
  }
}

pub spec fn calls_directly(program: Program, caller: FunctionId, callee: FunctionId) -> Bool {
  program.functions.get(Int(caller)) is some(function) and function.callees.has(callee)
}

// A function captures the outside variables that it, or a function inside it, reads or assigns.
pub spec fn is_captured(program: Program, function: FunctionId, id: VariableId) -> Bool {
  variable = program.variables.get(Int(id)) else return false
  any user in variable.users { is_between(program, user, function, variable.owner) }
}

// Whether going outward from `inner`, and counting it, meets `function` before it meets `outer`.
pub spec fn is_between(
  program: Program,
  inner: FunctionId,
  function: FunctionId,
  outer: FunctionId,
) -> Bool {
  decreases Int(inner)
  claim if result { function <= inner }

  if inner == outer { return false }
  if inner == function { return true }
  parent = parent_of(program, inner) else return false
  is_between(program, parent, function, outer)
}

pub spec fn is_inside(program: Program, function: FunctionId, outer: FunctionId) -> Bool {
  decreases Int(function)
  claim if result { outer < function }

  parent = parent_of(program, function) else return false
  parent == outer or is_inside(program, parent, outer)
}

pub spec fn parent_of(program: Program, function: FunctionId) -> FunctionId? {
  claim if result is some(parent) { parent < function }

  (try program.functions.get(Int(function))).parent
}

pub proof fn inside_is_transitive(program: Program, inner: FunctionId, middle: FunctionId) {
  decreases Int(inner)
  claim every outer: FunctionId {
    if is_inside(program, inner, middle) and is_inside(program, middle, outer) {
      is_inside(program, inner, outer)
    }
  }

  if parent_of(program, inner) is some(parent) { inside_is_transitive(program, parent, middle) }
}

pub proof fn outside_callee_passes_it(
  program: Program,
  id: VariableId,
  function: FunctionId,
  callee: FunctionId,
) {
  require is_outside_callee(program, function, callee), is_needed(program, callee, id)
  claim is_needed(program, function, id)

  prove every chain: Steps {
    if is_needed_within(program, callee, id, chain.count) { is_needed(program, function, id) }
  } by {
    prove is_needed_within(program, callee, id, max(chain.count, 0))
    chain_shows_need(program, function, id, Steps { count: max(chain.count, 0) + 1 })
  }
}

proof fn chain_shows_need(program: Program, function: FunctionId, id: VariableId, chain: Steps) {
  require is_needed_within(program, function, id, chain.count)
  claim is_needed(program, function, id)
}
