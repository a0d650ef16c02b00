// Finds the variables that each function needs: those that it captures, and all that its outside
// callees need.
import ./cycles { Cycles, are_led_rightly, find_cycles }
import ./program {
  FunctionId, Program, VariableId, calls_directly, is_captured, is_inside, is_needed, is_between,
  outside_callee_passes_it, parent_of,
}
import ./variable_set { Block, VariableSet, block_size }

// Only a cycle's leader has a set, which serves for all of it.
pub type Needs { cycles: Cycles, sets: SideTable<FunctionId, VariableSet> }

pub fn Needs.of(self, function: FunctionId) -> read VariableSet { @sets[@cycles.leaders[function]] }

pub spec fn are_all_needed(program: Program, needs: Needs) -> Bool {
  are_led_rightly(program, needs.cycles) and every function: FunctionId {
    every id: VariableId {
      if needs.sets.get(function) is some(needed) and needed.has(id) {
        is_needed(program, function, id)
      }
    }
  }
}

pub fn find_needs(program: Program) -> Needs {
  claim are_all_needed(program, result)

  var needs = Needs {
    cycles: find_cycles(program),
    sets: SideTable.filled(program.functions, VariableSet()),
  }

  callers = find_callers(program, needs.cycles)
  for start in 0..program.variables.size by block_size {
    add_block(program, callers, start, edit needs)
  }

  needs
}

// `scope` is the callee's parent.
type Caller { function: FunctionId, scope: FunctionId }

// A leader has the callers of its whole cycle, apart from those in it.
type Callers = SideTable<FunctionId, List<Caller>>

fn find_callers(program: Program, cycles: Cycles) -> Callers {
  proved require are_led_rightly(program, cycles)
  claim are_all_callers(program, result)

  var callers = Callers.filled(program.functions, [])
  for function: FunctionId, _ in program.functions {
    for callee in function.callees {
      scope = callee.parent else continue  // A function at the top needs nothing.
      prove every id: VariableId {
        if is_needed(program, callee, id) { is_needed_outward(program, id, function, scope) }
      } by {
        callers_pass_it_outward(program, id, function, callee, scope)
      }

      leader = cycles.leaders[callee]
      if cycles.leaders[function] != leader { callers[leader].push(Caller { function, scope }) }
    }
  }

  callers
}

// A leader that has yet to pass its needs on.
type Turn { scope: FunctionId, rank: u32, leader: FunctionId }

// Outside callees go first, so a leader has all of a block that it needs when its turn comes.
fn goes_before(a: Turn, b: Turn) -> Bool { (a.scope, a.rank) < (b.scope, b.rank) }

// A block of variables is followed back from its users. It passes along each call at most once,
// whatever the order of the functions.
fn add_block(program: Program, callers: Callers, start: Size, edit needs: Needs) {
  proved require are_all_callers(program, callers), are_all_needed(program, needs)
  claim are_all_needed(program, needs)

  var pending = Heap<Turn>()
  for at in start..min(start + block_size, program.variables.size) {
    (id, variable) = (VariableId(at), program.variables[at])
    for user in variable.users {
      proof users_pass_it_outward(program, id, user, variable.owner)
      add_outward(program, callers, Block.of(id), user, variable.owner, edit needs, edit pending)
    }
  }

  while pending.pop(goes_before) is some(turn) {
    block = needs.sets[turn.leader].last_block() else panic("it has a turn for what it needs")
    for caller in callers[turn.leader] {
      add_outward(program, callers, block, caller.function, caller.scope, edit needs, edit pending)
    }
  }
}

// Adds variables to the needs of each function from `inner` out to just inside `outer`, and gives
// a turn to those that had none of the block. It stops at one that has them all, since those
// further out do too.
fn add_outward(
  program: Program,
  callers: Callers,
  block: Block,
  inner: FunctionId,
  outer: FunctionId,
  edit needs: Needs,
  edit pending: Heap<Turn>,
) {
  proved require every id: VariableId {
    if block.has(id) { is_needed_outward(program, id, inner, outer) }
  }

  proved require are_all_needed(program, needs)
  claim are_all_needed(program, needs)

  var at = inner
  while at > outer {
    leader = needs.cycles.leaders[at]
    had = needs.sets[leader].add(block)
    if block.bits & ~had == 0 { return }
    at = at.parent else panic("a name is only used inside the function that declares it")
    if had == 0 and not callers[leader].is_empty() {
      pending.push(Turn { scope: at, rank: needs.cycles.ranks[leader], leader }, goes_before)
    }
  }
}

spec fn are_all_callers(program: Program, callers: Callers) -> Bool {
  every callee: FunctionId {
    every id: VariableId {
      if callers.get(callee) is some(found) and is_needed(program, callee, id) {
        every caller in found {
          is_needed_outward(program, id, caller.function, caller.scope)
        }
      }
    }
  }
}

spec fn is_needed_outward(
  program: Program,
  id: VariableId,
  inner: FunctionId,
  outer: FunctionId,
) -> Bool {
  every function: FunctionId {
    if function > outer and (function == inner or is_inside(program, inner, function)) {
      is_needed(program, function, id)
    }
  }
}

proof fn users_pass_it_outward(
  program: Program,
  id: VariableId,
  user: FunctionId,
  owner: FunctionId,
) {
  require program.variables.get(Int(id)) is some(variable)
    and variable.users.has(user)
    and variable.owner == owner
  claim is_needed_outward(program, id, user, owner)

  prove every function: FunctionId {
    if function > owner and (function == user or is_inside(program, user, function)) {
      is_needed(program, function, id)
    }
  } by {
    inside_is_between(program, user, function, owner)
  }
}

proof fn callers_pass_it_outward(
  program: Program,
  id: VariableId,
  caller: FunctionId,
  callee: FunctionId,
  parent: FunctionId,
) {
  require calls_directly(program, caller, callee), parent_of(program, callee) == parent
  require is_needed(program, callee, id)
  claim is_needed_outward(program, id, caller, parent)

  prove every function: FunctionId {
    if function > parent and (function == caller or is_inside(program, caller, function)) {
      is_needed(program, function, id)
    }
  } by {
    if function != callee { outside_callee_passes_it(program, id, function, callee) }
  }
}

proof fn inside_is_between(
  program: Program,
  inner: FunctionId,
  function: FunctionId,
  outer: FunctionId,
) {
  decreases Int(inner)
  claim if function > outer and (function == inner or is_inside(program, inner, function)) {
    is_between(program, inner, function, outer)
  }

  if parent_of(program, inner) is some(parent) {
    inside_is_between(program, parent, function, outer)
  }
}
