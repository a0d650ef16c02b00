// Finds the outside variables that each function has to capture.
import ./program { FunctionId, Program, VariableId, is_between, is_captured, parent_of }

// Each function's variables, in the order of their declarations.
pub type Captures = SideTable<FunctionId, List<VariableId>>

// Each function's list has all that it captures, and nothing else.
pub spec fn are_exact(program: Program, captures: Captures) -> Bool {
  captures.items.size == program.functions.size and every function: FunctionId {
    every id: VariableId {
      if captures.get(function) is some(captured) {
        captured.has(id) == is_captured(program, function, id)
      }
    }
  }
}

pub spec fn are_in_order(lists: [List<VariableId>]) -> Bool {
  every list in lists {
    every later in 0..list.size {
      every earlier in 0..later { list[earlier] < list[later] }
    }
  }
}

// This takes time in proportion to the program and the result, however deep the nesting is.
pub fn find_captures(program: Program) -> Captures {
  claim are_exact(program, result)
  claim are_in_order(result.items)

  var lists = List.filled(program.functions.size, List<VariableId>())
  for done in 0..program.variables.size {
    invariant every function: FunctionId {
      every id: VariableId {
        if Int(function) < lists.size {
          lists[Int(function)].has(id) == (Int(id) < done and is_captured(program, function, id))
        }
      }
    }

    invariant are_in_order(lists)

    add_variable(program, VariableId(done), edit lists)
  }

  Captures { items: lists }
}

// Adds a variable to the list of each function that captures it.
fn add_variable(program: Program, id: VariableId, edit lists: [List<VariableId>]) {
  require lists.size == program.functions.size, Int(id) < program.variables.size
  proved require every function: FunctionId { not ends_with(lists, function, id) }
  claim every function: FunctionId {
    is_added_if(is_captured(program, function, id), old lists, lists, function, id)
  }

  variable = program.variables[id]
  for user in variable.users { add_outward(program, id, user, variable.owner, edit lists) }
}

// Adds a variable to the lists from its user out to its owner. It stops at a list that has it,
// since an earlier call has then done the rest of the way.
fn add_outward(
  program: Program,
  id: VariableId,
  user: FunctionId,
  owner: FunctionId,
  edit lists: [List<VariableId>],
) {
  require lists.size == program.functions.size
  proved require is_closed(program, lists, id, owner)
  claim every function: FunctionId {
    is_added_if(
      is_between(program, user, function, owner) and not ends_with(old lists, function, id),
      old lists,
      lists,
      function,
      id,
    )
  }

  claim is_closed(program, lists, id, owner)

  var at = user
  while at != owner and lists[Int(at)].last() != id {
    invariant every function: FunctionId {
      if function <= at {
        is_between(program, at, function, owner) == is_between(program, user, function, owner)
      }
    }

    invariant every function: FunctionId {
      is_added_if(
        function > at and is_between(program, user, function, owner),
        old lists,
        lists,
        function,
        id,
      )
    }

    lists[Int(at)].push(id)
    at = at.parent else panic("a variable is only used inside its owner")
  }

  proof between_is_transitive(program, user, owner)
}

spec fn ends_with(lists: [List<VariableId>], function: FunctionId, id: VariableId) -> Bool {
  Int(function) < lists.size and lists[Int(function)].last() == id
}

// Whether a function's list has gained the variable if the condition holds, and else is the same.
spec fn is_added_if(
  condition: Bool,
  before: [List<VariableId>],
  after: [List<VariableId>],
  function: FunctionId,
  id: VariableId,
) -> Bool {
  at = Int(function)
  if at >= before.size or at >= after.size { return true }
  after[at] == if condition { before[at] + [id] } else { before[at] }
}

// Whether each function that has the variable gets it from its parent, all the way from its owner.
spec fn is_closed(
  program: Program,
  lists: [List<VariableId>],
  id: VariableId,
  owner: FunctionId,
) -> Bool {
  every inner: FunctionId {
    every function: FunctionId {
      if ends_with(lists, inner, id) and is_between(program, inner, function, owner) {
        ends_with(lists, function, id)
      }
    }
  }
}

proof fn between_is_transitive(program: Program, inner: FunctionId, outer: FunctionId) {
  decreases Int(inner)
  claim every middle: FunctionId {
    every function: FunctionId {
      if is_between(program, inner, middle, outer)
          and is_between(program, middle, function, outer) {
        is_between(program, inner, function, outer)
      }
    }
  }

  if parent_of(program, inner) is some(parent) { between_is_transitive(program, parent, outer) }
}
