// Decides which functions share a whole environment. Only functions that capture exactly the same
// variables do, so none of them keeps anything alive for another.
import ./captures { Captures }
import ./program { FunctionId, Program, VariableId }

pub type EnvironmentId = index of Sharing.environments

pub data Environment {
  maker: FunctionId,  // Each call of this function builds one.
  users: List<FunctionId>,
  escapes: Bool,  // Whether any of its users does, which puts it on the heap.
}

pub data Sharing {
  environments: List<Environment>,
  by_function: SideTable<FunctionId, EnvironmentId?>,  // It's none if nothing is captured.
}

pub fn share_environments(program: Program, captures: Captures) -> Sharing {
  by_function = SideTable<FunctionId, EnvironmentId?>.filled(program.functions, none)
  var sharing = Sharing { environments: [], by_function }
  for group in group_siblings(program, captures) {
    var id = EnvironmentId(sharing.environments.size)
    if sharing.by_function[group.maker] is some(outer)
        and captures[group.maker] == captures[group.users[0]]
        and is_worth_joining(program, group, sharing.environments[outer]) {
      id = outer
      sharing.environments[id].users.extend(group.users)
      if group.escapes { sharing.environments[id].escapes = true }
    } else {
      sharing.environments.push(group)
    }

    for user in group.users { sharing.by_function[user] = id }
  }

  sharing
}

// Returns an environment for each set of siblings with equal captures, with parents first.
fn group_siblings(program: Program, captures: Captures) -> List<Environment> {
  var groups = Map<(FunctionId, List<VariableId>), Environment>()
  for id: FunctionId, function in program.functions {
    if captures[id].is_empty() { continue }
    maker = function.parent else panic("a function at the top has nothing to capture")
    edit group =
      groups.get_or_insert((maker, captures[id]), Environment { maker, users: [], escapes: false })
    group.users.push(id)
    if function.escapes { group.escapes = true }
  }

  groups.values()
}

// Reusing the parent's environment is free, unless it would have to move to the heap. Then it
// mustn't take more heap allocations than a new one would.
fn is_worth_joining(program: Program, inner: Environment, outer: Environment) -> Bool {
  outer.escapes or not inner.escapes or outer.maker.calls <= inner.maker.calls
}
