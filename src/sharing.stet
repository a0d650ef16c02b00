// Decides which functions share a whole environment. Only functions that need exactly the same
// variables share, so none keeps anything alive for another.
import ./callee_labels { CalleeLabels }
import ./captures { Captures }
import ./groups { Groups }
import ./heap_choices { HeapChoices }
import ./program { FunctionId, Program }

pub type EnvironmentId = index of Sharing.environments

pub data Environment {
  maker: FunctionId,  // Each call of this function builds one.
  users: List<FunctionId>,
  escapes: Bool,  // Whether an escaping function can reach it, which puts it on the heap.
}

pub data Sharing {
  environments: List<Environment>,                     // In the order of their makers.
  by_function: SideTable<FunctionId, EnvironmentId?>,  // It's none if nothing is needed.
}

pub fn share_environments(
  program: Program,
  captures: Captures,
  groups: Groups,
  wants_heap: HeapChoices,
) -> Sharing {
  by_function = SideTable<FunctionId, EnvironmentId?>.filled(program.functions, none)
  var sharing = Sharing { environments: [], by_function }
  var callee_environments = CalleeLabels<EnvironmentId>(groups)
  for at in groups.outermost_first {
    group = groups.all[at]
    var id = EnvironmentId(sharing.environments.size)
    if group.outer is not none
        and sharing.by_function[group.maker] is some(outer)
        and (sharing.environments[outer].escapes or not wants_heap[at]) {
      id = outer
    } else if callee_environments.common(groups, at) is some(called)
        and group.captures_nothing(captures) {
      id = called  // Its own would hold nothing but a pointer to that.
    } else {
      sharing.environments.push(Environment {
        maker: group.maker,
        users: [],
        escapes: wants_heap[at],
      })
    }

    sharing.environments[id].users.extend(group.users)
    for user in group.users { sharing.by_function[user] = id }
    callee_environments.add(groups, at, id)
  }

  sharing
}
