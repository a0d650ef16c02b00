// Decides which functions share a whole environment. Only functions that capture exactly the same
// variables do, so none of them keeps anything alive for another.
import ./captures { Captures }
import ./program { FunctionId, Program, VariableId }

pub type EnvironmentId = index of Sharing.environments

pub data Environment {
  maker: FunctionId,  // Each call of this function builds one.
  users: List<FunctionId>,
  escapes: Bool,  // Whether any of its users does, which puts it on the heap.
}

pub data Sharing {
  environments: List<Environment>,
  by_function: SideTable<FunctionId, EnvironmentId?>,  // It's none if nothing is captured.
}

type GroupId = index of Groups.all

// Siblings with equal captures, which always share.
data Group {
  maker: FunctionId,
  outer: GroupId?,  // The maker's own group, if that has the same captures.
  users: List<FunctionId> = [],
  escapes: Bool = false,
}

data Groups { all: List<Group> }  // Parents come first.

pub fn share_environments(program: Program, captures: Captures) -> Sharing {
  groups = group_siblings(program, captures)
  wants_heap = choose_heap(program, groups)
  by_function = SideTable<FunctionId, EnvironmentId?>.filled(program.functions, none)
  var sharing = Sharing { environments: [], by_function }
  for at: GroupId, group in groups.all {
    var id = EnvironmentId(sharing.environments.size)
    if group.outer is not none
        and sharing.by_function[group.maker] is some(outer)
        and (sharing.environments[outer].escapes or not wants_heap[at]) {
      id = outer
      sharing.environments[id].users.extend(group.users)
    } else {
      sharing.environments.push(Environment {
        maker: group.maker,
        users: group.users,
        escapes: wants_heap[at],
      })
    }

    for user in group.users { sharing.by_function[user] = id }
  }

  sharing
}

fn group_siblings(program: Program, captures: Captures) -> Groups {
  var groups = Groups { all: [] }, ids = Map<(FunctionId, List<VariableId>), GroupId>()
  var by_function = SideTable<FunctionId, GroupId?>.filled(program.functions, none)
  for id: FunctionId, function in program.functions {
    if captures[id].is_empty() { continue }
    maker = function.parent else panic("a function at the top has nothing to capture")
    group = ids.get_or_insert((maker, captures[id]), GroupId(groups.all.size))
    if Int(group) == groups.all.size {
      outer = if captures[maker] == captures[id] { by_function[maker] } else { none }
      groups.all.push(Group { maker, outer })
    }

    groups.all[group].users.push(id)
    if function.escapes { groups.all[group].escapes = true }
    by_function[id] = group
  }

  groups
}

// Says which groups should put their environment on the heap, if they aren't handed one there.
// Those that escape have to. Another does if that takes no more allocations than the groups inside
// it would take between them, since they can then all use it.
fn choose_heap(program: Program, groups: Groups) -> SideTable<GroupId, Bool> {
  var wants_heap = SideTable<GroupId, Bool>.filled(groups.all, false)

  // The fewest allocations for the groups inside each one. It's none if none of them escapes.
  var inside = SideTable<GroupId, i128?>.filled(groups.all, none)
  for id: GroupId, group in reverse groups.all {
    own = i128(group.maker.calls)
    fewest = if group.escapes { own } else { min(own, inside[id] else continue) }
    wants_heap[id] = fewest == own
    if group.outer is some(outer) { inside[outer] = (inside[outer] else 0) + fewest }
  }

  wants_heap
}
