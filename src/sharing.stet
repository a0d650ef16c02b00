// Decides which functions share a whole environment. Only functions that capture exactly the same
// variables do, so none of them keeps anything alive for another.
import ./captures { Captures }
import ./program { FunctionId, Program, VariableId }

pub type EnvironmentId = index of Sharing.environments

pub data Environment {
  maker: FunctionId,  // Each call of this function builds one.
  users: List<FunctionId>,
  escapes: Bool,  // Whether any of its users does, which puts it on the heap.
}

pub data Sharing {
  environments: List<Environment>,
  by_function: SideTable<FunctionId, EnvironmentId?>,  // It's none if nothing is captured.
}

type GroupId = index of Groups.all

// Siblings with equal captures, which always share.
data Group {
  maker: FunctionId,
  outer: GroupId?,  // The maker's own group, if that has the same captures.
  users: List<FunctionId> = [],
  escapes: Bool = false,
}

data Groups { all: List<Group> }  // Parents come first.

// `boxed` has the variables that ended up in a cell on the heap after a first call without it.
pub fn share_environments(
  program: Program,
  captures: Captures,
  boxed: [VariableId] = [],
) -> Sharing {
  groups = group_siblings(program, captures)
  wants_heap = choose_heap(program, groups, find_box_savers(program, captures, groups, boxed))
  by_function = SideTable<FunctionId, EnvironmentId?>.filled(program.functions, none)
  var sharing = Sharing { environments: [], by_function }
  for at: GroupId, group in groups.all {
    var id = EnvironmentId(sharing.environments.size)
    if group.outer is not none
        and sharing.by_function[group.maker] is some(outer)
        and (sharing.environments[outer].escapes or not wants_heap[at]) {
      id = outer
      sharing.environments[id].users.extend(group.users)
    } else {
      sharing.environments.push(Environment {
        maker: group.maker,
        users: group.users,
        escapes: wants_heap[at],
      })
    }

    for user in group.users { sharing.by_function[user] = id }
  }

  sharing
}

fn group_siblings(program: Program, captures: Captures) -> Groups {
  var groups = Groups { all: [] }, ids = Map<(FunctionId, List<VariableId>), GroupId>()
  var by_function = SideTable<FunctionId, GroupId?>.filled(program.functions, none)
  for id: FunctionId, function in program.functions {
    if captures[id].is_empty() { continue }
    maker = function.parent else panic("a function at the top has nothing to capture")
    group = ids.get_or_insert((maker, captures[id]), GroupId(groups.all.size))
    if Int(group) == groups.all.size {
      outer = if captures[maker] == captures[id] { by_function[maker] } else { none }
      groups.all.push(Group { maker, outer })
    }

    groups.all[group].users.push(id)
    if function.escapes { groups.all[group].escapes = true }
    by_function[id] = group
  }

  groups
}

// Returns each outermost group with a boxed variable that only it and the groups inside it need. If
// they all share, their environment takes the place of the cell, and is allocated no more often.
fn find_box_savers(
  program: Program,
  captures: Captures,
  groups: Groups,
  boxed: [VariableId],
) -> Set<GroupId> {
  var holders = SideTable<VariableId, List<GroupId>>.filled(program.variables, [])
  for id: GroupId, group in groups.all {
    if group.outer is not none { continue }
    for variable in captures[group.users[0]] { holders[variable].push(id) }
  }

  Set.of(boxed.filter_map(variable => if holders[variable] is [only] { only } else { none }))
}

// Says which groups should put their environment on the heap, if they aren't handed one there.
// Those that escape have to, and those that save a box lose nothing by it. Another does if that
// takes no more allocations than the groups inside it would take between them, since they can all
// use it.
fn choose_heap(
  program: Program,
  groups: Groups,
  box_savers: Set<GroupId>,
) -> SideTable<GroupId, Bool> {
  var wants_heap = SideTable<GroupId, Bool>.filled(groups.all, false)

  // The fewest allocations for the groups inside each one. It's none if none of them escapes.
  var inside = SideTable<GroupId, i128?>.filled(groups.all, none)
  for id: GroupId, group in reverse groups.all {
    own = i128(group.maker.calls)
    fewest = if group.escapes or box_savers.has(id) {
      own
    } else {
      min(own, inside[id] else continue)
    }

    wants_heap[id] = fewest == own
    if group.outer is some(outer) { inside[outer] = (inside[outer] else 0) + fewest }
  }

  wants_heap
}
