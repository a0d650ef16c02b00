// Decides which functions share a whole environment. Only functions that need exactly the same
// variables share, so none keeps anything alive for another.
import graph { UnionFind }
import ./callee_labels { CalleeLabels }
import ./captures { Captures }
import ./groups { GroupId, Groups }
import ./program { FunctionId, Program, VariableId }

pub type EnvironmentId = index of Sharing.environments

pub data Environment {
  maker: FunctionId,  // Each call of this function builds one.
  users: List<FunctionId>,
  escapes: Bool,  // Whether an escaping function can reach it, which puts it on the heap.
  // The other environments whose users hand this one over without making it, perhaps with repeats.
  handers: List<EnvironmentId> = [],
}

pub data Sharing {
  environments: List<Environment>,                     // In the order of their makers.
  by_function: SideTable<FunctionId, EnvironmentId?>,  // It's none if nothing is needed.
}

// Which groups should put their environment on the heap, if they aren't handed one there.
pub type HeapChoices = SideTable<GroupId, Bool>

pub fn share_environments(
  program: Program,
  captures: Captures,
  groups: Groups,
  wants_heap: HeapChoices,
) -> Sharing {
  by_function = SideTable<FunctionId, EnvironmentId?>.filled(program.functions, none)
  var sharing = Sharing { environments: [], by_function }
  var callee_environments = CalleeLabels<EnvironmentId>(groups)
  for at in groups.outermost_first {
    group = groups.all[at]
    var id = EnvironmentId(sharing.environments.size)
    if group.outer is not none
        and sharing.by_function[group.maker] is some(outer)
        and (sharing.environments[outer].escapes or not wants_heap[at]) {
      id = outer
    } else if callee_environments.common(groups, at) is some(called)
        and captures_nothing(captures, group.users) {
      id = called  // Its own would hold nothing but a pointer to that.
    } else {
      sharing.environments.push(Environment {
        maker: group.maker,
        users: [],
        escapes: wants_heap[at],
      })
    }

    sharing.environments[id].users.extend(group.users)
    for user in group.users { sharing.by_function[user] = id }
    callee_environments.add(groups, at, id)
  }

  sharing.add_handers(program)
  sharing
}

pub fn Sharing.add_handers(edit self, program: Program) {
  for id: FunctionId, function in program.functions {
    if function.parent is some(parent) { @add_hander(parent, id) }
    for callee in function.callees { @add_hander(id, callee) }
  }
}

fn Sharing.add_hander(edit self, giver: FunctionId, receiver: FunctionId) {
  handed = @by_function[receiver] else return
  if @environments[handed].maker == giver { return }
  own = @by_function[giver] else panic("a function needs what it hands over and doesn't make")
  if own != handed { @environments[handed].handers.push(own) }
}

fn captures_nothing(captures: Captures, users: [FunctionId]) -> Bool {
  users.all(user => captures[user].is_empty())
}

// Returns each outermost group with a boxed variable that only it and the groups inside it hold. If
// they all share, their environment takes the place of the cell, and is allocated no more often.
fn find_box_savers(
  program: Program,
  captures: Captures,
  groups: Groups,
  boxed: [VariableId],
) -> Set<GroupId> {
  if boxed.is_empty() { return Set() }
  var holders = SideTable<VariableId, List<GroupId>>.filled(program.variables, [])
  for id: GroupId, group in groups.all {
    if group.outer is not none { continue }
    for user in group.users {
      for variable in captures[user] {
        if holders[variable].last() != id { holders[variable].push(id) }
      }
    }
  }

  Set.of(boxed.filter_map(variable => if holders[variable] is [only] { only } else { none }))
}

// Groups that escape have to be on the heap, and so do those that one on the heap points to. Those
// that save a box lose nothing by it. Another goes there if that takes no more allocations than the
// groups inside it would take between them, since they can all use it.
//
// `boxed` has the variables that ended up in a cell on the heap after a first call without it.
pub fn choose_heap(
  program: Program,
  captures: Captures,
  groups: Groups,
  boxed: [VariableId] = [],
) -> HeapChoices {
  box_savers = find_box_savers(program, captures, groups, boxed)
  is_only_a_pointer = find_lone_pointers(captures, groups)
  var wants_heap = HeapChoices.filled(groups.all, false)

  // A group that stays off the heap is joined to its maker's, so that a search outward skips it.
  var skips = UnionFind()

  // The fewest allocations for the groups inside each one. It's none if none of them escapes.
  var inside = SideTable<GroupId, i128?>.filled(groups.all, none)
  for id in weighing_order(groups) {
    group = groups.all[id]
    is_called_from_heap = group.callers.any(caller => {
      nearest = GroupId(skips.find(Int(caller)))
      wants_heap[nearest] and nearest.maker >= group.maker
    })

    own = if is_only_a_pointer[id] { i128(0) } else { i128(group.maker.calls) }

    // One that points outward in its own family can't be on the heap unless that group is too.
    is_no_worse = inside[id] is some(apart) and own <= apart and not group.calls_family
    wants_heap[id] = group.escapes or is_called_from_heap or box_savers.has(id) or is_no_worse
    if not wants_heap[id] and groups.by_function[group.maker] is some(around) {
      _ = skips.union(Int(id), Int(around))
    }

    fewest = if wants_heap[id] { own } else { inside[id] else continue }
    if group.outer is some(outer) { inside[outer] = (inside[outer] else 0) + fewest }
  }

  wants_heap
}

// Says of each group whether it would just use its callees' environment, if it went to the heap by
// itself.
fn find_lone_pointers(captures: Captures, groups: Groups) -> SideTable<GroupId, Bool> {
  var is_lone = SideTable<GroupId, Bool>.filled(groups.all, false)
  var callee_families = CalleeLabels<GroupId>(groups)
  for id in groups.outermost_first {
    is_lone[id] =
      callee_families.common(groups, id) is not none and captures_nothing(captures, id.users)
    callee_families.add(groups, id, id.family)
  }

  is_lone
}

// A group is weighed after those inside it that could share with it, and after those that could
// take it to the heap. Each of those needs more than it does, or the same and is further in.
fn weighing_order(groups: Groups) -> List<GroupId> {
  var ids = copy groups.outermost_first
  ids.sort_by_int(id => id.need_count)
  ids.reverse()
  ids
}
