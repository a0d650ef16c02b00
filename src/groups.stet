// A group is the siblings with equal needs, which always share an environment. A family is a group
// and those inside it that could share it too.
//
// In a deep nest, each group can have as many outside callees as there are levels. So they're never
// listed, and each question about them is answered from the calls themselves.
import ./calls { find_sibling_calls, step_to }
import ./captures { Captures }
import ./needs { Needs }
import ./program { FunctionId, Program }
import ./variable_set { Block }

pub type GroupId = index of Groups.all

pub data Group {
  maker: FunctionId,
  outer: GroupId?,  // The maker's own group, if the two could share.
  family: GroupId,  // The outermost group that it could share with, which may be itself.
  need_count: Size,
  users: List<FunctionId>,
  escapes: Bool,               // Whether any of its users is marked so.
  calls_sibling: Bool,         // Whether it has an outside callee in another group of its maker's.
  calls_family: Bool = false,  // Whether it has one in another group of its family.
  // The groups of the functions that call its users, but for its maker.
  callers: List<GroupId> = [],
}

pub fn Group.captures_nothing(self, captures: Captures) -> Bool {
  @users.all(user => captures[user].is_empty())
}

pub data Groups {
  all: List<Group>,  // Each comes after its maker's group.
  by_function: GroupTable,
  outermost_first: List<GroupId>,  // In the order of their makers.
}

// Each function's group. It's none for a function that needs nothing.
pub type GroupTable = SideTable<FunctionId, GroupId?>

pub fn find_groups(program: Program, needs: Needs) -> Groups {
  (siblings, by_function) = group_siblings(program, needs)
  calls_sibling = find_sibling_callers(program, by_function, siblings.size)
  var all = List<Group>()
  all.reserve(siblings.size)
  for users in take siblings {
    id = GroupId(all.size)
    needed = needs.of(users[0])
    maker = users[0].parent else panic("a function at the top needs nothing")

    // A parent's environment is built before any of its children's, so it can't point to one.
    can_share = not calls_sibling[id] and needs.of(maker) == needed
    outer = if can_share { by_function[maker] } else { none }
    all.push(Group {
      maker,
      outer,
      family: outer.map(each => all[Int(each)].family) else id,
      need_count: needed.count(),
      escapes: users.any(user => user.escapes),
      users,
      calls_sibling: calls_sibling[id],
    })
  }

  var outermost_first = List.filled_by(all.size, at => GroupId(at))
  outermost_first.sort_by_int(id => Int(all[Int(id)].maker))
  var groups = Groups { all, by_function, outermost_first }
  groups.add_callers(program)
  groups.mark_family_calls(program)
  groups
}

// Returns the functions in each group, and the group of each function.
fn group_siblings(program: Program, needs: Needs) -> (List<List<FunctionId>>, GroupTable) {
  var siblings = List<List<FunctionId>>(), by_function = GroupTable.filled(program.functions, none)
  var ids = Map<(FunctionId, [Block]), GroupId>()
  for id: FunctionId, function in program.functions {
    needed = needs.of(id).blocks
    if needed.is_empty() { continue }
    maker = function.parent else panic("a function at the top needs nothing")
    group = ids.get_or_insert((maker, needed), GroupId(siblings.size))
    if Int(group) == siblings.size { siblings.push([]) }
    siblings[Int(group)].push(id)
    by_function[id] = group
  }

  (siblings, by_function)
}

// Says of each group whether it has an outside callee in another group of its maker's.
fn find_sibling_callers(
  program: Program,
  by_function: GroupTable,
  group_count: Size,
) -> SideTable<GroupId, Bool> {
  var calls_sibling = SideTable<GroupId, Bool>.with_size(group_count, false)
  for call in find_sibling_calls(program) {
    callee = by_function[call.callee] else continue
    caller = by_function[call.function] else panic("a function needs what its outside callees do")
    if caller != callee { calls_sibling[caller] = true }
  }

  calls_sibling
}

// The group of a function that has an outside callee with needs.
pub fn Groups.of_caller(self, function: FunctionId) -> GroupId {
  @by_function[function] else panic("a function needs what its outside callees do")
}

fn Groups.add_callers(edit self, program: Program) {
  for caller: FunctionId, function in program.functions {
    for callee in function.callees {
      target = @by_function[callee] else continue
      if callee.parent != caller { @all[target].callers.push(@of_caller(caller)) }
    }
  }
}

fn Groups.mark_family_calls(edit self, program: Program) {
  if not program.has_calls() { return }  // This only saves a walk through all the functions.

  // The outermost group of its own family that each one calls, or else itself.
  var furthest = List.filled_by(@all.size, at => GroupId(at)), path = List<FunctionId>()
  for caller: FunctionId, function in program.functions {
    step_to(program, caller, edit path)
    for callee in function.callees {
      target = @by_function[callee] else continue

      // On the way in from the callee's parent to the caller, its family comes first.
      way_in = path[path.partition_point(outer => outer <= @all[target].maker)..]
      count = way_in.partition_point(inner => @all[@of_caller(inner)].family == @all[target].family)
      source = Int(@of_caller(way_in[..count].last() else continue))
      furthest[source] = min(furthest[source], target)
    }
  }

  for at in reverse 0..@all.size {
    outer = Int(@all[at].outer else continue)
    @all[at].calls_family = furthest[at] != GroupId(at)
    furthest[outer] = min(furthest[outer], furthest[at])
  }
}
