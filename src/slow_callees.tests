// Lists outside callees slowly, by README.md's definition, to check the planner, which never lists
// them.
import ./groups { Group, Groups }
import ./program { FunctionId, Program }

pub fn outside_callees(program: Program, function: FunctionId) -> List<FunctionId> {
  var inside: List<FunctionId> = [function]
  for id: FunctionId, other in program.functions {
    if other.parent is some(parent) and inside.has(parent) { inside.push(id) }
  }

  inside.flat_map(id => program.functions[id].callees).filter(callee => not inside.has(callee))
}

// The other groups that have a group's outside callees.
pub fn called_groups(program: Program, found: Groups, group: Group) -> List<Group> {
  callees = group.users.flat_map(user => outside_callees(program, user))
  callees
    .filter(callee => not group.users.has(callee))
    .filter_map(callee => found.by_function[callee])
    .map(id => found.all[id])
}
