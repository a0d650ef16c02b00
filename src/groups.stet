// A group is the siblings with equal needs, which always share an environment. A family is a group
// and those inside it that could share it too.
import ./calls { find_outside_calls }
import ./needs { Needs }
import ./program { FunctionId, Program }
import ./variable_set { Word }

pub type GroupId = index of Groups.all

pub data Group {
  maker: FunctionId,
  outer: GroupId?,  // The maker's own group, if the two could share.
  family: GroupId,  // The outermost group that it could share with, which may be itself.
  users: List<FunctionId> = [],
  escapes: Bool = false,  // Whether any of its users is marked so.
  // The other groups with its users' outside callees. One may be left out for an outer one of its
  // family, since they'd share if that were on the heap.
  links: List<GroupId> = [],
}

pub data Groups {
  all: List<Group>,                              // Parents come first.
  by_function: SideTable<FunctionId, GroupId?>,  // It's none if nothing is needed.
}

pub fn find_groups(program: Program, needs: Needs) -> Groups {
  var groups = group_siblings(program, needs)

  // A parent's environment is built before any of its children's, so it can't point to one.
  for (source, target) in find_links(program, groups) {
    if groups.all[source].maker == groups.all[target].maker { groups.all[source].outer = none }
  }

  for at in 0..groups.all.size {
    family = if groups.all[at].outer is some(outer) {
      groups.all[outer].family
    } else {
      GroupId(at)
    }

    groups.all[at].family = family
  }

  for (source, target) in find_links(program, groups) { groups.all[source].links.push(target) }
  groups
}

fn group_siblings(program: Program, needs: Needs) -> Groups {
  var groups = Groups { all: [], by_function: SideTable.filled(program.functions, none) }
  var ids = Map<(FunctionId, List<Word>), GroupId>()
  for id: FunctionId, function in program.functions {
    needed = needs.of(id).words
    if needed.is_empty() { continue }
    maker = function.parent else panic("a function at the top needs nothing")
    group = ids.get_or_insert((maker, needed), GroupId(groups.all.size))
    if Int(group) == groups.all.size {
      outer = if needs.of(maker).words == needed { groups.by_function[maker] } else { none }
      family = outer.map(each => groups.all[each].family) else group
      groups.all.push(Group { maker, outer, family })
    }

    groups.all[group].users.push(id)
    if function.escapes { groups.all[group].escapes = true }
    groups.by_function[id] = group
  }

  groups
}

fn find_links(program: Program, groups: Groups) -> List<(GroupId, GroupId)> {
  calls =
    find_outside_calls(program, callee => groups.by_function[callee].map(id => Int(id.family)))
  calls.filter_map(call => {
    source = groups.by_function[call.function] else panic("a function needs what its callees do")
    target = groups.by_function[call.callee] else panic("a callee with a class has a group")
    if source == target { none } else { (source, target) }
  })
}
