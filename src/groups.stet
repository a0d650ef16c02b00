// A group is the siblings with equal needs, which always share an environment. A family is a group
// and those inside it that could share it too.
//
// In a deep nest, each group can have as many outside callees as there are levels. So they're never
// listed, and each question about them is answered from the calls themselves.
import ./calls { find_sibling_calls, step_to }
import ./needs { Needs }
import ./program { FunctionId, Program }
import ./variable_set { Word }

pub type GroupId = index of Groups.all

pub data Group {
  maker: FunctionId,
  outer: GroupId?,  // The maker's own group, if the two could share.
  family: GroupId,  // The outermost group that it could share with, which may be itself.
  need_count: Size,
  users: List<FunctionId> = [],
  escapes: Bool = false,  // Whether any of its users is marked so.
  // The groups of the functions that call its users, but for its maker.
  callers: List<GroupId> = [],
  calls_sibling: Bool = false,  // Whether it has an outside callee in another group of its maker's.
  calls_family: Bool = false,   // Whether it has one in another group of its family.
}

pub data Groups {
  all: List<Group>,                              // Parents come first.
  by_function: SideTable<FunctionId, GroupId?>,  // It's none if nothing is needed.
  outermost_first: List<GroupId> = [],           // In the order of their makers.
}

pub fn find_groups(program: Program, needs: Needs) -> Groups {
  var groups = group_siblings(program, needs)
  if not program.has_calls() { return groups }

  // A parent's environment is built before any of its children's, so it can't point to one.
  for call in find_sibling_calls(program) {
    target = groups.by_function[call.callee] else continue
    source = groups.of_caller(call.function)
    if source == target { continue }
    groups.all[source].calls_sibling = true
    groups.all[source].outer = none
  }

  for at in 0..groups.all.size {
    family = if groups.all[at].outer is some(outer) {
      groups.all[outer].family
    } else {
      GroupId(at)
    }

    groups.all[at].family = family
  }

  groups.add_callers(program)
  groups.mark_family_calls(program)
  groups
}

fn group_siblings(program: Program, needs: Needs) -> Groups {
  var groups = Groups { all: [], by_function: SideTable.filled(program.functions, none) }
  var ids = Map<(FunctionId, List<Word>), GroupId>()
  for id: FunctionId, function in program.functions {
    needed = needs.of(id).words
    if needed.is_empty() { continue }
    maker = function.parent else panic("a function at the top needs nothing")
    group = ids.get_or_insert((maker, needed), GroupId(groups.all.size))
    if Int(group) == groups.all.size {
      outer = if needs.of(maker).words == needed { groups.by_function[maker] } else { none }
      family = outer.map(each => groups.all[each].family) else group
      groups.all.push(Group { maker, outer, family, need_count: needs.of(id).count() })
    }

    groups.all[group].users.push(id)
    if function.escapes { groups.all[group].escapes = true }
    groups.by_function[id] = group
  }

  var sorted = List.filled_by(groups.all.size, at => GroupId(at))
  sorted.sort_by_int(id => Int(groups.all[id].maker))
  groups.outermost_first = sorted
  groups
}

fn Groups.of_caller(self, function: FunctionId) -> GroupId {
  @by_function[function] else panic("a function needs what its outside callees do")
}

fn Groups.add_callers(edit self, program: Program) {
  for caller: FunctionId, function in program.functions {
    for callee in function.callees {
      target = @by_function[callee] else continue
      if callee.parent != caller { @all[target].callers.push(@of_caller(caller)) }
    }
  }
}

fn Groups.mark_family_calls(edit self, program: Program) {
  // The outermost group of its own family that each one calls, or else itself.
  var furthest = List.filled_by(@all.size, at => GroupId(at)), path = List<FunctionId>()
  for caller: FunctionId, function in program.functions {
    step_to(program, caller, edit path)
    for callee in function.callees {
      target = @by_function[callee] else continue

      // On the way in from the callee's parent to the caller, its family comes first.
      way_in = path[path.partition_point(outer => outer <= @all[target].maker)..]
      count = way_in.partition_point(inner => @all[@of_caller(inner)].family == @all[target].family)
      source = Int(@of_caller(way_in[..count].last() else continue))
      furthest[source] = min(furthest[source], target)
    }
  }

  for at in reverse 0..@all.size {
    outer = Int(@all[at].outer else continue)
    @all[at].calls_family = furthest[at] != GroupId(at)
    furthest[outer] = min(furthest[outer], furthest[at])
  }
}

type Classes = nothing | one(Int) | several

// Has `class_of` give each group a class, outermost first. It's told the class of the group's
// outside callees in other groups, if they all have the same one and none is a sibling.
pub fn Groups.classify(self, class_of: fn(GroupId, Int?) -> Int) {
  var called = SideTable<GroupId, Classes>.filled(@all, :nothing)
  for id in @outermost_first {
    shared = if called[id] is :one(only) and not @all[id].calls_sibling { only } else { none }
    class = class_of(id, shared)
    for caller in @all[id].callers {
      // Earlier callees were at least as far out. So if a group learns nothing, nor would the rest.
      var at = caller
      while @all[at].maker > @all[id].maker {
        match called[at] {
          :nothing => called[at] = :one(class)
          :one(other) if other != class => called[at] = :several
          :one(_) | :several => break
        }

        at = @of_caller(@all[at].maker)
      }
    }
  }
}
