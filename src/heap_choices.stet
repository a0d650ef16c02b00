// Decides which groups want their environment on the heap. That settles the sharing between parents
// and children, since a child keeps apart if it wants the heap and its parent's isn't there.
import graph { UnionFind }
import ./callee_labels { CalleeLabels }
import ./captures { Captures }
import ./groups { GroupId, Groups }
import ./holders { Holders }
import ./program { Program, VariableId }

// Which groups should put their environment on the heap, if they aren't handed one there.
pub type HeapChoices = SideTable<GroupId, Bool>

// Groups that escape have to be on the heap, and so do those that one on the heap points to. Those
// that save a box lose nothing by it. Another goes there if the allocations favor that. It then
// takes its callees along, which changes what's weighed next, so the two can't be separate passes.
//
// `boxed` has the variables that ended up in a cell on the heap after a first call without it.
pub fn choose_heap(
  program: Program,
  captures: Captures,
  groups: Groups,
  boxed: [VariableId] = [],
) -> HeapChoices {
  box_savers = find_box_savers(program, captures, groups, boxed)
  var allocations = Allocations(captures, groups), spread = HeapSpread(groups)
  for id in deciding_order(groups) {
    is_forced = id.escapes or spread.reaches(groups, id)
    wants_heap = is_forced or box_savers.has(id) or allocations.favor_heap(program, groups, id)
    spread.add(groups, id, wants_heap)
    allocations.add(program, groups, id, wants_heap)
  }

  spread.wants_heap
}

// A group is decided after those inside it that could share with it, and after those that could
// take it to the heap. Each of those needs more than it does, or the same and is further in.
fn deciding_order(groups: Groups) -> List<GroupId> {
  var ids = copy groups.outermost_first
  ids.sort_by_int(id => id.need_count)
  ids.reverse()
  ids
}

// Returns each outermost group with a boxed variable that only it and the groups inside it hold. If
// they all share, their environment takes the place of the cell, and is allocated no more often.
fn find_box_savers(
  program: Program,
  captures: Captures,
  groups: Groups,
  boxed: [VariableId],
) -> Set<GroupId> {
  if boxed.is_empty() { return Set() }
  var holders = Holders<GroupId>(program)
  for id: GroupId, group in groups.all {
    if group.outer is none { holders.add(captures, id, group.users) }
  }

  Set.of(boxed.filter_map(variable => if holders.of(variable) is [only] { only } else { none }))
}

// Follows the heap along calls, from the groups that have been decided to their outside callees.
type HeapSpread {
  wants_heap: HeapChoices,
  skips: UnionFind,  // Each group that stays off the heap is joined to its maker's.
}

fn HeapSpread.new(groups: Groups) -> HeapSpread {
  HeapSpread { wants_heap: HeapChoices.filled(groups.all, false), skips: UnionFind() }
}

// Whether a group on the heap has an outside callee in this one. Such a group is a caller's or is
// around one, and is no further out than this one's siblings.
fn HeapSpread.reaches(edit self, groups: Groups, id: GroupId) -> Bool {
  id.callers.any(caller => {
    nearest = @skip_outward(caller)
    @wants_heap[nearest] and nearest.maker >= id.maker
  })
}

// Goes outward from `start` past the groups that stay off the heap, and returns the first other
// one, or the outermost if there's none. Groups are only joined outward, so that's the outermost of
// its set. `find` returns it because it gives a set's smallest number, and each group is numbered
// after its maker's.
fn HeapSpread.skip_outward(edit self, start: GroupId) -> GroupId {
  GroupId(@skips.find(Int(start)))
}

fn HeapSpread.add(edit self, groups: Groups, id: GroupId, wants_heap: Bool) {
  @wants_heap[id] = wants_heap
  if not wants_heap and groups.by_function[id.maker] is some(around) {
    _ = @skips.union(Int(id), Int(around))
  }
}

// Weighs a group's own heap allocations against those of the groups inside it, which could all use
// its environment instead.
type Allocations {
  is_lone_pointer: SideTable<GroupId, Bool>,
  // The fewest that the groups inside each one take. It's none if none of them wants the heap.
  inside: SideTable<GroupId, i128?>,
}

fn Allocations.new(captures: Captures, groups: Groups) -> Allocations {
  Allocations {
    is_lone_pointer: find_lone_pointers(captures, groups),
    inside: SideTable.filled(groups.all, none),
  }
}

// Whether a group takes no more allocations on the heap than those inside it would between them.
fn Allocations.favor_heap(self, program: Program, groups: Groups, id: GroupId) -> Bool {
  apart = @inside[id] else return false

  // One that points outward in its own family can't be on the heap unless that group is too.
  not id.calls_family and @on_heap(program, groups, id) <= apart
}

fn Allocations.add(edit self, program: Program, groups: Groups, id: GroupId, wants_heap: Bool) {
  outer = id.outer else return
  fewest = if wants_heap { @on_heap(program, groups, id) } else { @inside[id] else return }
  @inside[outer] = (@inside[outer] else 0) + fewest
}

// How many a group takes if it goes to the heap by itself.
fn Allocations.on_heap(self, program: Program, groups: Groups, id: GroupId) -> i128 {
  if @is_lone_pointer[id] { 0 } else { id.maker.calls }
}

// Says of each group whether it would just use its callees' environment, if it went to the heap by
// itself.
fn find_lone_pointers(captures: Captures, groups: Groups) -> SideTable<GroupId, Bool> {
  var is_lone = SideTable<GroupId, Bool>.filled(groups.all, false)
  var callee_families = CalleeLabels<GroupId>(groups)
  for id in groups.outermost_first {
    is_lone[id] =
      callee_families.common(groups, id) is not none and groups.all[id].captures_nothing(captures)
    callee_families.add(groups, id, id.family)
  }

  is_lone
}
