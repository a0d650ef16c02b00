// Tells whether all of a group's outside callees have something in common, such as an environment,
// without listing them. Go through `Groups.outermost_first`, and for each group ask for its
// callees' `common` label, and then `add` its own. Its outside callees in other groups come before
// it, unless they're its siblings.
import ./groups { GroupId, Groups }

type Labels<T> = nothing | one(T) | several

// The labels so far of each group's outside callees, leaving out those of its own maker.
pub type CalleeLabels<T> { by_caller: SideTable<GroupId, Labels<T>> }

pub fn CalleeLabels.new<T: Plain>(groups: Groups) -> CalleeLabels<T> {
  CalleeLabels { by_caller: SideTable.filled(groups.all, :nothing) }
}

// The label of a group's outside callees in other groups, if it has some, they all have the same
// one, and none is a sibling.
pub fn CalleeLabels.common<T: Plain>(self, groups: Groups, id: GroupId) -> T? {
  if @by_caller[id] is :one(label) and not id.calls_sibling { label } else { none }
}

// Passes a group's label to its callers and the groups around them, as far out as its siblings.
pub fn CalleeLabels.add<T: Plain + Equal>(edit self, groups: Groups, id: GroupId, label: T) {
  for caller in id.callers {
    // Earlier callees were at least as far out. So if a group learns nothing, nor would the rest.
    var at = caller
    while at.maker > id.maker {
      match @by_caller[at] {
        :nothing => @by_caller[at] = :one(label)
        :one(other) if other != label => @by_caller[at] = :several
        :one(_) | :several => break
      }

      at = groups.of_caller(at.maker)
    }
  }
}
