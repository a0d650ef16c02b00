// The order in which environments are built and printed.
import graph { Graph }
import ./pointers { Targets }
import ./sharing { EnvironmentId, Sharing }

// They go by their first users, except that those which one points to are moved up in front of it,
// in that same order.
pub fn order_environments(sharing: Sharing, by_source: Targets) -> List<EnvironmentId> {
  first_users = sharing.environments.map(each => each.users.min() else panic("each has a user"))
  pointers = Graph.of(by_source.items, (edges, targets) => {
    for target in targets.sorted_by(id => first_users[Int(id)]) { edges.add(Int(target)) }
  })

  used = sharing.by_function.items.filter_map(environment => environment.map(id => Int(id)))
  pointers.postorder(used).map(at => EnvironmentId(at))
}
