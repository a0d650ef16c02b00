// The order in which environments are built and printed.
import graph { Graph }
import ./pointers { Targets }
import ./sharing { EnvironmentId, Sharing }

// They go by their first users, except that those which one points to are moved up in front of it,
// in that same order.
pub fn order_environments(sharing: Sharing, by_source: Targets) -> List<EnvironmentId> {
  ranked = sort_by_first_user(sharing)
  var ranks = SideTable<EnvironmentId, Int>.filled(ranked, 0)
  for rank, id in ranked { ranks[id] = rank }

  // The nodes are ranks, so the search starts from each in turn.
  pointers = Graph.of(ranked, (edges, source) => {
    edges.add_all(by_source[source].map(target => ranks[target]).sorted())
  })

  pointers.postorder(List.filled_by(pointers.node_count, rank => rank)).map(rank => ranked[rank])
}

fn sort_by_first_user(sharing: Sharing) -> List<EnvironmentId> {
  first_users = sharing.environments.map(each => each.users.min() else panic("each has a user"))
  var ids = List.filled_by(first_users.size, at => EnvironmentId(at))
  ids.sort_by_int(id => Int(first_users[Int(id)]))
  ids
}
