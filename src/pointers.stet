// Finds which environments point to others. A function hands environments over to its callees and
// its children. Unless it makes or uses one, its own has to point to it, and then the same goes for
// the maker of its own.
//
// In a deep nest, there can be as many such pointers as the square of the depth, and a single cell
// may replace all their targets. So they're only counted until it's known that the plan has them.
import graph { Graph }
import ./program { Program }
import ./sharing { EnvironmentId, Sharing }

// The environments that each one points to.
pub type Links = SideTable<EnvironmentId, List<EnvironmentId>>

pub fn find_links(sharing: Sharing, is_wanted: fn(EnvironmentId) -> Bool) -> Links {
  var links = Links.filled(sharing.environments, [])
  for target: EnvironmentId, _ in sharing.environments {
    if target.handers.is_empty() or not is_wanted(target) { continue }
    for source in find_sources(sharing, [target]) { links[source].push(target) }
  }

  links
}

// Returns the environments that point to any of the targets. Those have to be in the order of their
// makers, with none that points to a later one, so that a search can stop where it meets another.
pub fn find_sources(sharing: Sharing, targets: [EnvironmentId]) -> List<EnvironmentId> {
  var sources = Set<EnvironmentId>()
  for target in targets {
    for hander in target.handers {
      var at = hander
      while at != target and sources.add(at) and at.maker != target.maker {
        at = sharing.by_function[at.maker] else panic("a maker needs what it points to")
      }
    }
  }

  sources.keys()
}

// An environment on a path inward. `built` adds up how often it and those before it are built.
type Level { id: EnvironmentId, turn: Int, built: i128 }

// Counts the pointers to each environment that a whole run stores: one each time a source is built.
pub fn count_pointers(program: Program, sharing: Sharing) -> SideTable<EnvironmentId, i128> {
  handed = Graph
    .of(sharing.environments, (edges, target) => {
      for hander in target.handers { edges.add(Int(hander)) }
    })
    .reversed()

  var counts = SideTable<EnvironmentId, i128>.filled(sharing.environments, 0)
  var last_turn = SideTable<EnvironmentId, Int>.filled(sharing.environments, -1)
  var path = List<Level>()
  for turn, id in depth_first(sharing) {
    while path.last() is some(last) and sharing.by_function[id.maker] != last.id { _ = path.pop() }
    path.push(Level { id, turn, built: times_built(path) + id.maker.calls })
    last_turn[id] = turn
    for at in handed.successors(Int(id)) {
      // The whole path points to the target, but for the levels that are outside its maker. Those
      // that were there at its last turn are already counted.
      target = EnvironmentId(at)
      skipped = path.partition_point(
        level => level.id.maker < target.maker or level.turn <= last_turn[target]
      )
      counts[target] += times_built(path) - times_built(path[..skipped])
      last_turn[target] = turn
    }
  }

  counts
}

fn times_built(path: [Level]) -> i128 { path.last()?.built else 0 }

// Each environment is followed by all those that its users make, and theirs in turn.
fn depth_first(sharing: Sharing) -> List<EnvironmentId> {
  made = Graph
    .of(sharing.environments, (edges, environment) => {
      if sharing.by_function[environment.maker] is some(outer) { edges.add(Int(outer)) }
    })
    .reversed()

  made.postorder(List.filled_by(made.node_count, at => at)).reversed().map(at => EnvironmentId(at))
}
