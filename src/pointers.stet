// Finds the pointers between environments. Each goes from its source to its target.
//
// A function hands environments over to its callees and its children. Unless it makes or uses one,
// its own has to point to it, and then the same goes for the maker of its own.
//
// In a deep nest, there can be as many such pointers as the square of the depth, and a single cell
// may replace all their targets. So they're only counted until it's known that the plan has them.
import graph { Graph }
import ./program { FunctionId, Program }
import ./sharing { EnvironmentId, Sharing }

// A target's innermost sources are those whose own users hand it over, perhaps with repeats. The
// others are found by going outward from them.
pub type Pointers { innermost_sources: SideTable<EnvironmentId, List<EnvironmentId>> }

pub fn find_pointers(program: Program, sharing: Sharing) -> Pointers {
  var pointers = Pointers { innermost_sources: SideTable.filled(sharing.environments, []) }
  for id: FunctionId, function in program.functions {
    if function.parent is some(parent) { pointers.add(sharing, parent, id) }
    for callee in function.callees { pointers.add(sharing, id, callee) }
  }

  pointers
}

// Adds the pointer that `giver` needs, if any, to hand `receiver` its environment.
fn Pointers.add(edit self, sharing: Sharing, giver: FunctionId, receiver: FunctionId) {
  target = sharing.by_function[receiver] else return
  if target.maker == giver { return }
  source =
    sharing.by_function[giver] else panic("a function needs what it hands over and doesn't make")
  if source != target { @innermost_sources[target].push(source) }
}

// The environments that each one points to.
pub type Targets = SideTable<EnvironmentId, List<EnvironmentId>>

// Lists the pointers by their sources, but only those whose targets are wanted.
pub fn Pointers.list_targets(
  self,
  sharing: Sharing,
  is_wanted: fn(EnvironmentId) -> Bool,
) -> Targets {
  var targets = Targets.filled(sharing.environments, [])
  for target: EnvironmentId, _ in sharing.environments {
    if not @has_target(target) or not is_wanted(target) { continue }
    for source in @sources_of(sharing, [target]) { targets[source].push(target) }
  }

  targets
}

// Whether any environment points to this one.
pub fn Pointers.has_target(self, target: EnvironmentId) -> Bool {
  not @innermost_sources[target].is_empty()
}

// Returns the environments that point to any of the targets. Those have to be in the order of their
// makers, with none that points to a later one, so that a search can stop where it meets another.
pub fn Pointers.sources_of(
  self,
  sharing: Sharing,
  targets: [EnvironmentId],
) -> List<EnvironmentId> {
  var sources = Set<EnvironmentId>()
  for target in targets {
    for innermost in @innermost_sources[target] {
      var at = innermost
      while at != target and sources.add(at) and at.maker != target.maker {
        at = sharing.by_function[at.maker] else panic("a maker needs what it points to")
      }
    }
  }

  sources.keys()
}

// An environment on a path inward. `built` adds up how often it and those before it are built.
type Level { id: EnvironmentId, turn: Int, built: i128 }

// Counts the pointers to each environment that a whole run stores: one each time a source is built.
pub fn Pointers.count_by_target(
  self,
  program: Program,
  sharing: Sharing,
) -> SideTable<EnvironmentId, i128> {
  by_innermost_source = Graph
    .of(@innermost_sources.items, (edges, sources) => {
      for source in sources { edges.add(Int(source)) }
    })
    .reversed()

  var counts = SideTable<EnvironmentId, i128>.filled(sharing.environments, 0)
  var last_turn = SideTable<EnvironmentId, Int>.filled(sharing.environments, -1)
  var path = List<Level>()
  for turn, id in depth_first(sharing) {
    while path.last() is some(last) and sharing.by_function[id.maker] != last.id { _ = path.pop() }
    path.push(Level { id, turn, built: times_built(path) + id.maker.calls })
    last_turn[id] = turn
    for at in by_innermost_source.successors(Int(id)) {
      // The whole path points to the target, but for the levels that are outside its maker. Those
      // that were there at its last turn are already counted.
      target = EnvironmentId(at)
      skipped = path.partition_point(
        level => level.id.maker < target.maker or level.turn <= last_turn[target]
      )
      counts[target] += times_built(path) - times_built(path[..skipped])
      last_turn[target] = turn
    }
  }

  counts
}

fn times_built(path: [Level]) -> i128 { path.last()?.built else 0 }

// Each environment is followed by all those that its users make, and theirs in turn.
fn depth_first(sharing: Sharing) -> List<EnvironmentId> {
  made = Graph
    .of(sharing.environments, (edges, environment) => {
      if sharing.by_function[environment.maker] is some(outer) { edges.add(Int(outer)) }
    })
    .reversed()

  made.postorder(List.filled_by(made.node_count, at => at)).reversed().map(at => EnvironmentId(at))
}
