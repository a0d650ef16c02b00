// A bundle is the variables that exactly the same environments hold. Whoever needs one of them
// needs them all, so they can go in one cell without keeping anything unneeded alive.
import ./captures { Captures }
import ./program { FunctionId, Program, VariableId }
import ./sharing { EnvironmentId, Sharing }

pub type BundleId = index of Bundles.all

pub data Bundle {
  owner: FunctionId,  // It's the same for each variable: the maker of the outermost holder.
  variables: List<VariableId>,
  holders: List<EnvironmentId>,
  escapes: Bool,  // Whether any holder does.
  // The environments that point to one with no other bundle, once for each such pointer.
  referrers: List<EnvironmentId> = [],
}

pub data Bundles {
  all: List<Bundle>,
  by_environment: SideTable<EnvironmentId, List<BundleId>>,
  // The bundle that an environment holds or leads to, if there's no other.
  only: SideTable<EnvironmentId, BundleId?> = SideTable(),
}

pub fn find_bundles(program: Program, captures: Captures, sharing: Sharing) -> Bundles {
  by_environment = SideTable<EnvironmentId, List<BundleId>>.filled(sharing.environments, [])
  var bundles = Bundles { all: [], by_environment }
  for holders, variables in group_by_holders(program, captures, sharing) {
    for holder in holders {
      bundles.by_environment[holder].push(BundleId(bundles.all.size))
    }

    escapes = holders.any(holder => holder.escapes)
    bundles.all.push(Bundle { owner: variables[0].owner, variables, holders, escapes })
  }

  for id: EnvironmentId, environment in sharing.environments {
    only = bundles.find_only(bundles.by_environment[id], environment.links)
    bundles.only.push(only)
    for link in environment.links {
      if bundles.only[link] is some(bundle) { bundles.all[bundle].referrers.push(id) }
    }
  }

  bundles
}

fn Bundles.find_only(self, held: [BundleId], links: [EnvironmentId]) -> BundleId? {
  first = try (held.first() else @only[links[0]])
  if held.size <= 1 and links.all(link => @only[link] == first) { first } else { none }
}

fn group_by_holders(
  program: Program,
  captures: Captures,
  sharing: Sharing,
) -> Map<List<EnvironmentId>, List<VariableId>> {
  var holders = SideTable<VariableId, List<EnvironmentId>>.filled(program.variables, [])
  for id: EnvironmentId, environment in sharing.environments {
    for user in environment.users {
      for variable in captures[user] {
        if holders[variable].last() != id { holders[variable].push(id) }
      }
    }
  }

  var groups = Map<List<EnvironmentId>, List<VariableId>>()
  for id: VariableId, _ in program.variables {
    if not holders[id].is_empty() { groups.get_or_insert(holders[id], []).push(id) }
  }

  groups
}

// Whether an environment holds or leads to just one bundle. If that has a cell, the cell serves as
// the environment.
pub fn Bundles.is_single(self, environment: EnvironmentId) -> Bool {
  @only[environment] is not none
}
