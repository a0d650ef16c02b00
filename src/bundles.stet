// A bundle is the variables that exactly the same environments hold. Whoever needs one of them
// needs them all, so they can go in one cell without keeping anything unneeded alive.
import ./captures { Captures }
import ./holders { Holders }
import ./needs { Needs }
import ./pointers { Pointers }
import ./program { FunctionId, Program, VariableId }
import ./sharing { EnvironmentId, Sharing }

pub type BundleId = index of Bundles.all

pub data Bundle {
  owner: FunctionId,  // It's the same for each variable: the maker of the outermost holder.
  variables: List<VariableId>,
  holders: List<EnvironmentId>,
  escapes: Bool,  // Whether any holder does.
  // The environments that point to one with no other bundle, and how many such pointers they store
  // in a whole run.
  sources: List<EnvironmentId> = [],
  pointer_count: i128 = 0,
}

pub data Bundles {
  all: List<Bundle>,
  by_environment: SideTable<EnvironmentId, List<BundleId>>,
  // The bundle that an environment holds or leads to, if there's no other.
  only: SideTable<EnvironmentId, BundleId?> = SideTable(),
}

pub fn find_bundles(
  program: Program,
  captures: Captures,
  needs: Needs,
  sharing: Sharing,
  pointers: Pointers,
) -> Bundles {
  by_environment = SideTable<EnvironmentId, List<BundleId>>.filled(sharing.environments, [])
  var bundles = Bundles { all: [], by_environment }
  for holders, variables in group_by_holders(program, captures, sharing) {
    for holder in holders {
      bundles.by_environment[holder].push(BundleId(bundles.all.size))
    }

    escapes = holders.any(holder => holder.escapes)
    bundles.all.push(Bundle { owner: variables[0].owner, variables, holders, escapes })
  }

  bundles.add_sources(program, needs, sharing, pointers)
  bundles
}

fn Bundles.add_sources(
  edit self,
  program: Program,
  needs: Needs,
  sharing: Sharing,
  pointers: Pointers,
) {
  var by_first = SideTable<VariableId, BundleId?>.filled(program.variables, none)
  for id: BundleId, bundle in @all { by_first[bundle.variables[0]] = id }

  // An environment leads to just what its users need, which is whole bundles. Those with the same
  // needs have different makers, so one can only point to an earlier one.
  var singles = SideTable<BundleId, List<EnvironmentId>>.filled(@all, [])
  for id: EnvironmentId, environment in sharing.environments {
    needed = needs.of(environment.users[0])
    first = needed.first() else panic("an environment's users need something")
    bundle = by_first[first] else panic("whoever needs a variable needs its bundle")
    is_single = needed.count() == @all[bundle].variables.size
    @only.push(if is_single { bundle } else { none })
    if is_single and pointers.has_target(id) { singles[bundle].push(id) }
  }

  if singles.items.all(targets => targets.is_empty()) { return }
  counts = pointers.count_by_target(program, sharing)
  for at, targets in singles.items {
    @all[at].sources = pointers.sources_of(sharing, targets)
    @all[at].pointer_count = targets.sum(target => counts[target])
  }
}

fn group_by_holders(
  program: Program,
  captures: Captures,
  sharing: Sharing,
) -> Map<List<EnvironmentId>, List<VariableId>> {
  var holders = Holders<EnvironmentId>(program)
  for id: EnvironmentId, environment in sharing.environments {
    holders.add(captures, id, environment.users)
  }

  var by_holders = Map<List<EnvironmentId>, List<VariableId>>()
  for id: VariableId, _ in program.variables {
    if not holders.of(id).is_empty() { by_holders.get_or_insert(holders.of(id), []).push(id) }
  }

  by_holders
}

// Whether an environment holds or leads to just one bundle. If that has a cell, the cell serves as
// the environment.
pub fn Bundles.is_single(self, environment: EnvironmentId) -> Bool {
  @only[environment] is not none
}
