// A bundle is the variables that exactly the same environments hold. Whoever needs one of them
// needs them all, so they can go in one cell without keeping anything unneeded alive.
import ./captures { Captures }
import ./holders { Holders }
import ./program { FunctionId, Program, VariableId }
import ./sharing { EnvironmentId, Sharing }

pub type BundleId = index of Bundles.all

pub data Bundle {
  owner: FunctionId,  // It's the same for each variable: the maker of the outermost holder.
  variables: List<VariableId>,
  holders: List<EnvironmentId>,
  escapes: Bool,  // Whether any holder does.
}

pub data Bundles { all: List<Bundle>, by_environment: SideTable<EnvironmentId, List<BundleId>> }

pub fn find_bundles(program: Program, captures: Captures, sharing: Sharing) -> Bundles {
  by_environment = SideTable<EnvironmentId, List<BundleId>>.filled(sharing.environments, [])
  var bundles = Bundles { all: [], by_environment }
  for holders, variables in group_by_holders(program, captures, sharing) {
    for holder in holders {
      bundles.by_environment[holder].push(BundleId(bundles.all.size))
    }

    escapes = holders.any(holder => holder.escapes)
    bundles.all.push(Bundle { owner: variables[0].owner, variables, holders, escapes })
  }

  bundles
}

fn group_by_holders(
  program: Program,
  captures: Captures,
  sharing: Sharing,
) -> Map<List<EnvironmentId>, List<VariableId>> {
  var holders = Holders<EnvironmentId>(program)
  for id: EnvironmentId, environment in sharing.environments {
    holders.add(captures, id, environment.users)
  }

  var by_holders = Map<List<EnvironmentId>, List<VariableId>>()
  for id: VariableId, _ in program.variables {
    if not holders.of(id).is_empty() { by_holders.get_or_insert(holders.of(id), []).push(id) }
  }

  by_holders
}
