// An environment is replaceable if it holds or leads to just one bundle. If that bundle gets a
// cell, the cell replaces the environment, both for its users and for those that point to it.

import ./bundles { BundleId, Bundles }
import ./needs { Needs }
import ./pointers { Pointers }
import ./program { Program, VariableId }
import ./sharing { EnvironmentId, Sharing }

pub data Replacements { bundles: ReplacingBundles, pointers: SideTable<BundleId, ReplacedPointers> }

// The bundle whose cell would replace each environment. It's none if that isn't replaceable.
pub type ReplacingBundles = SideTable<EnvironmentId, BundleId?>

// The pointers to the environments that one bundle's cell would replace.
pub data ReplacedPointers {
  sources: List<EnvironmentId>,
  count: i128,  // How many of them a whole run stores.
}

pub fn Replacements.is_replaceable(self, environment: EnvironmentId) -> Bool {
  @bundles[environment] is not none
}

pub fn find_replacements(
  program: Program,
  needs: Needs,
  sharing: Sharing,
  pointers: Pointers,
  bundles: Bundles,
) -> Replacements {
  replacing = find_replacing_bundles(program, needs, sharing, bundles)
  replaced = find_replaced_pointers(program, sharing, pointers, bundles, replacing)
  Replacements { bundles: replacing, pointers: replaced }
}

fn find_replacing_bundles(
  program: Program,
  needs: Needs,
  sharing: Sharing,
  bundles: Bundles,
) -> ReplacingBundles {
  var by_first = SideTable<VariableId, BundleId?>.filled(program.variables, none)
  for id: BundleId, bundle in bundles.all { by_first[bundle.variables[0]] = id }

  // An environment leads to just what its users need, which is whole bundles.
  ReplacingBundles.filled_by(sharing.environments, environment => {
    needed = needs.of(environment.users[0])
    first = needed.first() else panic("an environment's users need something")
    bundle = by_first[first] else panic("whoever needs a variable needs its bundle")
    if needed.count() == bundle.variables.size { bundle } else { none }
  })
}

fn find_replaced_pointers(
  program: Program,
  sharing: Sharing,
  pointers: Pointers,
  bundles: Bundles,
  replacing: ReplacingBundles,
) -> SideTable<BundleId, ReplacedPointers> {
  var by_bundle = SideTable<BundleId, List<EnvironmentId>>.filled(bundles.all, [])
  for id: EnvironmentId, _ in sharing.environments {
    if replacing[id] is some(bundle) and pointers.has_target(id) { by_bundle[bundle].push(id) }
  }

  // This only saves the counting, which goes through all the environments.
  if by_bundle.items.all(targets => targets.is_empty()) {
    return SideTable.filled(bundles.all, ReplacedPointers { sources: [], count: 0 })
  }

  // A bundle's targets have the same needs, and so different makers. One can therefore only point
  // to an earlier one, as `sources_of` asks.
  counts = pointers.count_by_target(program, sharing)
  SideTable.filled_by(by_bundle.items, targets => ReplacedPointers {
    sources: pointers.sources_of(sharing, targets),
    count: targets.sum(target => counts[target]),
  })
}
