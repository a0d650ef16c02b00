// Decides whether each bundle goes into its environments, or into a cell that they point to.
// One bundle's cost doesn't depend on where the others go, apart from the padding at the end of a
// record, which is left out here. So choosing for each in turn finds the cheapest combination.
import ./bundles { Bundle, BundleId, Bundles }
import ./layout { heap_header_size, word_size }
import ./program { FunctionId, Program }
import ./replacements { ReplacedPointers, Replacements }
import ./sharing { EnvironmentId, Sharing }

pub type Placement = in_environments | in_cell
pub type Placements = SideTable<BundleId, Placement>

// `load_cost` is how many allocated bytes are as bad as one extra load.
pub fn place_bundles(
  program: Program,
  sharing: Sharing,
  bundles: Bundles,
  replacements: Replacements,
  load_cost: u32,
) -> Placements {
  calls = find_environment_calls(program, sharing, bundles, replacements)
  var placements = Placements()
  for id: BundleId, bundle in bundles.all {
    replaced = replacements.pointers[id]
    copy_bytes = bytes_in_environments(program, sharing, replacements, bundle, replaced)
    copy_loads = loads_of_environments(program, sharing, calls[id])
    cell_bytes = bytes_in_cell(program, sharing, replacements, bundle, replaced)
    cell_loads = loads_of_cell(program, sharing, replacements, bundle, calls[id])
    placements.push(
      choose(
        changes: bundle.variables.any(variable => variable.changes),
        holder_count: bundle.holders.size,
        copy_cost: copy_bytes + copy_loads * load_cost,
        cell_cost: cell_bytes + cell_loads * load_cost,
      )
    )
  }

  placements
}

fn choose(changes: Bool, holder_count: Size, copy_cost: i128, cell_cost: i128) -> Placement {
  // However cheap it would be, a changing variable is never put in two places.
  claim if changes and result is :in_environments { holder_count <= 1 }

  if (changes and holder_count > 1) or cell_cost < copy_cost { :in_cell } else { :in_environments }
}

fn bytes_in_environments(
  program: Program,
  sharing: Sharing,
  replacements: Replacements,
  bundle: Bundle,
  replaced: ReplacedPointers,
) -> i128 {
  size = total_size(program, bundle)
  copies = bundle.holders.sum(holder => size * holder.maker.calls)
  pointers = replaced.count * word_size

  // An environment that has other bundles pays for its header either way.
  headers = affected_by(bundle, replaced).sum(id => {
    if id.escapes and replacements.is_replaceable(id) {
      i128(id.maker.calls) * heap_header_size
    } else {
      i128(0)
    }
  })

  copies + pointers + headers
}

fn bytes_in_cell(
  program: Program,
  sharing: Sharing,
  replacements: Replacements,
  bundle: Bundle,
  replaced: ReplacedPointers,
) -> i128 {
  pointers = affected_by(bundle, replaced).sum(id => {
    if replacements.is_replaceable(id) { i128(0) } else { i128(id.maker.calls) * word_size }
  })

  // A cell on the stack is just the part of the frame that the variables would have had anyway.
  if not bundle.escapes { return pointers }
  pointers + (total_size(program, bundle) + heap_header_size) * bundle.owner.calls
}

// The environments that would point to a bundle's cell, or be replaced by it.
fn affected_by(bundle: Bundle, replaced: ReplacedPointers) -> List<EnvironmentId> {
  var affected = bundle.holders + replaced.sources
  affected.sort()
  affected.dedup()
  affected
}

// A function calls one or more users of an environment.
type EnvironmentCall { caller: FunctionId, environment: EnvironmentId }

// Lists them by bundle, for the environments that its cell would replace.
fn find_environment_calls(
  program: Program,
  sharing: Sharing,
  bundles: Bundles,
  replacements: Replacements,
) -> SideTable<BundleId, List<EnvironmentCall>> {
  var calls = SideTable<BundleId, List<EnvironmentCall>>.filled(bundles.all, [])
  for caller: FunctionId, function in program.functions {
    for environment in Set.of(function.callees.filter_map(callee => sharing.by_function[callee])) {
      bundle = replacements.bundles[environment] else continue
      calls[bundle].push(EnvironmentCall { caller, environment })
    }
  }

  calls
}

fn loads_of_environments(program: Program, sharing: Sharing, calls: [EnvironmentCall]) -> i128 {
  calls.sum(call => {
    EnvironmentCall { caller, environment } = call
    is_at_hand = sharing.by_function[caller] == environment or environment.maker == caller
    if is_at_hand { i128(0) } else { i128(caller.calls) }
  })
}

// A call loads the pointer to a cell once, however many variables and callees it uses that for.
fn loads_of_cell(
  program: Program,
  sharing: Sharing,
  replacements: Replacements,
  bundle: Bundle,
  calls: [EnvironmentCall],
) -> i128 {
  var users = calls.map(call => call.caller), loads = i128(0)
  for variable in bundle.variables { users.extend(variable.users) }
  users.sort()
  users.dedup()
  for user in users {
    if user == bundle.owner { continue }
    environment =
      sharing.by_function[user] else panic("a function that captures has an environment")
    if not replacements.is_replaceable(environment) { loads += user.calls }
  }

  loads
}

fn total_size(program: Program, bundle: Bundle) -> i128 {
  bundle.variables.sum(variable => i128(variable.size))
}
