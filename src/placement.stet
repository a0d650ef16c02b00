// Decides whether each bundle goes into its environments, or into a cell that they point to.
// One bundle's cost doesn't depend on where the others go, apart from the padding at the end of a
// record, which is left out here. So choosing for each in turn finds the cheapest combination.
import ./bundles { Bundle, BundleId, Bundles }
import ./layout { heap_header_size, word_size }
import ./program { FunctionId, Program }
import ./sharing { Sharing }

pub type Placement = in_environments | in_cell
pub type Placements = SideTable<BundleId, Placement>

// `load_cost` is how many allocated bytes are as bad as one extra load.
pub fn place_bundles(
  program: Program,
  sharing: Sharing,
  bundles: Bundles,
  load_cost: u32,
) -> Placements {
  Placements.filled_by(bundles.all, bundle => {
    loads = extra_loads(program, sharing, bundles, bundle)
    choose(
      changes: bundle.variables.any(variable => variable.changes),
      holder_count: bundle.holders.size,
      copy_cost: bytes_in_environments(program, sharing, bundles, bundle),
      cell_cost: bytes_in_cell(program, sharing, bundles, bundle) + loads * load_cost,
    )
  })
}

fn choose(changes: Bool, holder_count: Size, copy_cost: i128, cell_cost: i128) -> Placement {
  // However cheap it would be, a changing variable is never put in two places.
  claim if changes and result is :in_environments { holder_count <= 1 }

  if (changes and holder_count > 1) or cell_cost < copy_cost { :in_cell } else { :in_environments }
}

fn bytes_in_environments(
  program: Program,
  sharing: Sharing,
  bundles: Bundles,
  bundle: Bundle,
) -> i128 {
  size = total_size(program, bundle)
  bundle.holders.sum(holder => {
    // An environment that holds other bundles pays for its header either way.
    header = if holder.escapes and bundles.is_single(holder) { heap_header_size } else { 0 }
    (size + header) * holder.maker.calls
  })
}

fn bytes_in_cell(program: Program, sharing: Sharing, bundles: Bundles, bundle: Bundle) -> i128 {
  pointers = bundle.holders.sum(holder => {
    if bundles.is_single(holder) { i128(0) } else { i128(holder.maker.calls) * word_size }
  })

  // A cell on the stack is just the part of the frame that the variables would have had anyway.
  if not bundle.escapes { return pointers }
  pointers + (total_size(program, bundle) + heap_header_size) * bundle.owner.calls
}

// A call loads the pointer to a cell once, however many of the cell's variables it uses.
fn extra_loads(program: Program, sharing: Sharing, bundles: Bundles, bundle: Bundle) -> i128 {
  var users = List<FunctionId>(), loads = i128(0)
  for variable in bundle.variables { users.extend(variable.users) }
  users.sort()
  users.dedup()
  for user in users {
    if user == bundle.owner { continue }
    environment =
      sharing.by_function[user] else panic("a function that captures has an environment")
    if not bundles.is_single(environment) { loads += user.calls }
  }

  loads
}

fn total_size(program: Program, bundle: Bundle) -> i128 {
  bundle.variables.sum(variable => i128(variable.size))
}
