// Builds the cells and the environments that the choices call for.
import ./bundles { Bundle, BundleId, Bundles }
import ./choices { Choices }
import ./layout { Layout, pack, word_size }
import ./order { order_environments }
import ./plan { Content, Record, RecordId, Region }
import ./program { FunctionId, Program }
import ./sharing { Environment, EnvironmentId, Sharing }

pub data Records {
  all: List<Record>,  // The cells come first.
  by_environment: EnvironmentRecords,
}

// The record that a function uses as its environment.
pub fn Records.used_by(self, sharing: Sharing, function: FunctionId) -> RecordId? {
  @by_environment[try sharing.by_function[function]]
}

pub fn build_records(program: Program, choices: Choices) -> Records {
  claim every record in result.all { record.region is not :by_value }

  var all = List<Record>()
  cells = add_cells(program, choices, edit all)
  by_environment = add_environments(program, choices, cells, edit all)
  Records { all, by_environment }
}

// Each bundle's cell. It's none for one that goes into its environments.
type Cells = SideTable<BundleId, RecordId?>

fn add_cells(program: Program, choices: Choices, edit records: List<Record>) -> Cells {
  proved require every record in records { record.region is not :by_value }
  claim every record in records { record.region is not :by_value }

  var cells = Cells.filled(choices.bundles.all, none)
  for id: BundleId, bundle in choices.bundles.all {
    if choices.placements[id] is :in_cell {
      cells[id] = RecordId(records.size)
      records.push(cell_record(program, bundle))
    }
  }

  cells
}

fn cell_record(program: Program, bundle: Bundle) -> Record {
  layout = lay_out(program, bundle.variables.map(variable => Content.storage(variable)))
  Record { kind: :cell, maker: bundle.owner, region: region_for(bundle.escapes), layout }
}

// Each environment's record. It has one from the start if a cell replaces it, and else once it's
// built.
pub type EnvironmentRecords = SideTable<EnvironmentId, RecordId?>

fn add_environments(
  program: Program,
  choices: Choices,
  cells: Cells,
  edit records: List<Record>,
) -> EnvironmentRecords {
  proved require every record in records { record.region is not :by_value }
  claim every record in records { record.region is not :by_value }

  var built = EnvironmentRecords.filled_by(choices.replacements.bundles.items, id => cells[try id])
  targets = choices.pointers.list_targets(choices.sharing, id => built[id] is none)
  cell_targets = find_cell_targets(choices, cells)
  for id in order_environments(choices.sharing, targets) {
    if built[id] is not none { continue }
    built_targets = targets[id].map(target => built[target] else panic("a target is built first"))
    var contents = held_contents(program, choices.bundles, cells, id)
    add_pointers(edit contents, cell_targets[id] + built_targets)
    built[id] = RecordId(records.size)
    records.push(environment_record(program, choices.sharing.environments[id], contents))
  }

  built
}

// The cells that each environment points to in place of the environments that they replace.
fn find_cell_targets(choices: Choices, cells: Cells) -> SideTable<EnvironmentId, List<RecordId>> {
  var targets = SideTable<EnvironmentId, List<RecordId>>.filled(choices.sharing.environments, [])
  for id: BundleId, _ in choices.bundles.all {
    cell = cells[id] else continue
    for source in choices.replacements.pointers[id].sources { targets[source].push(cell) }
  }

  targets
}

// What an environment has for the bundles that it holds.
fn held_contents(
  program: Program,
  bundles: Bundles,
  cells: Cells,
  environment: EnvironmentId,
) -> List<Content> {
  var contents = List<Content>()
  for bundle in bundles.by_environment[environment] {
    if cells[bundle] is some(cell) {
      contents.push(:pointer(cell))
      continue
    }

    // A changing variable has no cell only if this is the one environment that holds it.
    for variable in bundle.variables {
      contents.push(if variable.changes { :storage(variable) } else { :copy_of(variable) })
    }
  }

  contents
}

// Adds a pointer to each of these records that has none yet, in the order of the records.
fn add_pointers(edit contents: List<Content>, targets: [RecordId]) {
  if targets.is_empty() { return }
  var present = Set.of(contents)
  for target in targets.sorted() {
    if present.add(:pointer(target)) { contents.push(:pointer(target)) }
  }
}

fn environment_record(
  program: Program,
  environment: Environment,
  take contents: List<Content>,
) -> Record {
  region = region_for(environment.escapes)
  Record {
    kind: :environment,
    maker: environment.maker,
    region,
    layout: lay_out(program, contents),
  }
}

fn region_for(escapes: Bool) -> Region {
  if escapes { :heap } else { :stack }
}

fn lay_out(program: Program, take contents: List<Content>) -> Layout<Content> {
  pack(contents, content => match content {
    :storage(variable) | :copy_of(variable) => variable.size
    :pointer(_) => word_size
  })
}
