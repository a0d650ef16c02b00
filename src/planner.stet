// Runs each decision in turn, and builds the records and access paths that follow from them.
import ./bundles { Bundle, BundleId, Bundles, find_bundles }
import ./captures { Captures, find_captures }
import ./guarantees { is_safe }
import ./layout { Layout, pack, word_size }
import ./placement { Placements, place_bundles }
import ./plan { Access, Closure, Content, Location, Plan, Record, RecordId, Region }
import ./program { FunctionId, Program, VariableId }
import ./safety { passes_check }
import ./sharing { EnvironmentId, Sharing, share_environments }

// `load_cost` is how many allocated bytes are as bad as one extra load.
pub fn make_plan(program: Program, load_cost: u32) -> Plan {
  claim is_safe(program, result)

  choices = make_choices(program, load_cost)
  plan = assemble(program, choices.sharing, choices.bundles, choices.placements)
  if not passes_check(program, plan) { panic("the planner made an unsafe plan") }
  plan
}

data Choices { sharing: Sharing, bundles: Bundles, placements: Placements }

// Keeping a child apart from its parent can get a variable boxed, so the sharing is decided again
// once the cells are known.
fn make_choices(program: Program, load_cost: u32) -> Choices {
  captures = find_captures(program)
  first = choices_for(program, captures, share_environments(program, captures), load_cost)
  sharing = share_environments(program, captures, first.boxed_variables())
  if sharing == first.sharing { return first }
  choices_for(program, captures, sharing, load_cost)
}

fn choices_for(
  program: Program,
  captures: Captures,
  take sharing: Sharing,
  load_cost: u32,
) -> Choices {
  bundles = find_bundles(program, captures, sharing)
  placements = place_bundles(program, sharing, bundles, load_cost)
  Choices { sharing, bundles, placements }
}

fn Choices.boxed_variables(self) -> List<VariableId> {
  var boxed = List<VariableId>()
  for id: BundleId, bundle in @bundles.all {
    if @placements[id] is :in_cell and bundle.escapes { boxed.extend(bundle.variables) }
  }

  boxed
}

type Cells = SideTable<BundleId, RecordId?>

fn assemble(program: Program, sharing: Sharing, bundles: Bundles, placements: Placements) -> Plan {
  var records = List<Record>(), cells = Cells.filled(bundles.all, none)
  for id: BundleId, bundle in bundles.all {
    if placements[id] is :in_cell {
      cells[id] = RecordId(records.size)
      records.push(cell_record(program, bundle))
    }
  }

  var environments = SideTable<EnvironmentId, RecordId>()
  for id: EnvironmentId, environment in sharing.environments {
    held = bundles.by_environment[id]
    if bundles.is_single(id) and cells[held[0]] is some(cell) {
      environments.push(cell)
      continue
    }

    environments.push(RecordId(records.size))
    records.push(Record {
      kind: :environment,
      maker: environment.maker,
      region: region_for(environment.escapes),
      layout: lay_out(program, environment_contents(program, bundles, cells, held)),
    })
  }

  closures = SideTable<FunctionId, Closure>.filled_by(sharing.by_function.items, used => {
    id = used else return Closure { environment: none, accesses: [] }
    Closure { environment: environments[id], accesses: find_accesses(records, environments[id]) }
  })

  homes = find_homes(program, records)
  Plan { records, homes, closures }
}

fn cell_record(program: Program, bundle: Bundle) -> Record {
  layout = lay_out(program, bundle.variables.map(variable => Content.storage(variable)))
  Record { kind: :cell, maker: bundle.owner, region: region_for(bundle.escapes), layout }
}

fn environment_contents(
  program: Program,
  bundles: Bundles,
  cells: Cells,
  held: [BundleId],
) -> List<Content> {
  var contents = List<Content>()
  for bundle in held {
    if cells[bundle] is some(cell) {
      contents.push(:pointer(cell))
      continue
    }

    // A changing variable has no cell only if this is the one environment that needs it.
    for variable in bundle.variables {
      contents.push(if variable.changes { :storage(variable) } else { :copy_of(variable) })
    }
  }

  contents
}

fn region_for(escapes: Bool) -> Region {
  if escapes { :heap } else { :stack }
}

fn lay_out(program: Program, take contents: List<Content>) -> Layout<Content> {
  pack(contents, content => match content {
    :storage(variable) | :copy_of(variable) => variable.size
    :pointer(_) => word_size
  })
}

fn find_homes(program: Program, records: [Record]) -> SideTable<VariableId, Location?> {
  var homes = SideTable<VariableId, Location?>.filled(program.variables, none)
  for id, record in records {
    for at, slot in record.layout.slots {
      if slot.content is :storage(variable) {
        homes[variable] = Location { record: RecordId(id), slot: u32(at) }
      }
    }
  }

  homes
}

fn find_accesses(records: [Record], environment: RecordId) -> List<Access> {
  var accesses = List<Access>()
  for at, slot in records[Int(environment)].layout.slots {
    match slot.content {
      :storage(variable) | :copy_of(variable) => {
        accesses.push(Access { variable, via: none, slot: u32(at) })
      }
      :pointer(cell) => for inner_at, inner in records[Int(cell)].layout.slots {
        :storage(variable) = inner.content else panic("a cell holds only variables")
        accesses.push(Access { variable, via: u32(at), slot: u32(inner_at) })
      }
    }
  }

  accesses.sort_by_int(access => Int(access.variable))
  accesses
}
