// Prints a plan. README.md explains the notation.
import ./estimate { bytes_each, estimate, total_bytes }
import ./guarantees { is_safe }
import ./plan { Access, Closure, Content, Handover, Plan, RecordId, Region }
import ./program { FunctionId, Program, VariableId }

// Passes the text to `add` in pieces, since it can be far larger than the description.
pub fn write_report<E>(program: Program, plan: Plan, add: fn([u8]) fails E) {
  proved require is_safe(program, plan)

  names = name_everything(program, plan)
  add("variables\n")
  write_variables(program, plan, names, add)
  add("\nlayouts\n")
  write_layouts(program, plan, names, add)
  add("\npaths\n")
  write_paths(program, plan, names, add)
  add("\nestimate\n")
  write_estimate(program, plan, names, add)
}

type Names { variables: SideTable<VariableId, Text>, records: SideTable<RecordId, Text> }

fn name_everything(program: Program, plan: Plan) -> Names {
  var records = SideTable<RecordId, Text>(), cells = 0, environments = 0
  for record in plan.records {
    match record.kind {
      :cell => {
        cells += 1
        records.push("cell{cells}")
      }
      :environment => {
        environments += 1
        records.push("env{environments}")
      }
    }
  }

  variables = program.variables.map(variable => "{variable.owner.name}.{variable.name}")
  Names { variables: SideTable { items: variables }, records }
}

fn write_variables<E>(program: Program, plan: Plan, names: Names, add: fn([u8]) fails E) {
  for id: VariableId, variable in program.variables {
    nature = if variable.changes { "changing" } else { "constant" }
    decision = describe_decision(program, plan, names, id)
    add("  {names.variables[id]}: {bytes(variable.size)}, {nature}, {decision}\n")
  }
}

fn describe_decision(program: Program, plan: Plan, names: Names, id: VariableId) -> Text {
  home = plan.homes[id] else {
    return if id.users.all(user => user == id.owner) { "not captured" } else { "copied" }
  }

  record = names.records[home.record]
  match (home.record.kind, home.record.region) {
    (:cell, :heap) => "boxed in {record}"
    (:cell, :stack) => "lent from the frame in {record}"
    (:environment, :heap | :stack) => "moved into {record}"
    (_, :by_value) => panic("no variable is stored in a record that's by value")
  }
}

fn write_layouts<E>(program: Program, plan: Plan, names: Names, add: fn([u8]) fails E) {
  for id: RecordId, record in plan.records {
    (size, region) = (bytes(record.layout.size), describe_region(record.region))
    add("  {names.records[id]}: {size} {region}, made by {record.maker.name}\n")
    for slot in record.layout.slots {
      match slot.content {
        :storage(variable) => add("    +{slot.offset} {names.variables[variable]}\n")
        :copy_of(variable) => add("    +{slot.offset} copy of {names.variables[variable]}\n")
        :pointer(target) if target.region is :by_value => {
          add("    +{slot.offset} value of {names.records[target]}\n")
        }
        :pointer(target) => add("    +{slot.offset} pointer to {names.records[target]}\n")
      }
    }
  }
}

table describe_region(region: Region) -> Str {
  :stack    => "on the stack"
  :heap     => "on the heap"
  :by_value => "by value"
}

fn write_paths<E>(program: Program, plan: Plan, names: Names, add: fn([u8]) fails E) {
  var owned = SideTable<FunctionId, List<VariableId>>.filled(program.functions, [])
  for id: VariableId, variable in program.variables { owned[variable.owner].push(id) }

  for id: FunctionId, function in program.functions {
    closure = plan.closures[id]
    if closure.environment is some(environment) {
      add("  {function.name}: uses {names.records[environment]}\n")
      for access in closure.accesses {
        add("    {names.variables[access.variable]} at {address(plan, environment, access)}\n")
      }
    } else {
      add("  {function.name}: no environment\n")
    }

    for variable in owned[id] {
      name = names.variables[variable]
      if plan.homes[variable] is some(home) {
        offset = home.record.layout.slots[home.slot].offset
        add("    {name} at {names.records[home.record]}+{offset}\n")
      } else {
        add("    {name} is local\n")
      }
    }

    for call in closure.calls {
      add(
        "    calls {call.callee.name} with {describe_handover(plan, names, closure, call.handover)}\n"
      )
    }
  }
}

fn address(plan: Plan, environment: RecordId, access: Access) -> Text {
  slots = environment.layout.slots
  via = access.via else return "env+{slots[access.slot].offset}"
  :pointer(cell) = slots[via].content else panic("a path goes through a pointer")
  "[env+{slots[via].offset}]+{cell.layout.slots[access.slot].offset}"
}

fn describe_handover(plan: Plan, names: Names, caller: Closure, handover: Handover) -> Text {
  match handover {
    :nothing => "nothing"
    :own => "env"
    :made(record) => names.records[record]
    :loaded(slot) => {
      environment = caller.environment else panic("a pointer is loaded from an environment")
      "[env+{environment.layout.slots[slot].offset}]"
    }
  }
}

fn write_estimate<E>(program: Program, plan: Plan, names: Names, add: fn([u8]) fails E) {
  proved require is_safe(program, plan)

  for id: RecordId, record in plan.records {
    total = bytes(total_bytes(program, record))
    add("  {names.records[id]}: {record.maker.calls} x {bytes_each(record)} = {total}\n")
  }

  totals = estimate(program, plan)
  add("  heap bytes: {totals.heap_bytes}\n")
  add("  heap allocations: {totals.heap_allocations}\n")
  add("  stack bytes: {totals.stack_bytes}\n")
  add("  extra loads: {totals.extra_loads}\n")
}

fn bytes(count: i128) -> Text {
  if count == 1 { "1 byte" } else { "{count} bytes" }
}
