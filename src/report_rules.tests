// Checks a printed report against the rules in README.md, knowing only its text and the slow model.
import ./model { Model }
import ./printed { Printed, read_report }

// Checks the parts of a report that a run doesn't read, against its layouts and paths.
pub fn check_summaries(model: Model, report: Str) {
  printed = read_report(report)
  expect report.starts_with("variables\n{expected_variables(model, printed)}\nlayouts\n")
  expect report.ends_with("\nestimate\n{expected_estimate(model, printed)}")
  expect printed.functions.keys() == model.functions.keys()
  for name, function in printed.functions {
    expect Set.of(function.paths.keys())
      == model.free_variables(name).union(Set.of(model.declared_by(name)))
    expect function.calls.map(call => call.0)
      == model.functions.keys().filter(callee => model.functions[name].callees.has(callee))
  }
}

// Checks who shares each record, what it points to and its place, against the rules in README.md.
pub fn check_layouts(model: Model, report: Str) {
  (printed, needs) = (read_report(report), model.needs())
  for name, function in printed.functions {
    expect (function.environment is none) == needs[name].is_empty()
    for sibling in model.children(model.functions[name].parent) {
      expect (printed.functions[sibling].environment == function.environment)
        == (needs[sibling] == needs[name])
    }
  }

  for name, _ in printed.records {
    if name.starts_with("env") { check_pointers(model, printed, name) }
  }

  check_order(printed)
}

fn check_order(printed: Printed) {
  cells = printed.records.keys().filter(name => name.starts_with("cell"))
  used = Set.of(printed.functions.values().filter_map(function => function.environment))
  by_first_user = used.keys().filter(name => name.starts_with("env"))
  var environments = List<Text>()
  for name in by_first_user {
    add_after_targets(printed, by_first_user, name, edit environments)
  }

  expect printed.records.keys() == cells + environments
  expect environments == List.filled_by(environments.size, at => "env{at + 1}")
}

fn add_after_targets(printed: Printed, by_first_user: [Text], name: Text, edit order: List<Text>) {
  if order.has(name) { return }
  for target in by_first_user {
    if printed.records[name].slots.any(slot => slot.name == target) {
      add_after_targets(printed, by_first_user, target, edit order)
    }
  }

  order.push(name)
}

fn check_pointers(model: Model, printed: Printed, environment: Text) {
  users =
    printed.functions.keys().filter(name => printed.functions[name].environment == environment)
  captured = users.flat_map(user => model.free_variables(user).keys())
  callees = users.flat_map(user => model.outside_callees(user))
  others = printed.records.keys().filter(name => name != environment)
  cells = others.filter(name => {
    name.starts_with("cell") and captured.has(printed.records[name].slots[0].name)
  })

  for_callees = others.filter(name => {
    not cells.has(name) and callees.any(callee => printed.functions[callee].environment == name)
  })

  slots = printed.records[environment].slots
  aligned = slots.filter(slot => slot.has_record() or model.variables[slot.name].size % 8 == 0)
  expect aligned.last_items(for_callees.size).map(slot => slot.name) == for_callees
  expect slots.filter(slot => slot.has_record()).map(slot => slot.name).sorted()
    == (cells + for_callees).sorted()
  expect slots.all(slot => slot.has_record() or captured.has(slot.name))
  expect slots.size > 1 or not slots[0].has_record()
}

fn expected_variables(model: Model, printed: Printed) -> Text {
  var text = ""
  for name, variable in model.variables {
    nature = if variable.changes { "changing" } else { "constant" }
    text.add("  {name}: {bytes(variable.size)}, {nature}, {decision_for(printed, name)}\n")
  }

  text
}

fn decision_for(printed: Printed, variable: Str) -> Text {
  for name, record in printed.records {
    slot = record.slots.first_where(each => each.name == variable) else continue
    if slot.kind is :copy_of { return "copied" }
    if name.starts_with("env") { return "moved into {name}" }
    return if record.region is :heap { "boxed in {name}" } else { "lent from the frame in {name}" }
  }

  "not captured"
}

fn expected_estimate(model: Model, printed: Printed) -> Text {
  var text = "", heap = i128(0), allocations = i128(0), stack = i128(0)
  for name, record in printed.records {
    calls = model.functions[record.maker].calls
    var size = record.size
    if record.region is :heap { size += 8 } else if name.starts_with("cell") { size = 0 }
    if record.region is :by_value { size = 0 }
    text.add("  {name}: {calls} x {size} = {bytes(calls * size)}\n")
    if record.region is :heap {
      heap += calls * size
      allocations += calls
    } else {
      stack += calls * size
    }
  }

  text
    + "  heap bytes: {heap}\n  heap allocations: {allocations}\n"
    + "  stack bytes: {stack}\n  extra loads: {expected_loads(model, printed)}\n"
}

fn expected_loads(model: Model, printed: Printed) -> i128 {
  var loads = i128(0)
  for name, function in model.functions {
    var pointers = Set<Text>()
    for variable in function.uses {
      path = printed.functions[name].paths[variable]
      if path.starts_with("[") { pointers.add(path.cut(']').0) }
    }

    for (_, handed) in printed.functions[name].calls {
      if handed.starts_with("[") { pointers.add(handed.cut(']').0) }
    }

    loads += function.calls * pointers.size
  }

  loads
}

fn bytes(count: i128) -> Text { "{count} byte{if count == 1 { "" } else { "s" }}" }
