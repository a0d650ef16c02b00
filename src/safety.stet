// Checks a finished plan. The check is proved to pass only safe plans, so the planner's choices can
// change without any new proof.
import ./captures { Captures, are_exact, are_in_order, find_captures }
import ./guarantees {
  avoids_finished_frames, has_right_paths, has_right_sizes, can_be_built, can_be_created,
  can_be_filled, has_at_hand, is_handed, has_right_home, records_are_safe, stores_only_at_homes,
  variables_are_safe, is_safe, keeps_only_what_it_needs, leads_to_its_variable, needs_all_of,
  outlasts, points_to, reaches, shares_changing_storage,
}
import ./layout { word_size }
import ./plan { Access, Content, Location, Plan, Record, RecordId }
import ./program { FunctionId, Program, VariableId }

pub fn passes_check(program: Program, plan: Plan) -> Bool {
  claim if result { is_safe(program, plan) }

  if plan.closures.items.size != program.functions.size { return false }
  captures = find_captures(program)
  reached = List.filled_by(program.functions.size, at => list_reached(plan, FunctionId(at)))
  check_paths(program, plan, captures)
    and check_reached(plan, reached)
    and check_frames(program, plan, reached)
    and check_needs(program, plan, captures, reached)
    and check_creators(program, plan, reached)
    and check_homes(program, plan)
    and check_records(program, plan, reached)
}

fn check_paths(program: Program, plan: Plan, captures: Captures) -> Bool {
  proved require are_exact(program, captures), are_in_order(captures.items)
  claim if result {
    every function: FunctionId {
      if Int(function) < plan.closures.items.size { has_right_paths(program, plan, function) }
    }
  }

  for at, closure in plan.closures.items {
    function = FunctionId(at)
    if closure.accesses.map(access => access.variable) != captures[function] { return false }
    if not closure.accesses.all(access => check_access(program, plan, function, access)) {
      return false
    }
  }

  true
}

fn check_access(program: Program, plan: Plan, function: FunctionId, access: Access) -> Bool {
  claim if result { leads_to_its_variable(plan, function, access) }
  claim if result { shares_changing_storage(program, plan, function, access) }

  var record = plan.closures[function].environment else return false
  if access.via is some(via) {
    some(:pointer(target)) = record.layout.slots.get(via)?.content else return false
    record = target
  }

  id = access.variable
  slot = record.layout.slots.get(access.slot) else return false
  match slot.content {
    :storage(stored) => {
      stored == id
        and record.maker == id.owner
        and plan.homes[id] == Location { record, slot: access.slot }
    }
    :copy_of(copied) => copied == id and not id.changes
    :pointer(_) => false
  }
}

// Returns a function's environment and the records that it points to, in order.
fn list_reached(plan: Plan, function: FunctionId) -> List<RecordId> {
  claim every record in result { is_handed(plan, function, record) }

  start = plan.closures[function].environment else return []
  var reached: List<RecordId> = [start]
  for slot in start.layout.slots {
    if slot.content is :pointer(target) { reached.push(target) }
  }

  reached.sort()
  reached
}

// Checks that no chain of pointers, however long, leads out of a function's list.
fn check_reached(plan: Plan, reached: [List<RecordId>]) -> Bool {
  claim if result {
    every function: FunctionId {
      if Int(function) < reached.size { lists_all_reached(plan, function, reached[Int(function)]) }
    }
  }

  for at, records in reached {
    if not is_closed(plan, FunctionId(at), records) { return false }
  }

  true
}

fn is_closed(plan: Plan, function: FunctionId, records: [RecordId]) -> Bool {
  claim if result { lists_all_reached(plan, function, records) }

  environment = plan.closures[function].environment
  if environment is some(start) and not has_sorted(records, start) { return false }
  if not records.all(record => points_only_to(plan, record, records)) { return false }

  prove every hops: u32 {
    every record: RecordId {
      if reaches(plan, function, record, hops) { records.has(record) }
    }
  } by {
    chains_stay_inside(plan, function, records, hops)
  }

  true
}

fn points_only_to(plan: Plan, source: RecordId, records: [RecordId]) -> Bool {
  claim every target: RecordId {
    if result and points_to(plan, source, target) { records.has(target) }
  }

  source.layout.slots.all(slot => match slot.content {
    :storage(_) | :copy_of(_) => true
    :pointer(target) => has_sorted(records, target)
  })
}

// A function's records have to be made by its parent, or be handed down through the parent's own
// environment. So a record on the stack is safe if it's never handed to a function that escapes.
fn check_frames(program: Program, plan: Plan, reached: [List<RecordId>]) -> Bool {
  claim if result {
    every function: FunctionId {
      if Int(function) < reached.size {
        every record in reached[Int(function)] { outlasts(program, plan, record, function) }
      }
    }
  }

  for at, records in reached {
    invariant every function: FunctionId {
      if Int(function) < at {
        every record in reached[Int(function)] { outlasts(program, plan, record, function) }
      }
    }

    id = FunctionId(at)
    for record in records {
      parent = id.parent else return false
      if record.maker != parent and not has_sorted(reached[Int(parent)], record) { return false }
      if record.region is :stack and id.escapes { return false }
    }
  }

  true
}

fn check_needs(
  program: Program,
  plan: Plan,
  captures: Captures,
  reached: [List<RecordId>],
) -> Bool {
  proved require are_exact(program, captures)
  claim if result {
    every function: FunctionId {
      if Int(function) < reached.size {
        every record in reached[Int(function)] { needs_all_of(program, plan, function, record) }
      }
    }
  }

  for at, records in reached {
    captured = captures[FunctionId(at)]
    if not records.all(record => holds_only(plan, record, captured)) { return false }
  }

  true
}

fn holds_only(plan: Plan, record: RecordId, variables: [VariableId]) -> Bool {
  record.layout.slots.all(slot => match slot.content {
    :storage(variable) | :copy_of(variable) => has_sorted(variables, variable)
    :pointer(_) => true
  })
}

fn check_creators(program: Program, plan: Plan, reached: [List<RecordId>]) -> Bool {
  proved require lists_only_handed(plan, reached)
  claim if result {
    every function: FunctionId {
      if Int(function) < plan.closures.items.size { can_be_created(program, plan, function) }
    }
  }

  for at, closure in plan.closures.items {
    environment = closure.environment else continue
    parent = program.functions[at].parent else return false
    if not is_at_hand(plan, reached, parent, environment) { return false }
  }

  true
}

fn is_at_hand(
  plan: Plan,
  reached: [List<RecordId>],
  function: FunctionId,
  record: RecordId,
) -> Bool {
  proved require lists_only_handed(plan, reached)
  claim if result { has_at_hand(plan, function, record) }

  record.maker == function or has_sorted(reached[Int(function)], record)
}

fn check_homes(program: Program, plan: Plan) -> Bool {
  claim if result { variables_are_safe(program, plan) }

  if plan.homes.items.size != program.variables.size { return false }
  for id: VariableId, _ in program.variables {
    if not check_home(program, plan, id) { return false }
  }

  true
}

fn check_home(program: Program, plan: Plan, id: VariableId) -> Bool {
  claim result == has_right_home(program, plan, id)

  variable = program.variables[id]
  home = plan.homes[id] else return true
  home.record.layout.slots.get(home.slot)?.content == Content.storage(id)
    and home.record.maker == variable.owner
    and variable.users.any(user => user != variable.owner)
}

fn check_records(program: Program, plan: Plan, reached: [List<RecordId>]) -> Bool {
  proved require lists_only_handed(plan, reached)
  claim if result { records_are_safe(program, plan) }

  for id: RecordId, record in plan.records {
    if not check_sizes(program, record) or not check_storage(plan, id) { return false }
    if Int(record.maker) >= program.functions.size { return false }
    if not record.layout.slots.all(slot => check_source(program, plan, reached, id, slot.content)) {
      return false
    }
  }

  true
}

// Checks that a record's maker can get what goes in one of its slots.
fn check_source(
  program: Program,
  plan: Plan,
  reached: [List<RecordId>],
  record: RecordId,
  content: Content,
) -> Bool {
  proved require lists_only_handed(plan, reached)
  claim if result { can_be_filled(program, plan, record, content) }

  maker = record.maker
  match content {
    :storage(variable) => variable.owner == maker
    :copy_of(variable) => {
      if record.kind is :cell or variable.changes { return false }
      if variable.owner != maker { return plan.closures[maker].access_to(variable) is not none }
      if plan.homes[variable] is some(home) { home.record < record } else { true }
    }
    :pointer(target) => {
      record.kind is :environment and target < record and is_at_hand(plan, reached, maker, target)
    }
  }
}

fn check_storage(plan: Plan, record: RecordId) -> Bool {
  claim if result { stores_only_at_homes(plan, record) }

  for at, slot in record.layout.slots {
    :storage(variable) = slot.content else continue
    if plan.homes[variable] != Location { record, slot: u32(at) } { return false }
  }

  true
}

fn check_sizes(program: Program, record: Record) -> Bool {
  claim result == has_right_sizes(program, record)

  record.layout.slots.all(slot => match slot.content {
    :storage(variable) | :copy_of(variable) => slot.size == variable.size
    :pointer(_) => slot.size == word_size
  })
}

// If the items aren't sorted it may miss one, which can only make the check refuse a plan.
fn has_sorted<T: Ordered + Equal + Copy>(items: [T], wanted: T) -> Bool {
  claim if result { items.has(wanted) }

  at = items.partition_point(item => item < wanted)
  at < items.size and items[at] == wanted
}

spec fn lists_all_reached(plan: Plan, function: FunctionId, records: [RecordId]) -> Bool {
  every record: RecordId {
    every hops: u32 {
      if reaches(plan, function, record, hops) { records.has(record) }
    }
  }
}

spec fn lists_only_handed(plan: Plan, reached: [List<RecordId>]) -> Bool {
  every function: FunctionId {
    if Int(function) < reached.size {
      every record in reached[Int(function)] { is_handed(plan, function, record) }
    }
  }
}

proof fn chains_stay_inside(plan: Plan, function: FunctionId, records: [RecordId], hops: Int) {
  require every start: RecordId {
    if reaches(plan, function, start, 0) { records.has(start) }
  }

  require every source in records {
    every target: RecordId {
      if points_to(plan, source, target) { records.has(target) }
    }
  }

  decreases hops
  claim every record: RecordId {
    if reaches(plan, function, record, hops) { records.has(record) }
  }

  if hops > 0 { chains_stay_inside(plan, function, records, hops - 1) }
}
