// Checks a finished plan. The check is proved to pass only safe plans, so the planner's choices can
// change without any new proof. The two parts that follow chains of pointers are in frames.stet and
// kept_alive.stet.
import ./captures { Captures, are_exact, are_in_order, find_captures }
import ./frames { check_frames }
import ./guarantees {
  can_all_be_created, can_be_filled, hands_over_its_record, has_at_hand, has_right_calls,
  has_right_home, has_right_paths, has_right_sizes, is_safe, leads_to_its_variable, points_to,
  records_are_safe, shares_changing_storage, stores_only_at_homes, variables_are_safe,
}
import ./kept_alive { check_kept_alive }
import ./layout { word_size }
import ./needs { Needs, are_all_needed }
import ./plan { Access, Call, Content, Location, Plan, Record, RecordId }
import ./program { FunctionId, Program, VariableId }

pub fn passes_check(program: Program, needs: Needs, plan: Plan) -> Bool {
  proved require are_all_needed(program, needs)
  claim if result { is_safe(program, plan) }

  if plan.closures.items.size != program.functions.size { return false }
  captures = find_captures(program)
  targets = List.filled_by(plan.records.size, at => list_targets(plan, RecordId(at)))
  check_paths(program, plan, captures)
    and check_calls(program, plan)
    and check_creators(program, plan, targets)
    and check_homes(program, plan)
    and check_records(program, plan, targets)
    and check_frames(program, plan)
    and check_kept_alive(program, plan, needs)
}

fn check_paths(program: Program, plan: Plan, captures: Captures) -> Bool {
  proved require are_exact(program, captures), are_in_order(captures.items)
  claim if result {
    every function: FunctionId {
      if Int(function) < plan.closures.items.size { has_right_paths(program, plan, function) }
    }
  }

  for at, closure in plan.closures.items {
    function = FunctionId(at)
    if closure.accesses.map(access => access.variable) != captures[function] { return false }
    if not closure.accesses.all(access => check_access(program, plan, function, access)) {
      return false
    }
  }

  true
}

fn check_access(program: Program, plan: Plan, function: FunctionId, access: Access) -> Bool {
  claim if result { leads_to_its_variable(plan, function, access) }
  claim if result { shares_changing_storage(program, plan, function, access) }

  var record = plan.closures[function].environment else return false
  if access.via is some(via) {
    some(:pointer(target)) = record.layout.slots.get(via)?.content else return false
    if target.region is :by_value { return false }
    record = target
  }

  id = access.variable
  slot = record.layout.slots.get(access.slot) else return false
  match slot.content {
    :storage(stored) => {
      stored == id
        and record.maker == id.owner
        and plan.homes[id] == Location { record, slot: access.slot }
    }
    :copy_of(copied) => copied == id and not id.changes
    :pointer(_) => false
  }
}

fn check_calls(program: Program, plan: Plan) -> Bool {
  claim if result {
    every function: FunctionId {
      if Int(function) < program.functions.size { has_right_calls(program, plan, function) }
    }
  }

  for id: FunctionId, function in program.functions {
    calls = plan.closures[id].calls
    if calls.map(call => call.callee) != function.callees { return false }
    if not calls.all(call => check_call(plan, id, call)) { return false }
  }

  true
}

fn check_call(plan: Plan, caller: FunctionId, call: Call) -> Bool {
  claim if result { hands_over_its_record(plan, caller, call) }

  (own, wanted) = (plan.closures[caller].environment, plan.closures[call.callee].environment)
  match call.handover {
    :nothing => wanted is none
    :own => wanted is not none and wanted == own
    :made(record) => wanted == record and record.maker == caller
    :loaded(slot) => {
      environment = own else return false
      environment.layout.slots.get(slot)?.content is some(:pointer(target)) and wanted == target
    }
  }
}

// Returns the records that one points to, in order.
fn list_targets(plan: Plan, source: RecordId) -> List<RecordId> {
  claim every target in result { points_to(plan, source, target) }

  var targets = List<RecordId>()
  for slot in source.layout.slots {
    if slot.content is :pointer(target) { targets.push(target) }
  }

  targets.sort()
  targets
}

spec fn lists_only_targets(plan: Plan, targets: [List<RecordId>]) -> Bool {
  every source: RecordId {
    if Int(source) < targets.size {
      every target in targets[Int(source)] { points_to(plan, source, target) }
    }
  }
}

fn check_creators(program: Program, plan: Plan, targets: [List<RecordId>]) -> Bool {
  proved require lists_only_targets(plan, targets)
  claim if result { can_all_be_created(program, plan) }

  for at, closure in plan.closures.items {
    environment = closure.environment else continue
    parent = program.functions[at].parent else return false
    if not is_at_hand(plan, targets, parent, environment) { return false }
  }

  true
}

fn is_at_hand(
  plan: Plan,
  targets: [List<RecordId>],
  function: FunctionId,
  record: RecordId,
) -> Bool {
  proved require lists_only_targets(plan, targets)
  claim if result { has_at_hand(plan, function, record) }

  if record.maker == function { return true }
  environment = plan.closures[function].environment else return false
  record == environment or has_sorted(targets[Int(environment)], record)
}

fn check_homes(program: Program, plan: Plan) -> Bool {
  claim if result { variables_are_safe(program, plan) }

  if plan.homes.items.size != program.variables.size { return false }
  for id: VariableId, _ in program.variables {
    if not check_home(program, plan, id) { return false }
  }

  true
}

fn check_home(program: Program, plan: Plan, id: VariableId) -> Bool {
  claim result == has_right_home(program, plan, id)

  variable = program.variables[id]
  home = plan.homes[id] else return true
  home.record.layout.slots.get(home.slot)?.content == Content.storage(id)
    and home.record.maker == variable.owner
    and variable.users.any(user => user != variable.owner)
}

fn check_records(program: Program, plan: Plan, targets: [List<RecordId>]) -> Bool {
  proved require lists_only_targets(plan, targets)
  claim if result { records_are_safe(program, plan) }

  for id: RecordId, record in plan.records {
    if not check_sizes(program, record) or not check_storage(plan, id) { return false }
    if Int(record.maker) >= program.functions.size { return false }
    if record.region is :by_value and not record.can_be_by_value() { return false }
    if not record.layout.slots.all(slot => check_source(program, plan, targets, id, slot.content)) {
      return false
    }
  }

  true
}

// Checks that a record's maker can get what goes in one of its slots.
fn check_source(
  program: Program,
  plan: Plan,
  targets: [List<RecordId>],
  record: RecordId,
  content: Content,
) -> Bool {
  proved require lists_only_targets(plan, targets)
  claim if result { can_be_filled(program, plan, record, content) }

  maker = record.maker
  match content {
    :storage(variable) => variable.owner == maker
    :copy_of(variable) => {
      if record.kind is :cell or variable.changes { return false }
      if variable.owner != maker { return plan.closures[maker].access_to(variable) is not none }
      if plan.homes[variable] is some(home) { home.record < record } else { true }
    }
    :pointer(target) => {
      record.kind is :environment and target < record and is_at_hand(plan, targets, maker, target)
    }
  }
}

fn check_storage(plan: Plan, record: RecordId) -> Bool {
  claim if result { stores_only_at_homes(plan, record) }

  for at, slot in record.layout.slots {
    :storage(variable) = slot.content else continue
    if plan.homes[variable] != Location { record, slot: u32(at) } { return false }
  }

  true
}

fn check_sizes(program: Program, record: Record) -> Bool {
  claim result == has_right_sizes(program, record)

  record.layout.slots.all(slot => match slot.content {
    :storage(variable) | :copy_of(variable) => slot.size == variable.size
    :pointer(_) => slot.size == word_size
  })
}

// If the items aren't sorted it may miss one, which can only make the check refuse a plan.
fn has_sorted<T: Ordered + Equal + Copy>(items: [T], wanted: T) -> Bool {
  claim if result { items.has(wanted) }

  at = items.partition_point(item => item < wanted)
  at < items.size and items[at] == wanted
}
