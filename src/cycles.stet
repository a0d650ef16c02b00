// Finds the cycles of outside callees. The functions in one all need the same variables, so one of
// them, its leader, can stand for the rest. They're siblings, since no outside callee is nested
// deeper than its caller.
import graph { Graph }
import ./calls { OutsideCall, find_sibling_calls }
import ./program {
  FunctionId, Program, VariableId, is_needed, is_outside_callee, outside_callee_passes_it,
}

pub data Cycles {
  leaders: SideTable<FunctionId, FunctionId>,  // A function that's in no cycle leads itself.
  ranks: SideTable<FunctionId, u32>,  // Among siblings, an outside callee's cycle has a lower one.
}

pub spec fn are_led_rightly(program: Program, cycles: Cycles) -> Bool {
  every function: FunctionId {
    every id: VariableId {
      if cycles.leaders.get(function) is some(leader) {
        is_needed(program, function, id) == is_needed(program, leader, id)
      }
    }
  }
}

pub fn find_cycles(program: Program) -> Cycles {
  claim are_led_rightly(program, result)

  var calls = find_sibling_calls(program)
  if calls.is_empty() {
    own = List.filled_by(program.functions.size, at => FunctionId(at))
    return Cycles {
      leaders: SideTable { items: own },
      ranks: SideTable.filled(program.functions, 0),
    }
  }

  edges = calls.map(call => (Int(call.function), Int(call.callee)))
  callees = Graph.from_edges(program.functions.size, edges) else panic("the calls fit a graph")
  components = callees.strongly_connected_components()
  leaders = SideTable<FunctionId, FunctionId> {
    items: List.filled_by(program.functions.size, at => FunctionId(components.root_of(at))),
  }

  // The check of a plan relies on the cycles, and the library's search for them isn't proved.
  calls.retain(call => leaders[call.function] == leaders[call.callee])
  proof outside_callees_pass_on(program)
  if not spreads_from_leaders(program, leaders, calls, :to_callers)
      or not spreads_from_leaders(program, leaders, calls, :to_callees) {
    panic("a function and its leader reach each other")
  }

  Cycles { leaders, ranks: SideTable { items: components.labels } }
}

type Direction = to_callers | to_callees

// Whether each function is reached from its leader, by following calls in one direction.
fn spreads_from_leaders(
  program: Program,
  leaders: SideTable<FunctionId, FunctionId>,
  calls: [OutsideCall],
  direction: Direction,
) -> Bool {
  proved require every call in calls { passes_on(program, call.callee, call.function) }
  claim if result {
    every function: FunctionId {
      if leaders.get(function) is some(leader) { leads_to(program, leader, function, direction) }
    }
  }

  steps = list_steps(program, calls, direction)
  var is_reached = SideTable<FunctionId, Bool>.filled(leaders.items, false)
  var pending = List<FunctionId>()
  for leader in leaders.items {
    pending.push(leader)
    while pending.pop() is some(function) {
      invariant are_reached_rightly(program, leaders, is_reached, direction)
      invariant every each in pending { leads_to(program, leader, each, direction) }

      if leaders[function] != leader or is_reached[function] { continue }
      is_reached[function] = true
      pending.extend(steps[function])
    }
  }

  is_reached.items.all(flag => flag)
}

fn list_steps(
  program: Program,
  calls: [OutsideCall],
  direction: Direction,
) -> SideTable<FunctionId, List<FunctionId>> {
  proved require every call in calls { passes_on(program, call.callee, call.function) }
  claim every source: FunctionId {
    if result.get(source) is some(targets) {
      every target in targets { leads_to(program, source, target, direction) }
    }
  }

  var steps = SideTable<FunctionId, List<FunctionId>>.filled(program.functions, [])
  for call in calls {
    match direction {
      :to_callers => steps[call.callee].push(call.function)
      :to_callees => steps[call.function].push(call.callee)
    }
  }

  steps
}

spec fn are_reached_rightly(
  program: Program,
  leaders: SideTable<FunctionId, FunctionId>,
  is_reached: SideTable<FunctionId, Bool>,
  direction: Direction,
) -> Bool {
  every function: FunctionId {
    if is_reached.get(function) == true and leaders.get(function) is some(leader) {
      leads_to(program, leader, function, direction)
    }
  }
}

spec fn leads_to(
  program: Program,
  source: FunctionId,
  target: FunctionId,
  direction: Direction,
) -> Bool {
  match direction {
    :to_callers => passes_on(program, source, target)
    :to_callees => passes_on(program, target, source)
  }
}

spec fn passes_on(program: Program, callee: FunctionId, caller: FunctionId) -> Bool {
  every id: VariableId {
    if is_needed(program, callee, id) { is_needed(program, caller, id) }
  }
}

proof fn outside_callees_pass_on(program: Program) {
  claim every function: FunctionId {
    every callee: FunctionId {
      every id: VariableId {
        if is_outside_callee(program, function, callee) and is_needed(program, callee, id) {
          is_needed(program, function, id)
        }
      }
    }
  } by {
    outside_callee_passes_it(program, id, function, callee)
  }
}
