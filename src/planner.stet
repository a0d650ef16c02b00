// Runs each decision in turn, and builds the records and access paths that follow from them.
import ./captures { Captures, find_captures }
import ./choices { Choices, make_choices }
import ./guarantees { is_safe }
import ./needs { Needs, find_needs }
import ./plan { Access, Call, Closure, Content, Handover, Location, Plan, Record, RecordId }
import ./program { FunctionId, Program, VariableId }
import ./records { build_records }
import ./safety { passes_check }
import ./savings { costs_no_more, differs_by_value, words_cost_no_more }
import ./sharing { Sharing }

// `load_cost` is how many allocated bytes are as bad as one extra load. No choice depends on
// `by_value`, which only changes where the finished records are.
pub fn make_plan(program: Program, load_cost: u32, by_value: Bool = false) -> Plan {
  claim is_safe(program, result)
  claim if by_value {
    differs_by_value(draft_plan(program, find_needs(program), load_cost), result)
      and costs_no_more(program, draft_plan(program, find_needs(program), load_cost), result)
  } else {
    result == draft_plan(program, find_needs(program), load_cost)
  }

  needs = find_needs(program)
  var plan = draft_plan(program, needs, load_cost)
  if by_value {
    spec usual = plan
    pass_by_value(edit plan)
    proof words_cost_no_more(program, usual, plan)
  }

  if not passes_check(program, needs, plan) { panic("the planner made an unsafe plan") }
  plan
}

// The plan without `--by-value`, before it's checked.
fn draft_plan(program: Program, needs: Needs, load_cost: u32) -> Plan {
  claim every record in result.records { record.region is not :by_value }

  captures = find_captures(program)
  choices = make_choices(program, captures, needs, load_cost)
  assemble(program, captures, choices)
}

fn pass_by_value(edit plan: Plan) {
  claim differs_by_value(old plan, plan)

  for edit record in plan.records {
    if record.can_be_by_value() { record.region = :by_value }
  }
}

fn assemble(program: Program, captures: Captures, choices: Choices) -> Plan {
  claim every record in result.records { record.region is not :by_value }

  records = build_records(program, choices)
  homes = find_homes(program, records.all)
  closures = SideTable<FunctionId, Closure>.filled_by(records.by_function.items, environment => {
    Closure { environment, accesses: [] }
  })

  var plan = Plan { records: records.all, homes, closures }
  add_paths(program, captures, choices.sharing, edit plan)
  plan
}

fn find_homes(program: Program, records: [Record]) -> SideTable<VariableId, Location?> {
  var homes = SideTable<VariableId, Location?>.filled(program.variables, none)
  for id, record in records {
    for at, slot in record.layout.slots {
      if slot.content is :storage(variable) {
        homes[variable] = Location { record: RecordId(id), slot: u32(at) }
      }
    }
  }

  homes
}

// Where each content is in one environment.
type Slots = Map<Content, u32>

// This goes an environment at a time, so that each is only read once, however many users it has.
fn add_paths(program: Program, captures: Captures, sharing: Sharing, edit plan: Plan) {
  var slots = Slots()
  for id: FunctionId, _ in program.functions {
    if sharing.by_function[id] is none {
      plan.closures[id].calls = find_calls(program, plan, slots, id)
    }
  }

  for environment in sharing.environments {
    record = plan.closures[environment.users[0]].environment else panic("a user has a record")
    slots = Slots()
    for at, slot in record.layout.slots { slots[slot.content] = u32(at) }
    for user in environment.users {
      plan.closures[user].accesses = captures[user].map(id => find_access(plan, slots, id))
      plan.closures[user].calls = find_calls(program, plan, slots, user)
    }
  }
}

fn find_access(plan: Plan, slots: Slots, variable: VariableId) -> Access {
  home = plan.homes[variable]
    else return Access { variable, via: none, slot: slots[:copy_of(variable)] }

  // If the environment doesn't point to the variable's home, it's that home itself.
  Access { variable, via: slots.get(:pointer(home.record)), slot: home.slot }
}

fn find_calls(program: Program, plan: Plan, slots: Slots, caller: FunctionId) -> List<Call> {
  caller.callees.map(callee => Call {
    callee,
    handover: find_handover(plan, slots, caller, callee),
  })
}

fn find_handover(plan: Plan, slots: Slots, caller: FunctionId, callee: FunctionId) -> Handover {
  record = plan.closures[callee].environment else return :nothing
  if plan.closures[caller].environment == record { return :own }
  if record.maker == caller { :made(record) } else { :loaded(slots[:pointer(record)]) }
}
