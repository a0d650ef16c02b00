// Makes the choices, assembles the plan that follows from them, and checks it.
import ./captures { Captures, find_captures }
import ./choices { Choices, make_choices }
import ./guarantees { is_safe }
import ./needs { Needs, find_needs }
import ./paths { find_homes, make_closures }
import ./plan { Plan }
import ./program { Program }
import ./records { build_records }
import ./safety { passes_check }
import ./savings { costs_no_more, differs_by_value, words_cost_no_more }

// `load_cost` is how many allocated bytes are as bad as one extra load. No choice depends on
// `by_value`, which only changes where the finished records are.
pub fn make_plan(program: Program, load_cost: u32, by_value: Bool = false) -> Plan {
  claim is_safe(program, result)
  claim if by_value {
    differs_by_value(draft_plan(program, find_needs(program), load_cost), result)
      and costs_no_more(program, draft_plan(program, find_needs(program), load_cost), result)
  } else {
    result == draft_plan(program, find_needs(program), load_cost)
  }

  needs = find_needs(program)
  var plan = draft_plan(program, needs, load_cost)
  if by_value {
    spec usual = plan
    pass_by_value(edit plan)
    proof words_cost_no_more(program, usual, plan)
  }

  if not passes_check(program, needs, plan) { panic("the planner made an unsafe plan") }
  plan
}

// The plan without `--by-value`, before it's checked.
fn draft_plan(program: Program, needs: Needs, load_cost: u32) -> Plan {
  claim every record in result.records { record.region is not :by_value }

  captures = find_captures(program)
  choices = make_choices(program, captures, needs, load_cost)
  assemble(program, captures, choices)
}

fn pass_by_value(edit plan: Plan) {
  claim differs_by_value(old plan, plan)

  for edit record in plan.records {
    if record.can_be_by_value() { record.region = :by_value }
  }
}

fn assemble(program: Program, captures: Captures, choices: Choices) -> Plan {
  claim every record in result.records { record.region is not :by_value }

  records = build_records(program, choices)
  homes = find_homes(program, records.all)
  closures = make_closures(program, captures, choices.sharing, records, homes)
  Plan { records: take records.all, homes, closures }
}
