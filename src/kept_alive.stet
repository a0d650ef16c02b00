// The part of a plan's check which shows that no function keeps alive what it doesn't need.
import ./guarantees { environment_of, keeps_only_what_it_needs, needs_all_of, reaches }
import ./needs { Needs, are_all_needed }
import ./plan { Content, Plan, Record, RecordId }
import ./program { FunctionId, Program, VariableId, is_needed }
import ./variable_set { Block, VariableSet }

pub fn check_kept_alive(program: Program, plan: Plan, needs: Needs) -> Bool {
  proved require are_all_needed(program, needs)
  claim if result {
    every function: FunctionId { keeps_only_what_it_needs(program, plan, function) }
  }

  kept = find_kept_alive(plan)
  for at, closure in plan.closures.items {
    invariant every function: FunctionId {
      if Int(function) < at and environment_of(plan, function) is some(start) {
        Int(start) < kept.size and every id: VariableId {
          if kept[Int(start)].has(id) { is_needed(program, function, id) }
        }
      }
    }

    environment = closure.environment else continue
    if kept[Int(environment)] != needs.of(FunctionId(at)) { return false }
  }

  prove every function: FunctionId { keeps_only_what_it_needs(program, plan, function) } by {
    prove every hops: u32 {
      every record: RecordId {
        if reaches(plan, function, record, hops) { needs_all_of(program, plan, function, record) }
      }
    } by {
      chains_stay_inside(plan, kept, function, hops)
    }
  }

  true
}

// Each record's set is made from those before it, so a long chain is only followed once.
fn find_kept_alive(plan: Plan) -> List<VariableSet> {
  claim result.size == plan.records.size and covers_all_slots(plan, result)

  var kept = List<VariableSet>()
  for record in plan.records { kept.push(kept_alive_by(record, kept)) }

  kept
}

// Returns the variables that a record holds or leads to, given those of the records before it.
fn kept_alive_by(record: Record, earlier: [VariableSet]) -> VariableSet {
  claim every slot in record.layout.slots { covers_slot(slot.content, earlier, result) }

  var kept = VariableSet()
  for slot in record.layout.slots {
    match slot.content {
      :storage(variable) | :copy_of(variable) => kept.add(Block.of(variable))
      :pointer(target) => kept.add_all(earlier[Int(target)])
    }
  }

  kept
}

// Whether `variables` has a slot's variable, or the whole set of the record that it points to.
spec fn covers_slot(content: Content, kept: [VariableSet], variables: VariableSet) -> Bool {
  match content {
    :storage(id) | :copy_of(id) => variables.has(id)
    :pointer(target) => {
      Int(target) < kept.size and variables.has_all(kept[Int(target)])
    }
  }
}

spec fn covers_all_slots(plan: Plan, kept: [VariableSet]) -> Bool {
  kept.size <= plan.records.size and every at, variables in kept {
    every slot in plan.records[at].layout.slots { covers_slot(slot.content, kept, variables) }
  }
}

proof fn chains_stay_inside(plan: Plan, kept: [VariableSet], function: FunctionId, hops: Int) {
  require covers_all_slots(plan, kept)
  require if environment_of(plan, function) is some(start) { Int(start) < kept.size }
  decreases hops
  claim every record: RecordId {
    if reaches(plan, function, record, hops) {
      environment_of(plan, function) is some(start)
        and Int(record) < kept.size
        and kept[Int(start)].has_all(kept[Int(record)])
    }
  }

  if hops > 0 { chains_stay_inside(plan, kept, function, hops - 1) }
}
