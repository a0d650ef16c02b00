// How the plans that a program gets with and without `--by-value` compare. It's only for claims.
import ./costs { allocations_of, heap_bytes_of, loads_of, stack_bytes_of }
import ./guarantees { can_be_by_value }
import ./plan { Plan, Record }
import ./program { Program }

pub proof fn words_cost_no_more(program: Program, usual: Plan, passed: Plan) {
  require differs_by_value(usual, passed)
  claim costs_no_more(program, usual, passed)
}

// Each record that can be by value is, and nothing else has changed.
pub spec fn differs_by_value(usual: Plan, passed: Plan) -> Bool {
  passed.homes == usual.homes
    and passed.closures == usual.closures
    and passed.records.size == usual.records.size
    and every at, record in usual.records {
      passed.records[at]
        == if can_be_by_value(record) { Record { ..record, region: :by_value } } else { record }
    }
}

pub spec fn costs_no_more(program: Program, usual: Plan, passed: Plan) -> Bool {
  heap_bytes_of(program, passed.records) <= heap_bytes_of(program, usual.records)
    and allocations_of(program, passed.records) <= allocations_of(program, usual.records)
    and stack_bytes_of(program, passed.records) <= stack_bytes_of(program, usual.records)
    and loads_of(program, passed) == loads_of(program, usual)
}
