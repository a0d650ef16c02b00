import ./callee_labels { CalleeLabels }
import ./needs { find_needs }
import ./samples { programs_with_calls }
import ./slow_callees { called_groups }

fn compare_with_lists(program: Program, label_count: Int) {
  found = find_groups(program, find_needs(program))
  var labeled = Set<GroupId>(), callees = CalleeLabels<Int>(found)
  for id in found.outermost_first {
    group = found.all[id]
    called = called_groups(program, found, group)
    expect group.calls_sibling == called.any(other => other.maker == group.maker)
    expect group.calls_family == called.any(other => other.family == group.family)

    labels = Set.of(called.map(other => Int(other.users[0]) % label_count)).keys()
    expect callees.common(found, id)
      == if labels is [only] and not group.calls_sibling { only } else { none }
    expect labeled.add(id)
    callees.add(found, id, Int(group.users[0]) % label_count)
  }

  expect labeled.size == found.all.size
}

test "what's known of a group's outside callees is what a list of them shows" {
  for seed in 0..600 {
    label_count = [2, 3, 100][seed % 3]
    for program in programs_with_calls(u32(seed)) { compare_with_lists(program, label_count) }
  }
}
