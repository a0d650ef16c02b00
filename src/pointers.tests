import ./order { order_environments }
import ./samples { first_sharing, programs_with_calls }
import ./slow_callees { outside_callees }

// By the rule in README.md.
fn points_to(
  program: Program,
  shared: Sharing,
  source: EnvironmentId,
  target: EnvironmentId,
) -> Bool {
  callees = shared.environments[source].users.flat_map(user => outside_callees(program, user))
  source != target and callees.any(callee => shared.by_function[callee] == target)
}

fn compare_with_lists(program: Program) {
  shared = first_sharing(program)
  found = find_pointers(program, shared)
  all = order_environments(shared, found.list_targets(shared, _ => true))
    .sorted_by(id => shared.environments[id].maker)
  expect all.size == shared.environments.size
  counts = found.count_by_target(program, shared)
  var so_far = Set<EnvironmentId>()
  for at, target in all {
    sources = all.filter(source => points_to(program, shared, source, target))
    expect found.sources_of(shared, [target]).sorted() == sources.sorted()
    expect counts[target]
      == sources.sum(source => i128(program.functions[shared.environments[source].maker].calls))

    so_far.extend(sources)
    expect found.sources_of(shared, all[..at + 1]).sorted() == so_far.keys().sorted()
  }
}

test "the pointers that are found and counted are those to the outside callees' environments" {
  for seed in 0..600 {
    for program in programs_with_calls(u32(seed)) { compare_with_lists(program) }
  }
}
