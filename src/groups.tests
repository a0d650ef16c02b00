import ./needs { find_needs }
import ./parse { parse }
import ./samples { called_groups, random_helpers, random_nest, random_program }

fn compare_with_lists(program: Program, class_count: Int) {
  found = find_groups(program, find_needs(program))
  var classified = Set<GroupId>()
  found.classify((id, shared) => {
    group = found.all[id]
    called = called_groups(program, found, group)
    expect group.calls_sibling == called.any(other => other.maker == group.maker)
    expect group.calls_family == called.any(other => other.family == group.family)

    classes = Set.of(called.map(other => Int(other.users[0]) % class_count)).keys()
    expect shared == if classes is [only] and not group.calls_sibling { only } else { none }
    expect classified.add(id)
    Int(group.users[0]) % class_count
  })

  expect classified.size == found.all.size
}

test "what's known of a group's outside callees is what a list of them shows" {
  for at in 0..600 {
    (seed, class_count) = (u32(at), [2, 3, 100][at % 3])
    compare_with_lists(parse(random_helpers(seed)), class_count)
    compare_with_lists(random_nest(seed, has_calls: true), class_count)
    compare_with_lists(random_program(seed, has_calls: true), class_count)
  }
}
