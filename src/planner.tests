import ./samples { parse_lines }

fn contents_of(record: Record) -> List<Content> { record.layout.slots.map(slot => slot.content) }

test "a changing variable is boxed, and its cell is the environment of a function with no more" {
  program = parse_lines(
    `fn top {; var step 4; var count 8; var local 8;`
      + `fn next escapes {; reads step; assigns count; }; fn peek {; reads count; }; }`
  )
  (step, count) = (VariableId(0), VariableId(1))
  (cell, environment) = (RecordId(0), RecordId(1))
  made = make_plan(program, 0)
  expect made.records.map(record => record.region) == [:heap, :heap]
  expect contents_of(made.records[cell]) == [:storage(count)]
  expect contents_of(made.records[environment]) == [:pointer(cell), :copy_of(step)]
  expect made.homes.items == [none, Location { record: cell, slot: 0 }, none]
  expect made.closures.items == [
    Closure { environment: none, accesses: [] },
    Closure {
      environment,
      accesses: [
        Access { variable: step, via: none, slot: 1 },
        Access { variable: count, via: 0, slot: 0 },
      ],
    },
    Closure { environment: cell, accesses: [Access { variable: count, via: none, slot: 0 }] },
  ]
}

test "a variable is boxed if it reaches an escaping function through one that doesn't escape" {
  program = parse_lines(`fn f {; var x 8; fn g {; var y 8; fn h escapes {; assigns x y; }; }; }`)
  made = make_plan(program, 0)
  expect made.homes.items[0] is some(home) and made.records[home.record].region == :heap
}
