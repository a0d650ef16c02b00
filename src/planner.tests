import ./callee_labels { CalleeLabels }
import ./choices { choices_for }
import ./estimate { bytes_each, estimate }
import ./groups { Group, Groups, find_groups }
import ./order { order_environments }
import ./placement { Placements }
import ./plan { Access, Closure, Content, Location, Record, RecordId }
import ./pointers { find_pointers }
import ./program { FunctionId, VariableId }
import ./samples { parse_lines, random_nest, random_program }
import ./sharing { Environment, EnvironmentId, Sharing }
import ./slow_callees { called_groups }

fn contents_of(record: Record) -> List<Content> { record.layout.slots.map(slot => slot.content) }

test "a changing variable is boxed, and its cell is the environment of a function with no more" {
  program = parse_lines(
    `fn top {; var step 4; var count 8; var local 8;`
      + `fn next escapes {; reads step; assigns count; }; fn peek {; reads count; }; }`
  )
  (step, count) = (VariableId(0), VariableId(1))
  (cell, environment) = (RecordId(0), RecordId(1))
  made = make_plan(program, 0)
  expect made.records.map(record => record.region) == [:heap, :heap]
  expect contents_of(made.records[cell]) == [:storage(count)]
  expect contents_of(made.records[environment]) == [:pointer(cell), :copy_of(step)]
  expect made.homes.items == [none, Location { record: cell, slot: 0 }, none]
  expect made.closures.items == [
    Closure { environment: none, accesses: [] },
    Closure {
      environment,
      accesses: [
        Access { variable: step, via: none, slot: 1 },
        Access { variable: count, via: 0, slot: 0 },
      ],
    },
    Closure { environment: cell, accesses: [Access { variable: count, via: none, slot: 0 }] },
  ]
}

test "a variable is boxed if it reaches an escaping function through one that doesn't escape" {
  program = parse_lines(`fn f {; var x 8; fn g {; var y 8; fn h escapes {; assigns x y; }; }; }`)
  made = make_plan(program, 0)
  expect made.homes.items[0] is some(home) and made.records[home.record].region == :heap
}

// Measures the finished plan, and so shares no formula with the choice. Padding is left out.
fn cost_of(program: Program, made: Plan, load_cost: u32) -> i128 {
  totals = estimate(program, made)
  padding = made.records.filter(record => bytes_each(record) > 0).sum(record => {
    unused = record.layout.size - record.layout.slots.sum(slot => Int(slot.size))
    i128(unused) * record.maker.calls
  })

  totals.heap_bytes + totals.stack_bytes - padding + totals.extra_loads * load_cost
}

// Tries every combination of placements that doesn't duplicate a changing variable.
fn least_cost(program: Program, chosen: Choices, load_cost: u32) -> i128 {
  captured = find_captures(program)
  var least = i128.max_value()
  for mask in 0..1 << chosen.bundles.all.size {
    placements = Placements {
      items: List.filled_by(chosen.bundles.all.size, at => if (mask >> at) & 1 == 1 {
        :in_cell
      } else {
        :in_environments
      }),
    }

    made = assemble(program, captured, Choices { ..chosen, placements })
    stored = made.records.flat_map(contents_of).count(content => content is :storage(_))
    if stored == made.homes.items.count(home => home is not none) {
      least = min(least, cost_of(program, made, load_cost))
    }
  }

  least
}

test "no other combination of copies and cells is cheaper" {
  has_calls = each(false, true)
  var searched = 0
  for seed in 0..360 {
    (program, load_cost) = (random_program(u32(seed), has_calls), u32([0, 1, 4, 100][seed % 4]))
    chosen = make_choices(program, find_captures(program), find_needs(program), load_cost)
    if chosen.bundles.all.size > 7 { continue }  // The search doubles with each bundle.
    expect cost_of(program, make_plan(program, load_cost), load_cost)
      == least_cost(program, chosen, load_cost)
    searched += 1
  }

  expect searched >= 200
}

// Function n takes its parent's environment if it can, and bit n of `mask` is set. Otherwise it
// shares only with its siblings.
fn sharing_by_mask(program: Program, captured: Captures, mask: Int) -> Sharing {
  var shared = Sharing { environments: [], by_function: SideTable() }
  for at, function in program.functions {
    id = FunctionId(at)
    if captured[id].is_empty() {
      shared.by_function.push(none)
      continue
    }

    maker = function.parent else panic("a function that captures has a parent")
    is_joining = (mask >> at) & 1 == 1 and captured[maker] == captured[id]
    found = shared.environments.find_where(environment => if is_joining {
      environment.users.has(maker)
    } else {
      environment.maker == maker and captured[environment.users[0]] == captured[id]
    })

    used = EnvironmentId(found else shared.environments.size)
    if found is none {
      shared.environments.push(Environment { maker, users: [], escapes: false })
    }

    shared.environments[used].users.push(id)
    if function.escapes { shared.environments[used].escapes = true }
    shared.by_function.push(used)
  }

  shared
}

fn allocations(program: Program, made: Plan) -> i128 { estimate(program, made).heap_allocations }

fn Plan.has_cell_for(self, variable: VariableId) -> Bool {
  @homes[variable] is some(home) and @records[home.record].kind is :cell
}

// The variables that would be in several environments, however much was shared.
fn spread_variables(program: Program, captured: Captures) -> List<VariableId> {
  List
    .filled_by(program.variables.size, at => VariableId(at))
    .filter(id => { Set.of(captured.items.filter(list => list.has(id))).size > 1 })
}

// A random nest and the planner's plan for it, to compare with other ways to share.
type PlannedNest { program: Program, captured: Captures, needed: Needs, load_cost: u32, made: Plan }

fn PlannedNest.new(seed: Int, has_calls: Bool) -> PlannedNest {
  (program, load_cost) = (random_nest(u32(seed), has_calls: has_calls), u32([0, 4, 100][seed % 3]))
  (captured, needed) = (find_captures(program), find_needs(program))
  made = make_plan(program, load_cost)
  PlannedNest { program, captured, needed, load_cost, made }
}

// Expects the planner's plan to take no more allocations than the one for `shared`. A plan that
// makes another choice for a spread variable isn't compared. That choice is made by bytes and
// loads, and for all of its environments at once.
fn PlannedNest.expect_no_worse_than(
  self,
  take shared: Sharing,
  spread: [VariableId],
  is_comparable: fn(Choices, Plan) -> Bool,
) {
  chosen = choices_for(@program, @captured, @needed, shared, @load_cost)
  other = assemble(@program, @captured, chosen)
  if spread.all(id => @made.has_cell_for(id) == other.has_cell_for(id))
      and is_comparable(chosen, other) {
    expect allocations(@program, @made) <= allocations(@program, other)
  }
}

test "no other way to share takes fewer heap allocations" {
  for seed in 0..400 {
    nest = PlannedNest(seed, has_calls: false)
    PlannedNest { program, captured, .. } = nest
    spread = spread_variables(program, captured)

    // The first two functions have no environment around them to take.
    for mask in 0..1 << program.functions.size by 4 {
      nest.expect_no_worse_than(sharing_by_mask(program, captured, mask), spread, (_, _) => true)
    }
  }
}

// Group n takes its parent's environment if it can, and bit n of `mask` is set.
fn sharing_of_groups(program: Program, captured: Captures, found: Groups, mask: Int) -> Sharing {
  var shared = Sharing { environments: [], by_function: SideTable.filled(program.functions, none) }
  var callee_environments = CalleeLabels<EnvironmentId>(found)
  for at in found.outermost_first {
    group = found.all[at]
    var used = EnvironmentId(shared.environments.size)
    if (mask >> Int(at)) & 1 == 1 and group.outer is not none {
      used = shared.by_function[group.maker] else panic("the outer group has an environment")
    } else if callee_environments.common(found, at) is some(called)
        and group.users.all(user => captured[user].is_empty()) {
      used = called
    } else {
      shared.environments.push(Environment { maker: group.maker, users: [], escapes: false })
    }

    shared.environments[used].users.extend(group.users)
    for user in group.users { shared.by_function[user] = used }
    callee_environments.add(found, at, used)
  }

  targets = find_pointers(program, shared).list_targets(shared, _ => true)
  for at in order_environments(shared, targets).reversed() {
    if shared.environments[at].users.any(user => user.escapes) {
      shared.environments[at].escapes = true
    }

    if not shared.environments[at].escapes { continue }
    for target in targets[at] { shared.environments[target].escapes = true }
  }

  shared
}

fn Plan.has_on_heap(self, group: Group) -> Bool {
  @closures[group.users[0]].environment is some(record) and @records[record].region is :heap
}

// With calls, functions can capture the same variables and still be unable to share.
fn spread_over_families(program: Program, captured: Captures, found: Groups) -> List<VariableId> {
  List.filled_by(program.variables.size, at => VariableId(at)).filter(id => {
    holders = found.all.filter(group => group.users.any(user => captured[user].has(id)))
    Set.of(holders.map(group => group.family)).size > 1
  })
}

fn Choices.bundled_variables(self) -> List<List<VariableId>> {
  @bundles.all.map(bundle => bundle.variables)
}

// With calls, a plan also isn't compared if it has other bundles, or keeps a callee from another
// family off the heap. Finding those would take a search of the whole program.
test "no other way to share takes fewer heap allocations, with direct calls" {
  for seed in 0..1500 {
    nest = PlannedNest(seed, has_calls: true)
    PlannedNest { program, captured, needed, load_cost, made } = nest
    found = find_groups(program, needed)
    spread = spread_over_families(program, captured, found)
    bundled = make_choices(program, captured, needed, load_cost).bundled_variables()
    helpers = found.all.filter(group => made.has_on_heap(group)).flat_map(group => {
      called_groups(program, found, group).filter(callee => callee.family != group.family)
    })

    for mask in 0..1 << found.all.size by 2 {
      shared = sharing_of_groups(program, captured, found, mask)
      nest.expect_no_worse_than(shared, spread, (chosen, other) => {
        chosen.bundled_variables() == bundled and helpers.all(group => other.has_on_heap(group))
      })
    }
  }
}

test "the order of the functions changes no total" {
  has_calls = each(false, true)
  for seed in 0..2000 {
    program = random_nest(u32(seed), is_reversed: false, has_calls: has_calls)
    reversed = random_nest(u32(seed), is_reversed: true, has_calls: has_calls)
    load_cost = u32([0, 4, 100][seed % 3])
    expect estimate(program, make_plan(program, load_cost))
      == estimate(reversed, make_plan(reversed, load_cost))
  }
}

// The check would pass a plan that put everything on the heap.
test "a record is on the heap only if an escaping function can reach it" {
  has_calls = each(false, true)
  for seed in 0..500 {
    for program in [
      random_program(u32(seed), has_calls),
      random_nest(u32(seed), has_calls: has_calls),
    ] {
      made = make_plan(program, u32(seed % 5))
      var reached = Set<RecordId>()
      for at, closure in made.closures.items {
        environment = closure.environment else continue
        if program.functions[at].escapes { reached.add(environment) }
      }

      for id: RecordId, record in reverse made.records {
        expect (record.region is :heap) == reached.has(id)
        for content in contents_of(record) {
          if reached.has(id) and content is :pointer(target) { reached.add(target) }
        }
      }
    }
  }
}

// Each way to nest three functions. A letter opens a function, and a dot closes one.
const nestings = ["a.b.c.", "ab..c.", "a.bc..", "ab.c..", "abc..."]

// Each function has three bits of `choices`: whether it escapes, reads x and reads y.
fn small_program(nesting: Str, choices: Int, declared: Str, declared_in_a: Str) -> Text {
  var lines = "fn top calls 2 \{; {declared};"
  for step in nesting.bytes {
    if step == '.' {
      lines.add("};")
      continue
    }

    bits = choices >> (3 * Int(step - 'a'))
    escapes = if bits & 1 != 0 { "escapes" } else { "" }
    lines.add("fn {Char(step)} calls {step - 'a' + 1} {escapes} \{;")
    if step == 'a' { lines.add("{declared_in_a};") }
    if bits & 2 != 0 { lines.add("reads x;") }
    if bits & 4 != 0 { lines.add("reads y;") }
  }

  lines + "}"
}

// The planner checks its own plan, and stops if it isn't safe.
test "every small program gets a plan" {
  set_time_limit(120s)
  for x in ["var x 1", "var x 64", "var x 1; assigns x"] {
    for y in ["var y 8", "var y 8; assigns y"] {
      for nesting in nestings {
        for choices in 0..512 {
          for hiding in ["", y] {
            program = parse_lines(small_program(nesting, choices, "{x}; {y}", hiding))
            expect make_plan(program, 0).closures.items.size == 4
          }
        }
      }
    }
  }
}

// Each function has three bits of `callees`, which say whether it calls a, b and c.
fn with_small_calls(lines: Str, callees: Int) -> Text {
  var changed = ""
  for line in lines.split(';') {
    changed.add("{line};")
    caller = ["fn a ", "fn b ", "fn c "].find_where(start => line.starts_with(start)) else continue
    for at, name in ["a", "b", "c"] {
      if (callees >> (3 * caller + at)) & 1 == 1 { changed.add("calls {name};") }
    }
  }

  changed
}

test "every small program with one or two direct calls gets a plan" {
  set_time_limit(120s)
  var planned = 0
  for nesting in nestings {
    for callees in 1..512 {
      if callees.count_ones() > 2 { continue }
      for choices in 0..512 {
        lines = small_program(nesting, choices, "var x 1; var y 8; assigns y", "")
        program = parse_lines(with_small_calls(lines, callees)) catch mistake {
          expect mistake.problem is :out_of_reach(_)
          break
        }

        expect make_plan(program, 0).closures.items.size == 4
        planned += 1
      }
    }
  }

  // One of the nine calls is out of reach in three of the nestings.
  expect planned == (2 * 45 + 3 * 36) * 512
}

test "a child shares with its parent if keeping apart would box a variable" {
  for x in ["var x 8; assigns x", "var x 256"] {
    program = parse_lines(
      "fn top calls 10 \{; {x}; var y 8; fn other \{; reads y; };"
        + `fn f calls 9 {; fn g escapes {; reads x y; }; }; }`
    )
    expect allocations(program, make_plan(program, 4)) == 10
  }
}

fn heap_totals(lines: Str) -> (i128, i128) {
  program = parse_lines(lines)
  totals = estimate(program, make_plan(program, 4))
  (totals.heap_allocations, totals.heap_bytes)
}

// These two are README.md's examples of what sharing can cost.
test "one call fewer can get every constant boxed" {
  declared = List.filled_by(20, at => "var v{at} 64;").join("")
  readers = List.filled_by(20, at => "fn read{at} \{; reads v{at}; };").join("")
  (calls, expected) = each((1000, (1000, 1_288_000)), (999, (20_999, 1_607_832)))
  nest = "fn f calls {calls} \{; fn g escapes \{; {readers} }; }"
  expect heap_totals("fn top calls 1000 \{; {declared} {nest}; }")
    == (i128(expected.0), i128(expected.1))
}

test "allocations come before bytes" {
  lines = `fn top calls 1000 {; var big 4096; var n 8;`
    + `fn f {; fn g escapes {; reads big; assigns n; }; }; }`
  expect heap_totals(lines) == (1000, 4_112_000)
}
