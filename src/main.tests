// These tests run the real main on a simulated machine. They're grouped by topic.
import server/scenarios { CommandResult, run_command, start_command, write_file }

const examples: [(Str, Str)] = embed "../examples/"

fn example(path: Str) -> Str {
  (_, text) = examples.first_where(file => file.0 == path) else panic("the example exists")
  text
}

fn with_tool(scene: fn()) {
  scenarios.run(main, autostart: false, files: [("server.txt", example("server.txt"))], scene)
}

fn expect_plan(input: Str, expected: Str, options: Str = "") {
  with_tool(() => {
    expect run_command(options, input: input) == CommandResult { stdout: expected }
  })
}

// Expects the description NAME.txt in examples/ to get the plan NAME.plan.
fn expect_example(name: Str, options: Str = "") {
  expect_plan(example("{name}.txt"), example("{name}.plan"), options)
}

fn refusal(line: Int, message: Str) -> CommandResult {
  CommandResult { exit_code: 1, stderr: "envplan: line {line}: {message}\n" }
}

// The plan for a function whose one variable changes, and is needed by a closure that escapes.
fn counter_plan(maker: Str, variable: Str, closure: Str) -> Text {
  """
    variables
      {maker}.{variable}: 8 bytes, changing, moved into env1

    layouts
      env1: 8 bytes on the heap, made by {maker}
        +0 {maker}.{variable}

    paths
      {maker}: no environment
        {maker}.{variable} at env1+0
      {closure}: uses env1
        {maker}.{variable} at env+0

    estimate
      env1: 1 x 16 = 16 bytes
      heap bytes: 16
      heap allocations: 1
      stack bytes: 0
      extra loads: 0

    """
}

// Options, streams and exit codes

test "a description is planned from a file or from standard input" with scenarios {
  (server, server_plan) = (example("server.txt"), example("server.plan"))
  with_tool(() => {
    expect run_command("server.txt") == CommandResult { stdout: server_plan }
    expect run_command("", input: server) == CommandResult { stdout: server_plan }
    expect run_command("-", input: server) == CommandResult { stdout: server_plan }
  })
}

test "--by-value goes with a load cost and a file" with scenarios {
  with_tool(() => {
    write_file("server.txt", example("by_value/server.txt"))
    expect run_command("--load-cost 0 --by-value server.txt")
      == CommandResult { stdout: example("by_value/server.plan") }
  })
}

test "--by-value takes no argument" with scenarios {
  with_tool(() => {
    expect run_command("--by-value=yes server.txt") == CommandResult {
      exit_code: 2,
      stderr: "envplan: --by-value doesn't take a value (see --help)\n",
    }
  })
}

test "each failure has its message and exit code, and prints no plan" with scenarios {
  with_tool(() => {
    expect run_command("", input: "fn f \{\nreads x\n}") == CommandResult {
      exit_code: 1,
      stderr: "envplan: line 2: no variable named `x` is in scope\n",
    }

    expect run_command("x")
      == CommandResult { exit_code: 2, stderr: "envplan: \"x\": no such file or folder\n" }
    for load_cost in [-1, 4294967296] {
      expect run_command("--load-cost {load_cost}") == CommandResult {
        exit_code: 2,
        stderr: "envplan: --load-cost must be from 0 to 4294967295 (see --help)\n",
      }
    }
  })
}

test "a reader that goes away ends the tool with 141" with scenarios {
  with_tool(() => {
    process = start_command("server.txt")
    process.close_output()
    expect process.wait_for_exit(1m) == 141
  })
}

// Reading a description

test "an empty description has an empty plan" with scenarios {
  totals = "  heap bytes: 0\n  heap allocations: 0\n  stack bytes: 0\n  extra loads: 0\n"
  with_tool(() => {
    expect run_command("", input: each("", "# nothing yet\n"))
      == CommandResult { stdout: "variables\n\nlayouts\n\npaths\n\nestimate\n{totals}" }
  })
}

test "a variable counts from its own line, with or without a byte-order mark" with scenarios {
  expect_plan(each("", "\u{feff}") + example("hiding.txt"), example("hiding.plan"), "-")
}

test "the largest size and count get exact totals" with scenarios { expect_example("limits") }

test "a function with `escapes` in place of its name gets no plan" with scenarios {
  nameless = "fn make \{\n  var n 8\n  fn escapes \{\n    assigns n\n  }\n}\n"
  marked_too = "# at the top\nfn escapes calls 5 escapes \{\n}\n"
  message = "the function needs a name, and `escapes` can't be one"
  with_tool(() => {
    expect run_command("", input: nameless) == refusal(3, message)
    expect run_command("", input: marked_too) == refusal(2, message)
  })
}

test "a variable may be named `escapes`, and a function `calls` or `escapes2`" with scenarios {
  input = "fn escapes2 \{\n  var escapes 8\n  fn calls escapes \{\n    assigns escapes\n  }\n}\n"
  expect_plan(input, counter_plan("escapes2", "escapes", "calls"))
}

test "a bad callee is reported with its line, unless there's another kind of mistake"
    with scenarios {
  hidden = "fn a \{\n  calls b\n  calls hidden\n"
    + "  fn b \{\n    fn hidden \{\n    }\n  }\n  calls nobody\n}\n"
  nameless = "fn a \{\n  calls nobody\n  fn b \{\n    calls\n  }\n}\n"
  with_tool(() => {
    expect run_command("", input: hidden)
      == refusal(3, "the function `hidden` is out of reach: it's local to another function")
    expect run_command("", input: nameless) == refusal(4, "expected `calls NAME...`")
  })
}

test "lines may end in CR alone, even after a comment" with scenarios {
  input = "# a counter\rfn make \{\r  var n 8\r  fn next escapes \{\r    assigns n\r  }\r}\r"
  expect_plan(input, counter_plan("make", "n", "next"))
}

test "an assignment after a comment and a CR isn't lost" with scenarios {
  input = "fn make \{\r\n  var n 8\n  fn peek escapes \{\n    reads n\r\n  }\n"
    + "  # bump it\r  assigns n\n}"
  expect_plan(input, counter_plan("make", "n", "peek"))
}

test "LF CR is two line ends, and so is CR CR LF" with scenarios {
  input = "fn make \{\r\n  var n 8\n\r  # line four\r\r\n  reads m\r}\r"
  with_tool(() => {
    expect run_command("", input: input) == refusal(6, "no variable named `m` is in scope")
  })
}

test "a CR doesn't separate the words of a statement" with scenarios {
  input = "fn make \{\n  var n\r8\n}\n"
  with_tool(() => {
    expect run_command("", input: input) == refusal(2, "expected `var NAME BYTES`")
  })
}

// Copying, boxing and sharing

test "README.md's example gets the plan that it shows" with scenarios { expect_example("counter") }

test "a counter takes one allocation, and leaves the other variables behind" with scenarios {
  input = `fn make {; var count 1; var start 8; reads start; fn next escapes {; assigns count; }; }`
  with_tool(() => {
    printed = run_command("", input: input.replace(";", "\n")).stdout
    expect printed.contains("make.count: 1 byte, changing, moved into env1\n")
    expect printed.contains("make.start: 8 bytes, constant, not captured\n")
    expect printed.contains("heap allocations: 1\n")
  })
}

test "a high load cost turns a box into copies" with scenarios {
  with_tool(() => {
    printed = run_command("--load-cost 1000 server.txt").stdout
    expect printed.contains("serve.config: 256 bytes, constant, copied\n")
    expect printed.contains("serve.hits: 8 bytes, changing, boxed in cell1\n")
  })
}

test "copies win a tie with a cell, and lose it at a lower load cost" with scenarios {
  input = example("load_cost/tie.txt")
  expect_plan(input, example("load_cost/tie_10.plan"), "--load-cost 10")
  expect_plan(input, example("load_cost/tie_9.plan"), "--load-cost 9")
}

test "sharing saves one allocation, whatever that costs in bytes" with scenarios {
  expect_example("costly_sharing")
}

// Direct calls

test "a callee may be handed a cell, the caller's environment or nothing" with scenarios {
  expect_example("recursion")
}

test "a function that only calls a helper uses the helper's environment" with scenarios {
  expect_example("deferred")
}

test "a function may call the one around it" with scenarios { expect_example("retry") }

test "helpers that call each other share an environment" with scenarios { expect_example("parser") }

test "a ring of helpers shares one environment, which points to their leaves'" with scenarios {
  expect_example("ring")
}

test "nested steps share one environment, which points to all their leaves'" with scenarios {
  expect_example("steps")
}

test "an escaping function takes a chain of helpers to the heap" with scenarios {
  expect_example("chain")
}

test "children point to each other's environments, apart from their parent's" with scenarios {
  expect_example("siblings")
}

test "an environment points to each callee's, even if another already leads there" with scenarios {
  expect_example("ladder")
}

test "needs pass along calls, for variables on both sides of the 64th" with scenarios {
  expect_example("many_variables")
}

// The order of environments

test "a function that uses an environment in place of a lone pointer can be its first user"
    with scenarios {
  expect_example("order")
}

test "a helper that's written before its callers is its environment's first user" with scenarios {
  expect_example("order_early")
}

test "environments' values are in the order of their first users too" with scenarios {
  expect_example("by_value/order", "--by-value")
}

// Environments by value

test "a closure over one word takes no allocation with --by-value" with scenarios {
  expect_example("by_value/bind", "--by-value")
}

test "without --by-value, a closure over one word is on the heap" with scenarios {
  expected = """
    variables
      bind.self: 8 bytes, constant, copied

    layouts
      env1: 8 bytes on the heap, made by bind
        +0 copy of bind.self

    paths
      bind: no environment
        bind.self is local
      method: uses env1
        bind.self at env+0

    estimate
      env1: 1000 x 16 = 16000 bytes
      heap bytes: 16000
      heap allocations: 1000
      stack bytes: 0
      extra loads: 0

    """
  expect_plan(example("by_value/bind.txt"), expected)
}

test "an environment of 0 to 8 bytes is by value, and one of 9 isn't" with scenarios {
  expect_example("by_value/grid", "--by-value")
}

test "a caller's environment holds the value of its callee's" with scenarios {
  expect_example("by_value/open", "--by-value")
}

test "an environment on the stack goes by value too, but a cell doesn't" with scenarios {
  expect_example("by_value/sort", "--by-value")
}

test "a cell of one word stays, though a function uses it as its environment" with scenarios {
  expect_example("by_value/table", "--by-value")
}

test "a counter that's moved into one word isn't by value, or it would lose its count"
    with scenarios {
  input = "fn make \{\n  var n 8\n  fn next escapes \{\n    assigns n\n  }\n}\n"
  expect_plan(input, counter_plan("make", "n", "next"), "--by-value")
}

test "nor is an environment that a changing variable of 0 bytes is moved into" with scenarios {
  expect_example("by_value/unit", "--by-value")
}
