import ./machine
import ./model { number, read_model }
import ./parse { parse }
import ./planner { make_plan }
import ./report_rules { check_layouts, check_summaries }
import ./samples { random_description, random_helpers, with_small_sizes }

fn run_random_program(seed: u32, load_cost: u32, has_calls: Bool = false) -> Text {
  run_program(random_description(seed, has_calls), seed, load_cost, by_value: false)
}

fn run_program(description: Str, seed: u32, load_cost: u32, by_value: Bool) -> Text {
  (meant, report) = (read_model(description), print_plan(description, load_cost, by_value))
  machine.run(meant, report, seed)
  check_summaries(meant, report)
  check_layouts(meant, report)
  report
}

fn print_plan(description: Str, load_cost: u32, by_value: Bool) -> Text {
  program = parse(description)
  var printed = List<u8>()
  write_report(program, make_plan(program, load_cost, by_value), piece => printed.extend(piece))
  printed.utf8_lossy()
}

test "a program that follows the printed plan does what it means" (seed: u32, load_cost: u32) {
  _ = run_random_program(seed, load_cost, has_calls: each(false, true))
}

test "helpers that mostly call get the documented pointers, in the documented order" {
  set_time_limit(120s)
  for seed in 0..1000 {
    description = random_helpers(u32(seed))
    report = print_plan(description, u32([0, 4, 100][seed % 3]), by_value: seed % 2 == 0)
    check_layouts(read_model(description), report)
  }
}

test "the programs that are run meet every kind of decision" {
  reports = List.filled_by(300, seed => run_random_program(u32(seed), u32(seed % 3)))
  for phrase in ["not captured", "copied", "boxed in", "lent from", "moved into", "at [env"] {
    expect reports.count(report => report.contains(phrase)) >= 20
  }
}

test "the programs that are run meet every kind of handover" {
  reports =
    List.filled_by(300, seed => run_random_program(u32(seed), u32(seed % 3), has_calls: true))
  for phrase in ["with nothing", "with env\n", "with env2", "with cell", "with [env"] {
    expect reports.count(report => report.contains(phrase)) >= 10
  }
}

test "the programs that are run reach the largest size and count" {
  descriptions = List.filled_by(300, seed => random_description(u32(seed)))
  for limit in [" 4294967295\n", " 18446744073709551615 "] {
    expect descriptions.count(description => description.contains(limit)) >= 20
  }
}

test "a program does what it means with environments by value" (seed: u32, load_cost: u32) {
  description = random_description(seed, has_calls: each(false, true))
  _ = run_program(description, seed, load_cost, by_value: true)
  _ = run_program(with_small_sizes(description, seed), seed, load_cost, by_value: true)
}

// Whether a record whose first line has `heading` has a slot with `content`.
fn has_record(report: Str, heading: Str, content: Str) -> Bool {
  var is_inside = false
  for line in report.lines() {
    if not line.starts_with("    +") {
      is_inside = line.contains(heading)
    } else if is_inside and line.contains(content) {
      return true
    }
  }

  false
}

test "the programs that are run have values in every kind of environment, and pointers in values" {
  set_time_limit(120s)
  reports = List.filled_by(1000, at => {
    seed = u32(at)
    description = with_small_sizes(random_description(seed, has_calls: true), seed)
    run_program(description, seed, load_cost: seed % 5, by_value: true)
  })

  for (heading, content) in [
    ("on the heap", "value of"),
    ("on the stack", "value of"),
    ("by value", "value of"),
    ("by value", "pointer to"),
    (" 0 bytes by value", "copy of"),
  ] {
    expect reports.count(report => has_record(report, heading, content)) >= 10
  }
}

// What --by-value should make of the text that's printed without it, up to the totals.
fn rewritten_by_value(report: Str) -> Text {
  var text = "", by_value = Set<Text>()
  for line in before_totals(report).lines() {
    match line.replace(":", "").words().list() {
      [name, size, "bytes", "on", "the", _, "made", "by", maker]
          if name.starts_with("env")
            and number(size) <= 8
            and not report.contains("moved into {name}\n") => {
        by_value.add(name)
        text.add("  {name}: {size} bytes by value, made by {maker}\n")
      }
      [offset, "pointer", "to", name] if by_value.has(name) => {
        text.add("    {offset} value of {name}\n")
      }
      [name, calls, "x", ..] if by_value.has(name) => text.add("  {name}: {calls} x 0 = 0 bytes\n")
      else => text.add("{line}\n")
    }
  }

  text
}

fn before_totals(report: Str) -> Str { report.cut_text("  heap bytes: ").0 }

test "--by-value changes only the lines about one-word environments" (seed: u32, load_cost: u32) {
  drawn = random_description(seed, has_calls: each(false, true))
  for description in [with_small_sizes(drawn, seed), drawn] {
    usual = print_plan(description, load_cost, by_value: false)
    passed = print_plan(description, load_cost, by_value: true)
    expect not usual.contains("value")
    expect before_totals(passed) == rewritten_by_value(usual)
  }
}
