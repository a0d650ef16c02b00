import ./machine
import ./model { read_model }
import ./parse { parse }
import ./planner { make_plan }
import ./samples { random_description }

fn run_random_program(seed: u32, load_cost: u32, has_calls: Bool = false) -> Text {
  description = random_description(seed, has_calls)
  (program, meant) = (parse(description), read_model(description))
  var printed = List<u8>()
  write_report(program, make_plan(program, load_cost), piece => printed.extend(piece))
  report = printed.utf8_lossy()
  machine.run(meant, report, seed)
  machine.check_summaries(meant, report)
  machine.check_layouts(meant, report)
  report
}

test "a program that follows the printed plan does what it means" (seed: u32, load_cost: u32) {
  _ = run_random_program(seed, load_cost, has_calls: each(false, true))
}

test "the programs that are run meet every kind of decision" {
  reports = List.filled_by(300, seed => run_random_program(u32(seed), u32(seed % 3)))
  for phrase in ["not captured", "copied", "boxed in", "lent from", "moved into", "at [env"] {
    expect reports.count(report => report.contains(phrase)) >= 20
  }
}

test "the programs that are run meet every kind of handover" {
  reports =
    List.filled_by(300, seed => run_random_program(u32(seed), u32(seed % 3), has_calls: true))
  for phrase in ["with nothing", "with env\n", "with env2", "with cell", "with [env"] {
    expect reports.count(report => report.contains(phrase)) >= 10
  }
}

test "the programs that are run reach the largest size and count" {
  descriptions = List.filled_by(300, seed => random_description(u32(seed)))
  for limit in [" 4294967295\n", " 18446744073709551615 "] {
    expect descriptions.count(description => description.contains(limit)) >= 20
  }
}
