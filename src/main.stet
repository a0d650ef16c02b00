// envplan [--load-cost BYTES] [--by-value] [FILE]
//
// Exits with 1 for a mistake in the description, 2 for a wrong option or unreadable input, and 3 if
// output was lost.
import cli
import io
import system
import ./parse { parse }
import ./planner { make_plan }
import ./report { write_report }

// Lays out the captured variables of nested functions. Reads standard input if there's no FILE.
data Options {
  file: cli.FileOrDash?,
  load_cost: u32 = 4,  // how many allocated bytes are as bad as one extra load
  by_value: Bool,      // pass environments of one word by value
}

Options is cli.Cli { file as "FILE", load_cost as "--load-cost BYTES" }

fn main() -> u8 {
  options = cli.read<Options>("envplan") catch e { return cli.report(e) }
  input = io.reader_or_stdin(options.file?.path()).read_all() catch e {
    return report_error(2, "{e}")
  }

  program = parse(input) catch mistake {
    return report_error(1, "line {mistake.line}: {mistake.problem.message()}")
  }

  plan = make_plan(program, options.load_cost, options.by_value)
  io.with_stdout(add => write_report(program, plan, add)) catch e {
    return report_error(3, "the output is incomplete: {e}")
  }

  0
}

// Prints the message on standard error, with any control characters escaped, and returns the code.
fn report_error(exit_code: u8, message: Str) -> u8 {
  io.report(exit_code, "envplan: {system.unquoted_line(message)}")
}
