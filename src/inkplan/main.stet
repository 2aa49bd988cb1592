// inkplan [FILE]
//
// Reads a design, and prints the order of its screens and flashes.
import cli
import inkplan
import io
import system

const exit_refused: u8 = 1
const exit_bad_input: u8 = 2
const exit_output_lost: u8 = 3

// Prints the order of screens and flashes for a design.
data Options {
  file: cli.FileOrDash?,  // the design, or else standard input
}

Options is cli.Cli { file as "FILE" }

fn complain(exit_code: u8, message: Str) -> u8 {
  io.report(exit_code, "inkplan: {system.unquoted_line(message)}")
}

fn main() -> u8 {
  options = cli.read<Options>("inkplan") catch e { return cli.report(e) }
  bytes = io.reader_or_stdin(options.file?.path()).read_all() catch e {
    return complain(exit_bad_input, "{e}")
  }

  text = bytes.utf8() else return complain(exit_bad_input, "the design isn't UTF-8 text")
  design = inkplan.parse(text) catch e { return complain(exit_bad_input, e.text()) }
  plan = inkplan.plan(design) catch refusal {
    io.print_error(inkplan.refusal_text(design, refusal).trim_end())
    return exit_refused
  }

  io.with_stdout(add => add(inkplan.plan_text(design, plan))) catch e {
    return complain(exit_output_lost, "the plan is incomplete: {e}")
  }

  0
}
