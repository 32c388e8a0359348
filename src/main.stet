// panelload [FILE]
//
// Reads a building's description, and prints the raw and the reduced load on every feeder.
import cli
import io
import ./interpreter

// Prints the raw and the reduced load on each phase of every feeder in a building.
data Options {
  file: cli.FileOrDash?,  // the building's description, or else standard input
}

Options is cli.Cli { file as "FILE" }

const exit_mistake: u8 = 1
const exit_unreadable: u8 = 2
const exit_output_lost: u8 = 3

fn main() -> u8 {
  // After a mistake no report is printed, and the exit code says so.
  claim if interpreter.interpret failed _ { result == 1 and io.with_stdout never called }
  claim before io.with_stdout(_) { interpreter.interpret returned _ }
  claim never uses Stdout except [io.with_stdout, cli.report, cli.read]

  options = cli.read<Options>("panelload") catch e { return cli.report(e) }
  file = options.file?.file()
  input = io.reader_or_stdin(file?.path()).read_all() catch e {
    return io.report(exit_unreadable, "panelload: {e}")
  }

  report = interpreter.interpret(input) catch mistake {
    io.print_error(interpreter.describe(mistake, file?.text() else "<stdin>", input))
    return exit_mistake
  }

  io.with_stdout(print => print(report)) catch e {
    return io.report(exit_output_lost, "panelload: the report is incomplete: {e}")
  }

  0
}
