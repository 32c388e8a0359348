// panelload [--kva | --amps] [FILE]
//
// Reads a building's description, and prints the raw and the reduced load on every feeder, or
// else its currents and its rating.
import cli
import io
import ./interpreter { View }
import ./messages
import ./schedule

// Prints the raw and the reduced load on each phase of every feeder in a building.
data Options {
  file: cli.FileOrDash?,  // the building's description, or else standard input
  kva: Bool,              // print the loads in kVA to one decimal, and not in VA
  amps: Bool,             // print each feeder's currents and rating instead
} where not (kva and amps), "--kva can't be used with --amps, since the schedule has no VA in it"

Options is cli.Cli { file as "FILE" }

fn Options.view(self) -> View {
  if @amps { :schedule } else if @kva { :report_in_kva } else { :report_in_va }
}

const exit_mistake: u8 = 1
const exit_unreadable: u8 = 2
const exit_output_lost: u8 = 3
const exit_too_small: u8 = 4

fn main() -> u8 {
  // After a mistake no report is printed, and the exit code says so.
  claim if interpreter.interpret failed _ { result == 1 and io.with_stdout never called }
  claim before io.with_stdout(_) { interpreter.interpret returned _ }
  claim never uses Stdout except [io.with_stdout, cli.report, cli.read]

  // A schedule that has a rating below its feeder's needs never ends in success.
  claim every schedule.draw_up(_, _) returned entries {
    if any entry in entries { schedule.has_undersized(entry) } { result == 4 or result == 3 }
  }

  options = cli.read<Options>("panelload") catch e { return cli.report(e) }
  file = options.file?.file()
  input = io.reader_or_stdin(file?.path()).read_all() catch e {
    return io.report(exit_unreadable, "panelload: {e}")
  }

  output = interpreter.interpret(input, options.view()) catch mistake {
    io.print_error(messages.describe(mistake, file?.text() else "<stdin>", input))
    return exit_mistake
  }

  io.with_stdout(print => print(output.text)) catch e {
    return io.report(exit_output_lost, "panelload: the report is incomplete: {e}")
  }

  if output.has_too_small { exit_too_small } else { 0 }
}
