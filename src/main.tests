// Runs the real main on a simulated machine. These tests cover the command line and where the input
// comes from. Those in end_to_end/ use the same helpers, and cover what's printed.
import server/scenarios { CommandResult, run_command, start_command, write_file }

pub const flats: Str = embed "../examples/flats.panels"
const flats_report: Str = embed "../examples/flats.report"
pub const office: Str = embed "../examples/office.panels"
const office_report: Str = embed "../examples/office.report"
const office_schedule: Str = embed "../examples/office.schedule"

pub const undefined_category = """
  category lighting at 100%
  panel Main \{
    load ligthing 5 kVA on A
  }
  """

// The machine has the files `flats` and `typo`.
pub fn with_tool(scene: fn()) {
  scenarios.run(
    main,
    autostart: false,
    files: [("flats", flats), ("typo", undefined_category)],
    scene,
  )
}

// Checks what's printed for a description, both from standard input and from a file.
pub fn expect_output(options: Str, input: Str, output: Str, exit_code: u8 = 0) {
  with_tool(() => {
    write_file("building", input)
    expected = CommandResult { exit_code, stdout: "{output}\n" }
    expect run_command(options, input: input) == expected
    expect run_command("{options} building") == expected
    expect run_command("building {options}") == expected
  })
}

test "a description is read from a file or from standard input" with scenarios {
  with_tool(() => {
    expect run_command("flats") == CommandResult { stdout: flats_report }
    expect run_command("", input: flats) == CommandResult { stdout: flats_report }
    expect run_command("-", input: flats) == CommandResult { stdout: flats_report }
  })
}

// The figures in office.report and office.schedule were checked by a separate calculation. If they
// have to change, work them out again, and don't just save what the program prints.
test "the example that uses the whole language has exactly its report and its schedule"
    with scenarios {
  with_tool(() => {
    expect run_command("", input: office) == CommandResult { stdout: office_report }
    expect run_command("--amps", input: office) == CommandResult { stdout: office_schedule }
  })
}

test "a missing file or a wrong option exits with 2" with scenarios {
  with_tool(() => {
    expect run_command("x")
      == CommandResult { exit_code: 2, stderr: "panelload: \"x\": no such file or folder\n" }
    expect run_command("--amps missing.panels") == CommandResult {
      exit_code: 2,
      stderr: "panelload: \"missing.panels\": no such file or folder\n",
    }

    expect run_command("--fast").exit_code == 2
    expect run_command("--help").stdout.contains("usage")
  })
}

test "--kva with --amps is a wrong option, whatever the input" with scenarios {
  input = """
    supply Shop at 208/120 V
    category heat at 100%
    panel Shop \{
      rating 15 A
      load heat 9.6 kVA on A B
    }
    """
  options = each("--kva --amps", "--amps --kva", "--kva --amps typo", "--kva --amps missing")
  with_tool(() => {
    expect run_command(options, input: input) == CommandResult {
      exit_code: 2,
      stderr: "panelload: --kva can't be used with --amps, since the schedule has no VA in it "
        + "(see --help)\n",
    }
  })
}

test "--help describes --kva" with scenarios {
  with_tool(() => {
    expect run_command("--help").stdout.contains("--kva   print the loads in kVA to one decimal")
  })
}

test "a reader that goes away ends the tool with 141" with scenarios {
  with_tool(() => {
    process = start_command("flats")
    process.close_output()
    expect process.wait_for_exit(1m) == 141
  })
}
