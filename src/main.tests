// These tests run the real main on a simulated machine.
import server/scenarios { CommandResult, run_command, start_command }

const flats: Str = embed "../examples/flats.panels"
const flats_report: Str = embed "../examples/flats.report"
const office: Str = embed "../examples/office.panels"
const office_report: Str = embed "../examples/office.report"

const undefined_category = """
  category lighting at 100%
  panel Main \{
    load ligthing 5 kVA on A
  }
  """

fn with_tool(scene: fn()) {
  scenarios.run(
    main,
    autostart: false,
    files: [("flats", flats), ("typo", undefined_category)],
    scene,
  )
}

test "a description is read from a file or from standard input" with scenarios {
  with_tool(() => {
    expect run_command("flats") == CommandResult { stdout: flats_report }
    expect run_command("", input: flats) == CommandResult { stdout: flats_report }
    expect run_command("-", input: flats) == CommandResult { stdout: flats_report }
  })
}

// The figures in office.report were checked by a separate calculation. If they have to change, work
// them out again, and don't just save what the program prints.
test "the example that uses the whole language has exactly its report" with scenarios {
  with_tool(() => {
    expect run_command("", input: office) == CommandResult { stdout: office_report }
  })
}

test "an undefined category stops the run with the offending line" with scenarios {
  message = "3: category 'ligthing' isn't defined\n  3 | load ligthing 5 kVA on A\n"
  with_tool(() => {
    expect run_command("typo") == CommandResult { exit_code: 1, stderr: "typo:{message}" }
    expect run_command("", input: undefined_category)
      == CommandResult { exit_code: 1, stderr: "<stdin>:{message}" }
  })
}

test "a panel that contains itself stops the run with the offending line" with scenarios {
  input = "panel Main \{ feed Sub }\npanel Sub \{\n  feed Main\n}\n"
  with_tool(() => {
    expect run_command("", input: input) == CommandResult {
      exit_code: 1,
      stderr: "<stdin>:3: panel 'Main' contains itself: Main > Sub > Main\n  3 | feed Main\n",
    }
  })
}

test "a missing file or a wrong option exits with 2" with scenarios {
  with_tool(() => {
    expect run_command("x")
      == CommandResult { exit_code: 2, stderr: "panelload: \"x\": no such file or folder\n" }
    expect run_command("--fast").exit_code == 2
    expect run_command("--help").stdout.contains("usage")
  })
}

test "a reader that goes away ends the tool with 141" with scenarios {
  with_tool(() => {
    process = start_command("flats")
    process.close_output()
    expect process.wait_for_exit(1m) == 141
  })
}
