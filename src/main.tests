// These tests run the real main on a simulated machine.
import server/scenarios { CommandResult, run_command, start_command, write_file }

const flats: Str = embed "../examples/flats.panels"
const flats_report: Str = embed "../examples/flats.report"
const office: Str = embed "../examples/office.panels"
const office_report: Str = embed "../examples/office.report"
const office_schedule: Str = embed "../examples/office.schedule"

const undefined_category = """
  category lighting at 100%
  panel Main \{
    load ligthing 5 kVA on A
  }
  """

fn with_tool(scene: fn()) {
  scenarios.run(
    main,
    autostart: false,
    files: [("flats", flats), ("typo", undefined_category)],
    scene,
  )
}

test "a description is read from a file or from standard input" with scenarios {
  with_tool(() => {
    expect run_command("flats") == CommandResult { stdout: flats_report }
    expect run_command("", input: flats) == CommandResult { stdout: flats_report }
    expect run_command("-", input: flats) == CommandResult { stdout: flats_report }
  })
}

// The figures in office.report and office.schedule were checked by a separate calculation. If they
// have to change, work them out again, and don't just save what the program prints.
test "the example that uses the whole language has exactly its report and its schedule"
    with scenarios {
  with_tool(() => {
    expect run_command("", input: office) == CommandResult { stdout: office_report }
    expect run_command("--amps", input: office) == CommandResult { stdout: office_schedule }
  })
}

test "an undefined category stops the run with the offending line" with scenarios {
  message = "3: category 'ligthing' isn't defined\n  3 | load ligthing 5 kVA on A\n"
  options = each("", "--kva")
  with_tool(() => {
    expect run_command("{options} typo") == CommandResult { exit_code: 1, stderr: "typo:{message}" }
    expect run_command(options, input: undefined_category)
      == CommandResult { exit_code: 1, stderr: "<stdin>:{message}" }
  })
}

test "a panel that contains itself stops the run with the offending line" with scenarios {
  input = "panel Main \{ feed Sub }\npanel Sub \{\n  feed Main\n}\n"
  with_tool(() => {
    expect run_command("", input: input) == CommandResult {
      exit_code: 1,
      stderr: "<stdin>:3: panel 'Main' contains itself: Main > Sub > Main\n  3 | feed Main\n",
    }
  })
}

test "a missing file or a wrong option exits with 2" with scenarios {
  with_tool(() => {
    expect run_command("x")
      == CommandResult { exit_code: 2, stderr: "panelload: \"x\": no such file or folder\n" }
    expect run_command("--amps missing.panels") == CommandResult {
      exit_code: 2,
      stderr: "panelload: \"missing.panels\": no such file or folder\n",
    }

    expect run_command("--fast").exit_code == 2
    expect run_command("--help").stdout.contains("usage")
  })
}

test "a reader that goes away ends the tool with 141" with scenarios {
  with_tool(() => {
    process = start_command("flats")
    process.close_output()
    expect process.wait_for_exit(1m) == 141
  })
}

// Checks the schedule of a description, both from standard input and from a file.
fn expect_schedule(input: Str, exit_code: u8, schedule: Str) {
  with_tool(() => {
    write_file("building", input)
    expected = CommandResult { exit_code, stdout: "{schedule}\n" }
    expect run_command("--amps", input: input) == expected
    expect run_command("--amps building") == expected
    expect run_command("building --amps") == expected
  })
}

test "--amps prints the schedule in place of the report" with scenarios {
  input = """
    supply Main at 208/120 V
    breakers 15 20 30 40 50 60 100 A
    category lighting \{
      first 3 kVA at 100%
      up to 120 kVA at 35%
      rest at 25%
    }
    category motors at 125%
    panel Main \{
      load motors 7.2 kVA on A B C
      panel Flat-1 \{
        rating 100 A
        load lighting 6 kVA on A
      }
      panel Flat-2 \{
        load lighting 4 kVA on B C
      }
    }
    """
  schedule = """
    Feeder to  From        Volts       A     B     C  Needs  Rating  Status
    Main       the supply  208/120  52.3  35.5  35.5   52.3      60  chosen
    Flat-1     Main        208/120  33.8   0.0   0.0   33.8     100  ok
    Flat-2     Main        208/120   0.0  16.2  16.2   16.2      20  chosen
    """
  expect_schedule(input, exit_code: 0, schedule)
}

test "a rating may equal the need, and a VA more is too much" with scenarios {
  input = """
    category heat at 100%
    category outlets at 100%
    panel Main \{
      panel Pair \{
        rating 20 A
        load heat 4160 VA on A B
      }
      panel Exact \{
        load heat 1000 VA on C
        load outlets 1400 VA on C
      }
      panel Over \{
        load outlets 2401 VA on B
        rating 20 A
      }
      panel Spare \{
      }
    }
    breakers 30 15 60 20 A
    supply Main at 120/208 V
    """
  schedule = """
    Feeder to  From        Volts       A     B     C  Needs  Rating  Status
    Main       the supply  208/120  20.0  40.1  20.0   40.1      60  chosen
    Pair       Main        208/120  20.0  20.0   0.0   20.0      20  ok
    Exact      Main        208/120   0.0   0.0  20.0   20.0      20  chosen
    Over       Main        208/120   0.0  20.1   0.0   20.1      20  TOO SMALL
    Spare      Main        208/120   0.0   0.0   0.0    0.0      15  chosen
    """
  expect_schedule(input, exit_code: 4, schedule)
}

test "a feeder needs as much as the feeders below it" with scenarios {
  input = """
    supply Main at 208/120 V
    category lighting \{
      first 3 kVA at 100%
      up to 120 kVA at 35%
      rest at 25%
    }
    panel Main \{
      rating 20 A
      feed Riser
    }
    panel Riser \{
      panel F1 \{ load lighting 3 kVA on A }
      panel F2 \{ load lighting 3 kVA on B }
      panel F3 \{ load lighting 3 kVA on C }
    }
    """
  schedule = """
    Feeder to  From        Volts       A     B     C  Needs  Rating  Status
    Main       the supply  208/120  14.2  14.2  14.2   25.0      20  TOO SMALL
    Riser      Main        208/120  14.2  14.2  14.2   25.0       -  unrated
    F1         Riser       208/120  25.0   0.0   0.0   25.0       -  unrated
    F2         Riser       208/120   0.0  25.0   0.0   25.0       -  unrated
    F3         Riser       208/120   0.0   0.0  25.0   25.0       -  unrated
    """
  expect_schedule(input, exit_code: 4, schedule)
}

test "each supply has its own voltages, and the largest breaker may be too small" with scenarios {
  input = """
    supply House at 240/120 V
    supply "Plant room" at 400/230 V
    breakers 100 400 1000 A
    category heat at 100%
    panel "Plant room" \{
      load heat 828 kVA on A B C
      panel Kiln \{ load heat 40 kVA on A C }
    }
    panel House \{ load heat 12 kVA on A B }
    """
  schedule = """
    Feeder to   From        Volts          A        B        C    Needs  Rating  Status
    Plant room  the supply  400/230  1,300.0  1,200.0  1,300.0  1,300.0   1,000  TOO SMALL
    Kiln        Plant room  400/230    100.0      0.0    100.0    100.0     100  chosen
    House       the supply  240/120     50.0     50.0      0.0     50.0     100  chosen
    """
  expect_schedule(input, exit_code: 4, schedule)
}

test "a wrong supply stops the run, whatever the options" with scenarios {
  transformer = """
    supply Main at 480/277 V
    supply Sub at 208/120 V
    category heat at 100%
    panel Main \{ feed Sub }
    panel Sub \{ load heat 2 kVA on A }
    """
  far_apart = """
    category heat at 100%
    panel Main \{ load heat 2 kVA on A }
    supply Main at 480/120 V
    """
  options = each("", "--amps", "--kva")
  with_tool(() => {
    expect run_command(options, input: transformer) == CommandResult {
      exit_code: 1,
      stderr: "<stdin>:2: panel 'Sub' can't have a supply, since another panel feeds it, "
        + "on line 4\n  2 | supply Sub at 208/120 V\n",
    }

    expect run_command(options, input: far_apart) == CommandResult {
      exit_code: 1,
      stderr: "<stdin>:3: the higher voltage has to be from 1.7 to 2 times the lower\n"
        + "  3 | supply Main at 480/120 V\n",
    }
  })
}

test "--amps needs a supply, even if the file has none" with scenarios {
  with_tool(() => {
    expect run_command("--amps flats") == CommandResult {
      exit_code: 1,
      stderr: "flats:11: panel 'Main' has no supply, and no panel feeds it\n  11 | panel Main \{\n",
    }
  })
}

// Checks the report of a description, both from standard input and from a file.
fn expect_report(options: Str, input: Str, report: Str) {
  with_tool(() => {
    write_file("building", input)
    expected = CommandResult { stdout: "{report}\n" }
    expect run_command(options, input: input) == expected
    expect run_command("{options} building") == expected
  })
}

test "--kva prints the same report in kVA" with scenarios {
  input = """
    category lighting \{
      first 3 kVA at 100%
      up to 120 kVA at 35%
      rest at 25%
    }
    category motors at 125%
    panel Main \{
      load motors 7.2 kVA on A B C
      panel Flat-1 \{ load lighting 6 kVA on A }
      panel Flat-2 \{ load lighting 4 kVA on B C }
    }
    """
  report = """
    Feeder to Main, from the supply  kVA        A    B    C  Total
      lighting                       raw      6.0  2.0  2.0   10.0
                                     reduced  3.3  1.1  1.1    5.5
      motors                         raw      2.4  2.4  2.4    7.2
                                     reduced  3.0  3.0  3.0    9.0
      ALL LOADS                      raw      8.4  4.4  4.4   17.2
                                     reduced  6.3  4.1  4.1   14.5

    Feeder to Flat-1, from Main      kVA        A    B    C  Total
      lighting                       raw      6.0  0.0  0.0    6.0
                                     reduced  4.1  0.0  0.0    4.1
      ALL LOADS                      raw      6.0  0.0  0.0    6.0
                                     reduced  4.1  0.0  0.0    4.1

    Feeder to Flat-2, from Main      kVA        A    B    C  Total
      lighting                       raw      0.0  2.0  2.0    4.0
                                     reduced  0.0  1.7  1.7    3.4
      ALL LOADS                      raw      0.0  2.0  2.0    4.0
                                     reduced  0.0  1.7  1.7    3.4
    """
  expect_report("--kva", input, report)
}

test "a figure between two tenths of a kVA is rounded up" with scenarios {
  input = """
    category general at 100%
    panel Bell \{ load general 1 VA on C }
    panel Exact \{ load general 1200 VA on B }
    panel Over \{ load general 1201 VA on B }
    panel Spare \{ }
    """
  report = """
    Feeder to Bell, from the supply   kVA        A    B    C  Total
      general                         raw      0.0  0.0  0.1    0.1
                                      reduced  0.0  0.0  0.1    0.1
      ALL LOADS                       raw      0.0  0.0  0.1    0.1
                                      reduced  0.0  0.0  0.1    0.1

    Feeder to Exact, from the supply  kVA        A    B    C  Total
      general                         raw      0.0  1.2  0.0    1.2
                                      reduced  0.0  1.2  0.0    1.2
      ALL LOADS                       raw      0.0  1.2  0.0    1.2
                                      reduced  0.0  1.2  0.0    1.2

    Feeder to Over, from the supply   kVA        A    B    C  Total
      general                         raw      0.0  1.3  0.0    1.3
                                      reduced  0.0  1.3  0.0    1.3
      ALL LOADS                       raw      0.0  1.3  0.0    1.3
                                      reduced  0.0  1.3  0.0    1.3

    Feeder to Spare, from the supply  kVA        A    B    C  Total
      ALL LOADS                       raw      0.0  0.0  0.0    0.0
                                      reduced  0.0  0.0  0.0    0.0
    """
  expect_report("--kva", input, report)
}

test "a figure in kVA has commas from 1,000 up" with scenarios {
  input = """
    category furnace at 80%
    panel Works \{
      load furnace 3.75 MVA on A B C
      panel Kiln \{ load furnace 999901 VA on A }
    }
    """
  report = """
    Feeder to Works, from the supply  kVA            A        B        C    Total
      furnace                         raw      2,250.0  1,250.0  1,250.0  4,750.0
                                      reduced  1,800.0  1,000.0  1,000.0  3,800.0
      ALL LOADS                       raw      2,250.0  1,250.0  1,250.0  4,750.0
                                      reduced  1,800.0  1,000.0  1,000.0  3,800.0

    Feeder to Kiln, from Works        kVA            A        B        C    Total
      furnace                         raw      1,000.0      0.0      0.0  1,000.0
                                      reduced    800.0      0.0      0.0    800.0
      ALL LOADS                       raw      1,000.0      0.0      0.0  1,000.0
                                      reduced    800.0      0.0      0.0    800.0
    """
  expect_report("--kva", input, report)
}

test "loads are added and reduced in VA, with or without --kva" with scenarios {
  input = """
    category motors at 125%
    panel Main \{
      panel Pump-1 \{ load motors 1010 VA on A }
      panel Pump-2 \{ load motors 1010 VA on A }
    }
    """
  in_va = """
    Feeder to Main, from the supply  VA           A  B  C  Total
      motors                         raw      2,020  0  0  2,020
                                     reduced  2,525  0  0  2,525
      ALL LOADS                      raw      2,020  0  0  2,020
                                     reduced  2,525  0  0  2,525

    Feeder to Pump-1, from Main      VA           A  B  C  Total
      motors                         raw      1,010  0  0  1,010
                                     reduced  1,263  0  0  1,263
      ALL LOADS                      raw      1,010  0  0  1,010
                                     reduced  1,263  0  0  1,263

    Feeder to Pump-2, from Main      VA           A  B  C  Total
      motors                         raw      1,010  0  0  1,010
                                     reduced  1,263  0  0  1,263
      ALL LOADS                      raw      1,010  0  0  1,010
                                     reduced  1,263  0  0  1,263
    """
  in_kva = """
    Feeder to Main, from the supply  kVA        A    B    C  Total
      motors                         raw      2.1  0.0  0.0    2.1
                                     reduced  2.6  0.0  0.0    2.6
      ALL LOADS                      raw      2.1  0.0  0.0    2.1
                                     reduced  2.6  0.0  0.0    2.6

    Feeder to Pump-1, from Main      kVA        A    B    C  Total
      motors                         raw      1.1  0.0  0.0    1.1
                                     reduced  1.3  0.0  0.0    1.3
      ALL LOADS                      raw      1.1  0.0  0.0    1.1
                                     reduced  1.3  0.0  0.0    1.3

    Feeder to Pump-2, from Main      kVA        A    B    C  Total
      motors                         raw      1.1  0.0  0.0    1.1
                                     reduced  1.3  0.0  0.0    1.3
      ALL LOADS                      raw      1.1  0.0  0.0    1.1
                                     reduced  1.3  0.0  0.0    1.3
    """
  (options, report) = each(("", in_va), ("--kva", in_kva))
  expect_report(options, input, report)
}

test "--kva compares no rating" with scenarios {
  input = """
    supply Shop at 208/120 V
    category heat at 100%
    panel Shop \{
      rating 15 A
      load heat 9.6 kVA on A B
    }
    """
  report = """
    Feeder to Shop, from the supply  kVA        A    B    C  Total
      heat                           raw      4.8  4.8  0.0    9.6
                                     reduced  4.8  4.8  0.0    9.6
      ALL LOADS                      raw      4.8  4.8  0.0    9.6
                                     reduced  4.8  4.8  0.0    9.6
    """
  expect_report("--kva", input, report)
}

test "phases in kVA add up to their total, in ALL LOADS too" with scenarios {
  input = """
    category heat at 100%
    category outlets at 50%
    panel Main \{
      load heat 1010 VA on A B C
      load outlets 2020 VA on B C
      load outlets 10 VA on A
    }
    """
  report = """
    Feeder to Main, from the supply  kVA        A    B    C  Total
      heat                           raw      0.4  0.4  0.3    1.1
                                     reduced  0.4  0.4  0.3    1.1
      outlets                        raw      0.1  1.0  1.0    2.1
                                     reduced  0.1  0.5  0.5    1.1
      ALL LOADS                      raw      0.5  1.4  1.3    3.2
                                     reduced  0.5  0.9  0.8    2.2
    """
  expect_report("--kva", input, report)
}

test "--kva with --amps is a wrong option, whatever the input" with scenarios {
  input = """
    supply Shop at 208/120 V
    category heat at 100%
    panel Shop \{
      rating 15 A
      load heat 9.6 kVA on A B
    }
    """
  options = each("--kva --amps", "--amps --kva", "--kva --amps typo", "--kva --amps missing")
  with_tool(() => {
    expect run_command(options, input: input) == CommandResult {
      exit_code: 2,
      stderr: "panelload: --kva can't be used with --amps, since the schedule has no VA in it "
        + "(see --help)\n",
    }
  })
}

test "--help describes --kva" with scenarios {
  with_tool(() => {
    expect run_command("--help").stdout.contains("--kva   print the loads in kVA to one decimal")
  })
}

test "a point that may separate thousands of VA stops the run" with scenarios {
  input = """
    supply Main at 400/230 V
    category heat at 100%
    panel Main \{
      rating 16 A
      load heat 7.500 VA on A
    }
    """
  options = each("--amps", "", "--kva")
  with_tool(() => {
    expect run_command(options, input: input) == CommandResult {
      exit_code: 1,
      stderr: "<stdin>:5: '7.500 VA' could mean two things: write 7500 VA if the point separates "
        + "thousands, or 7.5000 VA if it's a decimal point\n  5 | load heat 7.500 VA on A\n",
    }
  })
}

test "any other point is a decimal point" with scenarios {
  input = """
    category general at 100%
    panel Main \{
      load general 1.500 kVA on A  # not 1.500 VA
      load general 1000 * 10.7640 VA on B
      load general 1.732 * 1000 * 1.50 VA on C
    }
    """
  report = """
    Feeder to Main, from the supply  VA           A       B      C   Total
      general                        raw      1,500  10,764  2,598  14,862
                                     reduced  1,500  10,764  2,598  14,862
      ALL LOADS                      raw      1,500  10,764  2,598  14,862
                                     reduced  1,500  10,764  2,598  14,862
    """
  expect_report("", input, report)
}

test "ALL LOADS in kVA is the sum of the figures above it" with scenarios {
  input = """
    category lighting at 100%
    category outlets at 100%
    category motors at 125%
    panel Main \{
      load motors 1000 VA on A B C
      panel Floor \{
        load lighting 4725 VA on A
        load outlets 7050 VA on B
      }
    }
    """
  report = """
    Feeder to Main, from the supply  kVA        A    B    C  Total
      lighting                       raw      4.8  0.0  0.0    4.8
                                     reduced  4.8  0.0  0.0    4.8
      outlets                        raw      0.0  7.1  0.0    7.1
                                     reduced  0.0  7.1  0.0    7.1
      motors                         raw      0.4  0.3  0.3    1.0
                                     reduced  0.5  0.4  0.4    1.3
      ALL LOADS                      raw      5.2  7.4  0.3   12.9
                                     reduced  5.3  7.5  0.4   13.2

    Feeder to Floor, from Main       kVA        A    B    C  Total
      lighting                       raw      4.8  0.0  0.0    4.8
                                     reduced  4.8  0.0  0.0    4.8
      outlets                        raw      0.0  7.1  0.0    7.1
                                     reduced  0.0  7.1  0.0    7.1
      ALL LOADS                      raw      4.8  7.1  0.0   11.9
                                     reduced  4.8  7.1  0.0   11.9
    """
  expect_report("--kva", input, report)
}

test "a reduction raises no phase in kVA" with scenarios {
  input = """
    category heat at 98%
    panel Two \{
      load heat 1040 VA on A
      load heat 2050 VA on B
    }
    panel Three \{
      load heat 540 VA on A
      load heat 4060 VA on B
      load heat 9200 VA on C
    }
    """
  report = """
    Feeder to Two, from the supply    kVA        A    B    C  Total
      heat                            raw      1.0  2.1  0.0    3.1
                                      reduced  1.0  2.1  0.0    3.1
      ALL LOADS                       raw      1.0  2.1  0.0    3.1
                                      reduced  1.0  2.1  0.0    3.1

    Feeder to Three, from the supply  kVA        A    B    C  Total
      heat                            raw      0.5  4.1  9.2   13.8
                                      reduced  0.5  4.0  9.1   13.6
      ALL LOADS                       raw      0.5  4.1  9.2   13.8
                                      reduced  0.5  4.0  9.1   13.6
    """
  expect_report("--kva", input, report)
}

test "a right-to-left name in the schedule is between left-to-right marks" with scenarios {
  (main_panel, kitchen) = ("ראשי", "מטבח")
  input = """
    supply {main_panel} at 400/230 V
    category heat at 100%
    panel {main_panel} \{
      panel {kitchen} \{
        load heat 2300 VA on A
        load heat 4600 VA on B
        load heat 6900 VA on C
      }
      panel Lift \{ load heat 6900 VA on A B C }
    }
    """
  schedule = """
    Feeder to  From        Volts       A     B     C  Needs  Rating  Status
    MAIN       the supply  400/230  20.0  30.0  40.0   40.0       -  unrated
    KTCH       MAIN        400/230  10.0  20.0  30.0   30.0       -  unrated
    Lift       MAIN        400/230  10.0  10.0  10.0   10.0       -  unrated
    """
  marked = schedule
    .replace("MAIN", "\u{200e}{main_panel}\u{200e}")
    .replace("KTCH", "\u{200e}{kitchen}\u{200e}")
  expect_schedule(input, exit_code: 0, marked)
}

test "a right-to-left name has its marks in the report, but not in a message" with scenarios {
  lights = "إنارة"
  board = "لوحة 2"
  input = """
    category {lights} at 50%
    panel Main \{
      panel "{board}" \{ load {lights} 1200 VA on B }
    }
    """
  report = """
    Feeder to Main, from the supply  VA       A      B  C  Total
      LIGHT                          raw      0  1,200  0  1,200
                                     reduced  0    600  0    600
      ALL LOADS                      raw      0  1,200  0  1,200
                                     reduced  0    600  0    600

    Feeder to BOARD2, from Main      VA       A      B  C  Total
      LIGHT                          raw      0  1,200  0  1,200
                                     reduced  0    600  0    600
      ALL LOADS                      raw      0  1,200  0  1,200
                                     reduced  0    600  0    600
    """
  marked =
    report.replace("LIGHT", "\u{200e}{lights}\u{200e}").replace("BOARD2", "\u{200e}{board}\u{200e}")
  expect_report("", input, marked)

  line = "panel Main \{ feed {lights} }"
  with_tool(() => {
    expect run_command("", input: line) == CommandResult {
      exit_code: 1,
      stderr: "<stdin>:1: panel '{lights}' isn't defined\n  1 | {line}\n",
    }
  })
}

test "two thirds of a load is exactly enough for its rating" with scenarios {
  input = """
    supply Main at 208/120 V
    category kitchen at 2 / 3 * 100%
    panel Main \{
      rating 20 A
      load kitchen 3600 VA on A
    }
    """
  schedule = """
    Feeder to  From        Volts       A    B    C  Needs  Rating  Status
    Main       the supply  208/120  20.0  0.0  0.0   20.0      20  ok
    """
  expect_schedule(input, exit_code: 0, schedule)
}

test "percentages are exact in tiers too, and only the total is rounded" with scenarios {
  input = """
    category kitchen \{
      first 1000 VA at 2 / 3 * 100%
      rest at 100% / 3
    }
    category motors at 100% / 0.85
    panel Main \{
      load motors 850 kVA on C
      panel Left \{ load kitchen 1000 VA on A }
      panel Right \{ load kitchen 1000 VA on B }
    }
    """
  report = """
    Feeder to Main, from the supply  VA           A      B          C      Total
      kitchen                        raw      1,000  1,000          0      2,000
                                     reduced    500    500          0      1,000
      motors                         raw          0      0    850,000    850,000
                                     reduced      0      0  1,000,000  1,000,000
      ALL LOADS                      raw      1,000  1,000    850,000    852,000
                                     reduced    500    500  1,000,000  1,001,000

    Feeder to Left, from Main        VA           A      B          C      Total
      kitchen                        raw      1,000      0          0      1,000
                                     reduced    667      0          0        667
      ALL LOADS                      raw      1,000      0          0      1,000
                                     reduced    667      0          0        667

    Feeder to Right, from Main       VA           A      B          C      Total
      kitchen                        raw          0  1,000          0      1,000
                                     reduced      0    667          0        667
      ALL LOADS                      raw          0  1,000          0      1,000
                                     reduced      0    667          0        667
    """
  expect_report("", input, report)
}

test "sizes and percentages are formulas, and a panel may be written above the one that feeds it"
    with scenarios {
  input = """
    let area = 85
    let general = max(area * 33 VA, 2.5 kVA)
    panel "Plant room" \{
      load pumps 900 VA / 0.9 on A B C
      load lighting min(general, 100 VA / 0.9) on C
    }
    panel Main \{
      load lighting 4 * general on A B
      feed "Plant room"
    }
    category pumps at 100% + 25%
    category lighting \{
      first 3 kVA at 100%
      next 7 kVA at 35%
      rest at 25%
    }
    """
  report = """
    Feeder to Main, from the supply  VA           A      B    C   Total
      pumps                          raw        334    333  333   1,000
                                     reduced    418    416  416   1,250
      lighting                       raw      5,610  5,610  112  11,332
                                     reduced  2,863  2,863   57   5,783
      ALL LOADS                      raw      5,944  5,943  445  12,332
                                     reduced  3,281  3,279  473   7,033

    Feeder to Plant room, from Main  VA           A      B    C   Total
      pumps                          raw        334    333  333   1,000
                                     reduced    418    416  416   1,250
      lighting                       raw          0      0  112     112
                                     reduced      0      0  112     112
      ALL LOADS                      raw        334    333  445   1,112
                                     reduced    418    416  528   1,362
    """
  expect_report("", input, report)
}

test "a cycle may pass through a panel that's written in place" with scenarios {
  input = """
    panel Main \{ feed Riser }
    panel Riser \{
      panel Flat \{
        feed Main
      }
    }
    """
  with_tool(() => {
    expect run_command("", input: input) == CommandResult {
      exit_code: 1,
      stderr: "<stdin>:4: panel 'Main' contains itself: Main > Riser > Flat > Main\n"
        + "  4 | feed Main\n",
    }
  })
}

test "a second feeder to a panel stops the run, and both lines are named" with scenarios {
  input = """
    category heat at 100%
    panel East \{ feed Kitchen }
    panel West \{ feed Kitchen }
    panel Kitchen \{ load heat 9 kVA on A B C }
    """
  with_tool(() => {
    write_file("shop.panels", input)
    expect run_command("shop.panels") == CommandResult {
      exit_code: 1,
      stderr: "shop.panels:3: panel 'Kitchen' already has a feeder, on line 2\n"
        + "  3 | panel West \{ feed Kitchen }\n",
    }
  })
}

test "one file may mix line endings, and ways of typing an accent" with scenarios {
  input = "\u{feff}category heat at 75%\r\npanel Main \{ feed Ku\u{308}che }\r\n# the oven\r"
    + "panel K\u{fc}che \{ load heat 4 kVA on A C }\r\n"
  report = """
    Feeder to Main, from the supply  VA           A  B      C  Total
      heat                           raw      2,000  0  2,000  4,000
                                     reduced  1,500  0  1,500  3,000
      ALL LOADS                      raw      2,000  0  2,000  4,000
                                     reduced  1,500  0  1,500  3,000

    Feeder to Küche, from Main       VA           A  B      C  Total
      heat                           raw      2,000  0  2,000  4,000
                                     reduced  1,500  0  1,500  3,000
      ALL LOADS                      raw      2,000  0  2,000  4,000
                                     reduced  1,500  0  1,500  3,000
    """
  with_tool(() => {
    expect run_command("-", input: input) == CommandResult { stdout: "{report}\n" }
  })
}

test "a tie for a tenth goes to the earlier phase, and a raised total hands none on"
    with scenarios {
  input = """
    category heat at 95%
    category motors at 100.1%
    panel Tie \{
      load heat 40 VA on A
      load heat 2120 VA on B C
    }
    panel Raised \{
      load motors 1040 VA on A
      load motors 2040 VA on B
    }
    """
  report = """
    Feeder to Tie, from the supply     kVA        A    B    C  Total
      heat                             raw      0.0  1.1  1.1    2.2
                                       reduced  0.0  1.1  1.0    2.1
      ALL LOADS                        raw      0.0  1.1  1.1    2.2
                                       reduced  0.0  1.1  1.0    2.1

    Feeder to Raised, from the supply  kVA        A    B    C  Total
      motors                           raw      1.1  2.0  0.0    3.1
                                       reduced  1.0  2.1  0.0    3.1
      ALL LOADS                        raw      1.1  2.0  0.0    3.1
                                       reduced  1.0  2.1  0.0    3.1
    """
  expect_report("--kva", input, report)
}

test "a name with right-to-left digits has marks only if it has such a letter too" with scenarios {
  (digit, lettered) = ("\u{661}", "\u{644}\u{662}")
  input = """
    supply Main at 400/230 V
    category heat at 100%
    panel Main \{
      panel "{digit}" \{ load heat 2300 VA on A }
      panel "{lettered}" \{ load heat 4600 VA on B }
    }
    """
  schedule = """
    Feeder to  From        Volts       A     B    C  Needs  Rating  Status
    Main       the supply  400/230  10.0  20.0  0.0   20.0       -  unrated
    @          Main        400/230  10.0   0.0  0.0   10.0       -  unrated
    $$         Main        400/230   0.0  20.0  0.0   20.0       -  unrated
    """
  marked = schedule.replace("@", digit).replace("$$", "\u{200e}{lettered}\u{200e}")
  expect_schedule(input, exit_code: 0, marked)
}

test "a percentage without its sign stops the run" with scenarios {
  input = """
    category lighting \{
      first 3 kVA at 100%
      rest at 35
    }
    panel Main \{ load lighting 5 kVA on A }
    """
  with_tool(() => {
    expect run_command("", input: input) == CommandResult {
      exit_code: 1,
      stderr: "<stdin>:3: expected a percentage, such as 35%, but found a plain number\n"
        + "  3 | rest at 35\n",
    }
  })
}
