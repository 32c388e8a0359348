// Names that aren't in plain English letters, as the command prints them.
import server/scenarios { CommandResult, run_command }
import ../main { expect_output, with_tool }

test "one file may mix line endings, and ways of typing an accent" with scenarios {
  input = "\u{feff}category heat at 75%\r\npanel Main \{ feed Ku\u{308}che }\r\n# the oven\r"
    + "panel K\u{fc}che \{ load heat 4 kVA on A C }\r\n"
  report = """
    Feeder to Main, from the supply  VA           A  B      C  Total
      heat                           raw      2,000  0  2,000  4,000
                                     reduced  1,500  0  1,500  3,000
      ALL LOADS                      raw      2,000  0  2,000  4,000
                                     reduced  1,500  0  1,500  3,000

    Feeder to Küche, from Main       VA           A  B      C  Total
      heat                           raw      2,000  0  2,000  4,000
                                     reduced  1,500  0  1,500  3,000
      ALL LOADS                      raw      2,000  0  2,000  4,000
                                     reduced  1,500  0  1,500  3,000
    """
  with_tool(() => {
    expect run_command("-", input: input) == CommandResult { stdout: "{report}\n" }
  })
}

test "a right-to-left name in the schedule is between left-to-right marks" with scenarios {
  (main_panel, kitchen) = ("ראשי", "מטבח")
  input = """
    supply {main_panel} at 400/230 V
    category heat at 100%
    panel {main_panel} \{
      panel {kitchen} \{
        load heat 2300 VA on A
        load heat 4600 VA on B
        load heat 6900 VA on C
      }
      panel Lift \{ load heat 6900 VA on A B C }
    }
    """
  schedule = """
    Feeder to  From        Volts       A     B     C  Needs  Rating  Status
    MAIN       the supply  400/230  20.0  30.0  40.0   40.0       -  unrated
    KTCH       MAIN        400/230  10.0  20.0  30.0   30.0       -  unrated
    Lift       MAIN        400/230  10.0  10.0  10.0   10.0       -  unrated
    """
  marked = schedule
    .replace("MAIN", "\u{200e}{main_panel}\u{200e}")
    .replace("KTCH", "\u{200e}{kitchen}\u{200e}")
  expect_output("--amps", input, marked)
}

test "a right-to-left name has its marks in the report, but not in a message" with scenarios {
  lights = "إنارة"
  board = "لوحة 2"
  input = """
    category {lights} at 50%
    panel Main \{
      panel "{board}" \{ load {lights} 1200 VA on B }
    }
    """
  report = """
    Feeder to Main, from the supply  VA       A      B  C  Total
      LIGHT                          raw      0  1,200  0  1,200
                                     reduced  0    600  0    600
      ALL LOADS                      raw      0  1,200  0  1,200
                                     reduced  0    600  0    600

    Feeder to BOARD2, from Main      VA       A      B  C  Total
      LIGHT                          raw      0  1,200  0  1,200
                                     reduced  0    600  0    600
      ALL LOADS                      raw      0  1,200  0  1,200
                                     reduced  0    600  0    600
    """
  marked =
    report.replace("LIGHT", "\u{200e}{lights}\u{200e}").replace("BOARD2", "\u{200e}{board}\u{200e}")
  expect_output("", input, marked)

  line = "panel Main \{ feed {lights} }"
  with_tool(() => {
    expect run_command("", input: line) == CommandResult {
      exit_code: 1,
      stderr: "<stdin>:1: panel '{lights}' isn't defined\n  1 | {line}\n",
    }
  })
}

test "a name with right-to-left digits has marks only if it has such a letter too" with scenarios {
  (digit, lettered) = ("\u{661}", "\u{644}\u{662}")
  input = """
    supply Main at 400/230 V
    category heat at 100%
    panel Main \{
      panel "{digit}" \{ load heat 2300 VA on A }
      panel "{lettered}" \{ load heat 4600 VA on B }
    }
    """
  schedule = """
    Feeder to  From        Volts       A     B    C  Needs  Rating  Status
    Main       the supply  400/230  10.0  20.0  0.0   20.0       -  unrated
    @          Main        400/230  10.0   0.0  0.0   10.0       -  unrated
    $$         Main        400/230   0.0  20.0  0.0   20.0       -  unrated
    """
  marked = schedule.replace("@", digit).replace("$$", "\u{200e}{lettered}\u{200e}")
  expect_output("--amps", input, marked)
}
