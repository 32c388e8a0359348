// The feeder schedule and its exit code, as the command gives them.
import server/scenarios
import ../main { expect_output, flats }

test "--amps prints the schedule in place of the report" with scenarios {
  input = "supply Main at 208/120 V\nbreakers 15 20 30 40 50 60 100 A\n"
    + flats.replace("panel Flat-1 \{", "panel Flat-1 \{ rating 100 A")
  schedule = """
    Feeder to  From        Volts       A     B     C  Needs  Rating  Status
    Main       the supply  208/120  52.3  35.5  35.5   52.3      60  chosen
    Flat-1     Main        208/120  33.8   0.0   0.0   33.8     100  ok
    Flat-2     Main        208/120   0.0  16.2  16.2   16.2      20  chosen
    """
  expect_output("--amps", input, schedule)
}

test "a rating may equal the need, and a VA more is too much" with scenarios {
  input = """
    category heat at 100%
    category outlets at 100%
    panel Main \{
      panel Pair \{
        rating 20 A
        load heat 4160 VA on A B
      }
      panel Exact \{
        load heat 1000 VA on C
        load outlets 1400 VA on C
      }
      panel Over \{
        load outlets 2401 VA on B
        rating 20 A
      }
      panel Spare \{
      }
    }
    breakers 30 15 60 20 A
    supply Main at 120/208 V
    """
  schedule = """
    Feeder to  From        Volts       A     B     C  Needs  Rating  Status
    Main       the supply  208/120  20.0  40.1  20.0   40.1      60  chosen
    Pair       Main        208/120  20.0  20.0   0.0   20.0      20  ok
    Exact      Main        208/120   0.0   0.0  20.0   20.0      20  chosen
    Over       Main        208/120   0.0  20.1   0.0   20.1      20  TOO SMALL
    Spare      Main        208/120   0.0   0.0   0.0    0.0      15  chosen
    """
  expect_output("--amps", input, schedule, exit_code: 4)
}

test "two thirds of a load is exactly enough for its rating" with scenarios {
  input = """
    supply Main at 208/120 V
    category kitchen at 2 / 3 * 100%
    panel Main \{
      rating 20 A
      load kitchen 3600 VA on A
    }
    """
  schedule = """
    Feeder to  From        Volts       A    B    C  Needs  Rating  Status
    Main       the supply  208/120  20.0  0.0  0.0   20.0      20  ok
    """
  expect_output("--amps", input, schedule)
}

test "a feeder needs as much as the feeders below it" with scenarios {
  input = """
    supply Main at 208/120 V
    category lighting \{
      first 3 kVA at 100%
      up to 120 kVA at 35%
      rest at 25%
    }
    panel Main \{
      rating 20 A
      feed Riser
    }
    panel Riser \{
      panel F1 \{ load lighting 3 kVA on A }
      panel F2 \{ load lighting 3 kVA on B }
      panel F3 \{ load lighting 3 kVA on C }
    }
    """
  schedule = """
    Feeder to  From        Volts       A     B     C  Needs  Rating  Status
    Main       the supply  208/120  14.2  14.2  14.2   25.0      20  TOO SMALL
    Riser      Main        208/120  14.2  14.2  14.2   25.0       -  unrated
    F1         Riser       208/120  25.0   0.0   0.0   25.0       -  unrated
    F2         Riser       208/120   0.0  25.0   0.0   25.0       -  unrated
    F3         Riser       208/120   0.0   0.0  25.0   25.0       -  unrated
    """
  expect_output("--amps", input, schedule, exit_code: 4)
}

test "each supply has its own voltages, and the largest breaker may be too small" with scenarios {
  input = """
    supply House at 240/120 V
    supply "Plant room" at 400/230 V
    breakers 100 400 1000 A
    category heat at 100%
    panel "Plant room" \{
      load heat 828 kVA on A B C
      panel Kiln \{ load heat 40 kVA on A C }
    }
    panel House \{ load heat 12 kVA on A B }
    """
  schedule = """
    Feeder to   From        Volts          A        B        C    Needs  Rating  Status
    Plant room  the supply  400/230  1,300.0  1,200.0  1,300.0  1,300.0   1,000  TOO SMALL
    Kiln        Plant room  400/230    100.0      0.0    100.0    100.0     100  chosen
    House       the supply  240/120     50.0     50.0      0.0     50.0     100  chosen
    """
  expect_output("--amps", input, schedule, exit_code: 4)
}
