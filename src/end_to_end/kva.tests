// The report in kVA, as the command prints it.
import server/scenarios
import ../main { expect_output, flats }

test "--kva prints the same report in kVA" with scenarios {
  report = """
    Feeder to Main, from the supply  kVA        A    B    C  Total
      lighting                       raw      6.0  2.0  2.0   10.0
                                     reduced  3.3  1.1  1.1    5.5
      motors                         raw      2.4  2.4  2.4    7.2
                                     reduced  3.0  3.0  3.0    9.0
      ALL LOADS                      raw      8.4  4.4  4.4   17.2
                                     reduced  6.3  4.1  4.1   14.5

    Feeder to Flat-1, from Main      kVA        A    B    C  Total
      lighting                       raw      6.0  0.0  0.0    6.0
                                     reduced  4.1  0.0  0.0    4.1
      ALL LOADS                      raw      6.0  0.0  0.0    6.0
                                     reduced  4.1  0.0  0.0    4.1

    Feeder to Flat-2, from Main      kVA        A    B    C  Total
      lighting                       raw      0.0  2.0  2.0    4.0
                                     reduced  0.0  1.7  1.7    3.4
      ALL LOADS                      raw      0.0  2.0  2.0    4.0
                                     reduced  0.0  1.7  1.7    3.4
    """
  expect_output("--kva", flats, report)
}

test "loads are added and reduced in VA, with or without --kva" with scenarios {
  input = """
    category motors at 125%
    panel Main \{
      panel Pump-1 \{ load motors 1010 VA on A }
      panel Pump-2 \{ load motors 1010 VA on A }
    }
    """
  in_va = """
    Feeder to Main, from the supply  VA           A  B  C  Total
      motors                         raw      2,020  0  0  2,020
                                     reduced  2,525  0  0  2,525
      ALL LOADS                      raw      2,020  0  0  2,020
                                     reduced  2,525  0  0  2,525

    Feeder to Pump-1, from Main      VA           A  B  C  Total
      motors                         raw      1,010  0  0  1,010
                                     reduced  1,263  0  0  1,263
      ALL LOADS                      raw      1,010  0  0  1,010
                                     reduced  1,263  0  0  1,263

    Feeder to Pump-2, from Main      VA           A  B  C  Total
      motors                         raw      1,010  0  0  1,010
                                     reduced  1,263  0  0  1,263
      ALL LOADS                      raw      1,010  0  0  1,010
                                     reduced  1,263  0  0  1,263
    """
  in_kva = """
    Feeder to Main, from the supply  kVA        A    B    C  Total
      motors                         raw      2.1  0.0  0.0    2.1
                                     reduced  2.6  0.0  0.0    2.6
      ALL LOADS                      raw      2.1  0.0  0.0    2.1
                                     reduced  2.6  0.0  0.0    2.6

    Feeder to Pump-1, from Main      kVA        A    B    C  Total
      motors                         raw      1.1  0.0  0.0    1.1
                                     reduced  1.3  0.0  0.0    1.3
      ALL LOADS                      raw      1.1  0.0  0.0    1.1
                                     reduced  1.3  0.0  0.0    1.3

    Feeder to Pump-2, from Main      kVA        A    B    C  Total
      motors                         raw      1.1  0.0  0.0    1.1
                                     reduced  1.3  0.0  0.0    1.3
      ALL LOADS                      raw      1.1  0.0  0.0    1.1
                                     reduced  1.3  0.0  0.0    1.3
    """
  (options, report) = each(("", in_va), ("--kva", in_kva))
  expect_output(options, input, report)
}

test "a figure between two tenths of a kVA is rounded up" with scenarios {
  input = """
    category general at 100%
    panel Bell \{ load general 1 VA on C }
    panel Exact \{ load general 1200 VA on B }
    panel Over \{ load general 1201 VA on B }
    panel Spare \{ }
    """
  report = """
    Feeder to Bell, from the supply   kVA        A    B    C  Total
      general                         raw      0.0  0.0  0.1    0.1
                                      reduced  0.0  0.0  0.1    0.1
      ALL LOADS                       raw      0.0  0.0  0.1    0.1
                                      reduced  0.0  0.0  0.1    0.1

    Feeder to Exact, from the supply  kVA        A    B    C  Total
      general                         raw      0.0  1.2  0.0    1.2
                                      reduced  0.0  1.2  0.0    1.2
      ALL LOADS                       raw      0.0  1.2  0.0    1.2
                                      reduced  0.0  1.2  0.0    1.2

    Feeder to Over, from the supply   kVA        A    B    C  Total
      general                         raw      0.0  1.3  0.0    1.3
                                      reduced  0.0  1.3  0.0    1.3
      ALL LOADS                       raw      0.0  1.3  0.0    1.3
                                      reduced  0.0  1.3  0.0    1.3

    Feeder to Spare, from the supply  kVA        A    B    C  Total
      ALL LOADS                       raw      0.0  0.0  0.0    0.0
                                      reduced  0.0  0.0  0.0    0.0
    """
  expect_output("--kva", input, report)
}

test "a figure in kVA has commas from 1,000 up" with scenarios {
  input = """
    category furnace at 80%
    panel Works \{
      load furnace 3.75 MVA on A B C
      panel Kiln \{ load furnace 999901 VA on A }
    }
    """
  report = """
    Feeder to Works, from the supply  kVA            A        B        C    Total
      furnace                         raw      2,250.0  1,250.0  1,250.0  4,750.0
                                      reduced  1,800.0  1,000.0  1,000.0  3,800.0
      ALL LOADS                       raw      2,250.0  1,250.0  1,250.0  4,750.0
                                      reduced  1,800.0  1,000.0  1,000.0  3,800.0

    Feeder to Kiln, from Works        kVA            A        B        C    Total
      furnace                         raw      1,000.0      0.0      0.0  1,000.0
                                      reduced    800.0      0.0      0.0    800.0
      ALL LOADS                       raw      1,000.0      0.0      0.0  1,000.0
                                      reduced    800.0      0.0      0.0    800.0
    """
  expect_output("--kva", input, report)
}

test "phases in kVA add up to their total, in ALL LOADS too" with scenarios {
  input = """
    category heat at 100%
    category outlets at 50%
    panel Main \{
      load heat 1010 VA on A B C
      load outlets 2020 VA on B C
      load outlets 10 VA on A
    }
    """
  report = """
    Feeder to Main, from the supply  kVA        A    B    C  Total
      heat                           raw      0.4  0.4  0.3    1.1
                                     reduced  0.4  0.4  0.3    1.1
      outlets                        raw      0.1  1.0  1.0    2.1
                                     reduced  0.1  0.5  0.5    1.1
      ALL LOADS                      raw      0.5  1.4  1.3    3.2
                                     reduced  0.5  0.9  0.8    2.2
    """
  expect_output("--kva", input, report)
}

test "ALL LOADS in kVA is the sum of the figures above it" with scenarios {
  input = """
    category lighting at 100%
    category outlets at 100%
    category motors at 125%
    panel Main \{
      load motors 1000 VA on A B C
      panel Floor \{
        load lighting 4725 VA on A
        load outlets 7050 VA on B
      }
    }
    """
  report = """
    Feeder to Main, from the supply  kVA        A    B    C  Total
      lighting                       raw      4.8  0.0  0.0    4.8
                                     reduced  4.8  0.0  0.0    4.8
      outlets                        raw      0.0  7.1  0.0    7.1
                                     reduced  0.0  7.1  0.0    7.1
      motors                         raw      0.4  0.3  0.3    1.0
                                     reduced  0.5  0.4  0.4    1.3
      ALL LOADS                      raw      5.2  7.4  0.3   12.9
                                     reduced  5.3  7.5  0.4   13.2

    Feeder to Floor, from Main       kVA        A    B    C  Total
      lighting                       raw      4.8  0.0  0.0    4.8
                                     reduced  4.8  0.0  0.0    4.8
      outlets                        raw      0.0  7.1  0.0    7.1
                                     reduced  0.0  7.1  0.0    7.1
      ALL LOADS                      raw      4.8  7.1  0.0   11.9
                                     reduced  4.8  7.1  0.0   11.9
    """
  expect_output("--kva", input, report)
}

test "a reduction raises no phase in kVA" with scenarios {
  input = """
    category heat at 98%
    panel Two \{
      load heat 1040 VA on A
      load heat 2050 VA on B
    }
    panel Three \{
      load heat 540 VA on A
      load heat 4060 VA on B
      load heat 9200 VA on C
    }
    """
  report = """
    Feeder to Two, from the supply    kVA        A    B    C  Total
      heat                            raw      1.0  2.1  0.0    3.1
                                      reduced  1.0  2.1  0.0    3.1
      ALL LOADS                       raw      1.0  2.1  0.0    3.1
                                      reduced  1.0  2.1  0.0    3.1

    Feeder to Three, from the supply  kVA        A    B    C  Total
      heat                            raw      0.5  4.1  9.2   13.8
                                      reduced  0.5  4.0  9.1   13.6
      ALL LOADS                       raw      0.5  4.1  9.2   13.8
                                      reduced  0.5  4.0  9.1   13.6
    """
  expect_output("--kva", input, report)
}

test "a tie for a tenth goes to the earlier phase, and a raised total hands none on"
    with scenarios {
  input = """
    category heat at 95%
    category motors at 100.1%
    panel Tie \{
      load heat 40 VA on A
      load heat 2120 VA on B C
    }
    panel Raised \{
      load motors 1040 VA on A
      load motors 2040 VA on B
    }
    """
  report = """
    Feeder to Tie, from the supply     kVA        A    B    C  Total
      heat                             raw      0.0  1.1  1.1    2.2
                                       reduced  0.0  1.1  1.0    2.1
      ALL LOADS                        raw      0.0  1.1  1.1    2.2
                                       reduced  0.0  1.1  1.0    2.1

    Feeder to Raised, from the supply  kVA        A    B    C  Total
      motors                           raw      1.1  2.0  0.0    3.1
                                       reduced  1.0  2.1  0.0    3.1
      ALL LOADS                        raw      1.1  2.0  0.0    3.1
                                       reduced  1.0  2.1  0.0    3.1
    """
  expect_output("--kva", input, report)
}

test "--kva compares no rating" with scenarios {
  input = """
    supply Shop at 208/120 V
    category heat at 100%
    panel Shop \{
      rating 15 A
      load heat 9.6 kVA on A B
    }
    """
  report = """
    Feeder to Shop, from the supply  kVA        A    B    C  Total
      heat                           raw      4.8  4.8  0.0    9.6
                                     reduced  4.8  4.8  0.0    9.6
      ALL LOADS                      raw      4.8  4.8  0.0    9.6
                                     reduced  4.8  4.8  0.0    9.6
    """
  expect_output("--kva", input, report)
}
