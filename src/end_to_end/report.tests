// The report in VA, as the command prints it.
import server/scenarios
import ../main { expect_output }

test "sizes and percentages are formulas, and a panel may be written above the one that feeds it"
    with scenarios {
  input = """
    let area = 85
    let general = max(area * 33 VA, 2.5 kVA)
    panel "Plant room" \{
      load pumps 900 VA / 0.9 on A B C
      load lighting min(general, 100 VA / 0.9) on C
    }
    panel Main \{
      load lighting 4 * general on A B
      feed "Plant room"
    }
    category pumps at 100% + 25%
    category lighting \{
      first 3 kVA at 100%
      next 7 kVA at 35%
      rest at 25%
    }
    """
  report = """
    Feeder to Main, from the supply  VA           A      B    C   Total
      pumps                          raw        334    333  333   1,000
                                     reduced    418    416  416   1,250
      lighting                       raw      5,610  5,610  112  11,332
                                     reduced  2,863  2,863   57   5,783
      ALL LOADS                      raw      5,944  5,943  445  12,332
                                     reduced  3,281  3,279  473   7,033

    Feeder to Plant room, from Main  VA           A      B    C   Total
      pumps                          raw        334    333  333   1,000
                                     reduced    418    416  416   1,250
      lighting                       raw          0      0  112     112
                                     reduced      0      0  112     112
      ALL LOADS                      raw        334    333  445   1,112
                                     reduced    418    416  528   1,362
    """
  expect_output("", input, report)
}

test "percentages are exact in tiers too, and only the total is rounded" with scenarios {
  input = """
    category kitchen \{
      first 1000 VA at 2 / 3 * 100%
      rest at 100% / 3
    }
    category motors at 100% / 0.85
    panel Main \{
      load motors 850 kVA on C
      panel Left \{ load kitchen 1000 VA on A }
      panel Right \{ load kitchen 1000 VA on B }
    }
    """
  report = """
    Feeder to Main, from the supply  VA           A      B          C      Total
      kitchen                        raw      1,000  1,000          0      2,000
                                     reduced    500    500          0      1,000
      motors                         raw          0      0    850,000    850,000
                                     reduced      0      0  1,000,000  1,000,000
      ALL LOADS                      raw      1,000  1,000    850,000    852,000
                                     reduced    500    500  1,000,000  1,001,000

    Feeder to Left, from Main        VA           A      B          C      Total
      kitchen                        raw      1,000      0          0      1,000
                                     reduced    667      0          0        667
      ALL LOADS                      raw      1,000      0          0      1,000
                                     reduced    667      0          0        667

    Feeder to Right, from Main       VA           A      B          C      Total
      kitchen                        raw          0  1,000          0      1,000
                                     reduced      0    667          0        667
      ALL LOADS                      raw          0  1,000          0      1,000
                                     reduced      0    667          0        667
    """
  expect_output("", input, report)
}

test "any other point is a decimal point" with scenarios {
  input = """
    category general at 100%
    panel Main \{
      load general 1.500 kVA on A  # not 1.500 VA
      load general 1000 * 10.7640 VA on B
      load general 1.732 * 1000 * 1.50 VA on C
    }
    """
  report = """
    Feeder to Main, from the supply  VA           A       B      C   Total
      general                        raw      1,500  10,764  2,598  14,862
                                     reduced  1,500  10,764  2,598  14,862
      ALL LOADS                      raw      1,500  10,764  2,598  14,862
                                     reduced  1,500  10,764  2,598  14,862
    """
  expect_output("", input, report)
}
