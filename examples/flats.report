Feeder to Main, from the supply  VA           A      B      C   Total
  lighting                       raw      6,000  2,000  2,000  10,000
                                 reduced  3,270  1,090  1,090   5,450
  motors                         raw      2,400  2,400  2,400   7,200
                                 reduced  3,000  3,000  3,000   9,000
  ALL LOADS                      raw      8,400  4,400  4,400  17,200
                                 reduced  6,270  4,090  4,090  14,450

Feeder to Flat-1, from Main      VA           A      B      C   Total
  lighting                       raw      6,000      0      0   6,000
                                 reduced  4,050      0      0   4,050
  ALL LOADS                      raw      6,000      0      0   6,000
                                 reduced  4,050      0      0   4,050

Feeder to Flat-2, from Main      VA           A      B      C   Total
  lighting                       raw          0  2,000  2,000   4,000
                                 reduced      0  1,675  1,675   3,350
  ALL LOADS                      raw          0  2,000  2,000   4,000
                                 reduced      0  1,675  1,675   3,350
