Feeder to   From        Volts       A     B     C  Needs  Rating  Status
Main        the supply  400/230  81.1  78.6  90.4   90.4     160  ok
LP-1        Main        400/230  20.6  30.7  25.6   30.7      32  chosen
LP-2        Main        400/230  33.2  35.2  40.5   40.5      50  chosen
Plant room  Main        400/230  33.8  18.8  33.8   33.8      40  chosen
