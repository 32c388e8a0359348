import ./parser
import ./wiring

const categories = """
  category heat at 100%
  category most at 10000%
  category third \{
    first 1 kVA at 100%
    rest at 0%
  }
  category lighting \{
    first 3 kVA at 100%
    rest at 35%
  }
  """

const usual = Voltages { between_phases: 208, to_neutral: 120 }

// Takes the statements of the main panel.
fn currents_of(lines: [Str], voltages: Voltages = usual) -> Currents {
  built = wiring.connect(parser.parse("{categories}\npanel Main \{\n{lines.join("\n")}\n}"))
  calculate(built.main_panels[0], feeders.calculate(built)[0], built.categories, voltages)
}

test "a load's current depends on how many phases it's on" {
  expect currents_of(["load heat 2400 VA on B"]).tenths == PerPhase { b: 200 }
  expect currents_of(["load heat 4160 VA on A C"]).tenths == PerPhase { a: 200, c: 200 }
  expect currents_of(["load heat 7200 VA on A B C"]).tenths == PerPhase { a: 200, b: 200, c: 200 }
}

test "a current is rounded up" {
  expect currents_of(["load heat 2401 VA on A", "load heat 1 VA on B"]).tenths
    == PerPhase { a: 201, b: 1 }
}

// The report shows this load as 1, 0 and 0 VA.
test "a current doesn't come from the report's rounded phases" {
  volts = Voltages { between_phases: 2, to_neutral: 1 }
  expect currents_of(["load heat 1 VA on A B C"], volts).tenths == PerPhase { a: 4, b: 4, c: 4 }
}

// On A, they draw 8 1/3 A reduced to a third, and 7 2/9 A.
test "categories are added exactly, and only then rounded" {
  expect currents_of([
    "load third 1 kVA on A",
    "load third 2 kVA on B",
    "load heat 2600 VA on A B C",
  ]).tenths == PerPhase { a: 100, b: 128, c: 73 }
}

test "the raw currents below a feeder are reduced once, by that feeder's totals" {
  main =
    currents_of([`panel F1 { load lighting 6 kVA on A }`, `panel F2 { load lighting 6 kVA on A }`])
  expect main.subfeeders.map(below => below.tenths.a) == [338, 338]
  expect main.tenths == PerPhase { a: 513 }  // That's 6,150 VA.
}

test "a feeder needs as much as any feeder below it, however deep" {
  main = currents_of([
    `load lighting 60 kVA on B C`,
    `panel Riser { panel Flat { load lighting 3 kVA on A } }`,
  ])
  expect main.tenths == PerPhase { a: 96, b: 1_099, c: 1_099 } and main.needs == 1_099

  spread = currents_of([
    `panel Riser {`,
    `  panel F1 { load lighting 3 kVA on A }`,
    `  panel F2 { load lighting 2 kVA on B }`,
    `}`,
    `load lighting 3 kVA on C`,
  ])
  expect spread.tenths == PerPhase { a: 149, b: 99, c: 149 } and spread.needs == 250
}

test "a load of nothing draws nothing" {
  expect currents_of([each("", "load heat 0 VA on A")])
    == Currents { tenths: PerPhase {}, needs: 0, subfeeders: [] }
}

test "the largest load fits, at the lowest and the highest voltages" {
  largest = "load most 1000000 MVA on A"
  expect currents_of([largest], Voltages { between_phases: 2, to_neutral: 1 }).needs
    == 1_000_000_000_000_000
  expect currents_of([largest], Voltages { between_phases: 100_000, to_neutral: 50_000 }).needs
    == 20_000_000_000
}
