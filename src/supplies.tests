import ./helpers { problem_with }

fn voltages_in(lines: [Str]) -> Map<Text, Voltages> {
  description = parser.parse(lines.join("\n"))
  verify(description)
  voltages_by_panel(description)
}

const main_and_sub = `panel Main { panel Sub {} }`

test "each main panel has its own supply, written above or below it" {
  found = voltages_in([
    `supply Shed at 240/120 V`,
    main_and_sub,
    `panel Shed {}`,
    `supply Main at 400/230 V`,
  ])
  expect found.size == 2
  expect found.get("Main") == Voltages { between_phases: 400, to_neutral: 230 }
  expect found.get("Shed") == Voltages { between_phases: 240, to_neutral: 120 }
}

test "a supply is for a main panel that has no other" {
  start: List<Str> = [main_and_sub, `supply Main at 208/120 V`]
  expect problem_with(voltages_in, start + [`supply Shed at 208/120 V`])
    == "3: panel 'Shed' isn't defined"
  expect problem_with(voltages_in, start + [`supply Sub at 208/120 V`])
    == "3: panel 'Sub' can't have a supply, since another panel feeds it, on line 1"
  expect problem_with(voltages_in, start + [`supply Main at 208/120 V`])
    == "3: panel 'Main' already has a supply, on line 2"
}

test "the first panel with neither a feeder nor a supply is named" {
  expect problem_with(voltages_in, [
    main_and_sub,
    `panel Y {}`,
    `panel X {}`,
    `supply Main at 208/120 V`,
  ]) == "2: panel 'Y' has no supply, and no panel feeds it"
}

test "the first wrong supply is reported, even below a panel that has none" {
  expect problem_with(voltages_in, [
    main_and_sub,
    `supply Sub at 208/120 V`,
    `supply Shed at 208/120 V`,
  ]).starts_with("2: panel 'Sub' can't have a supply")
}
