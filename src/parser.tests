import ./helpers { percent, problem_with }

fn factor_in(text: Str) -> Factor { parse(text).categories[0].category.factor }

// The first tier is on line 2.
fn with_tiers(tiers: [Str]) -> Text { "category c \{\n" + tiers.join("\n") + "\n}" }

test "a category may have one percentage for everything" {
  expect factor_in(each("category motors at 125%", `category motors { rest at 125% }`))
    == Factor([], rest: percent(125))
}

test "a tier is given by its width or by its end" {
  text = with_tiers([
    each("first 3 kVA at 100%", "up to 3000 VA at 100%"),
    each("next 117 kVA at 35%", "up to 120 kVA at 35%"),
    "rest at 25%",
  ])
  expect factor_in(text) == Factor(
    [Tier { up_to: 3_000, rate: percent(100) }, Tier { up_to: 120_000, rate: percent(35) }],
    rest: percent(25),
  )
}

test "a percentage is never rounded" {
  expect factor_in("category c at 100% / 3").reduce(999_999_999_999) == 333_333_333_333
  expect factor_in("category c at 50.{"0".repeat(900)}1%").reduce(2) == 2
  expect factor_in("category c at 49.{"9".repeat(900)}%").reduce(max_power) == max_power / 2
}

test "a category's percentages may need about 1,000 digits together, and no more" {
  // Numbers that are next to each other have no common factor.
  (short, long) = ("1" + "0".repeat(499), "1" + "0".repeat(599))
  expect problem_with(parse, with_tiers(["first 1 VA at 1% / {short}1", "rest at 1% / {short}2"]))
    == "none"
  expect problem_with(parse, with_tiers(["first 1 VA at 1% / {long}1", "rest at 2% / {long}1"]))
    == "none"
  expect problem_with(
    parse,
    "\n" + with_tiers(["first 1 VA at 1% / {long}1", "rest at 1% / {long}2"]),
  ) == "2: this category's percentages have too many digits to be worked out exactly"
}

test "tiers have to cover every total once" {
  first = "first 3 kVA at 100%"
  expect problem_with(parse, with_tiers([first]))
    == "3: expected 'next', 'up to' or 'rest', but found '}'"
  expect problem_with(parse, with_tiers([first, first]))
    == "3: expected 'next', 'up to' or 'rest', but found 'first'"
  expect problem_with(parse, with_tiers(["next 3 kVA at 9%"]))
    == "2: expected 'first', 'up to' or 'rest', but found 'next'"
  expect problem_with(parse, with_tiers([first, each("up to 3 kVA at 9%", "next 0 VA at 9%")]))
    == "3: this tier has to end above 3,000 VA, where it begins"
  expect problem_with(parse, with_tiers(["rest at 9%", first]))
    == "3: expected '}' after the 'rest' tier, but found 'first'"
}

test "a missing unit or percent sign is never guessed" {
  expect problem_with(parse, "category c at 35")
    == "1: expected a percentage, such as 35%, but found a plain number"
  expect problem_with(parse, with_tiers(["first 3 at 100%"]))
    == "2: expected a tier's size, such as 3 kVA, but found a plain number"
}

test "a value that's out of range is refused" {
  expect problem_with(parse, "category c at 10000%") == "none"
  expect problem_with(parse, "category c at 10000.00001%")
    == "1: a percentage can't be above 10,000%"
  expect problem_with(parse, "category c at 5% - 6%") == "1: this works out to less than zero"
  expect problem_with(parse, with_tiers(["first 0.5 VA at 9%"]))
    == "2: a tier's size has to be a whole number of VA"
  expect problem_with(parse, with_tiers(["first 1000000 MVA at 9%", "next 1 VA at 9%"]))
    == "3: a power can't be above 1,000,000,000,000 VA"
}

test "a malformed category is refused" {
  expect problem_with(parse, "category c")
    == "1: expected 'at' or '\{', but found the end of the line"
  expect problem_with(parse, "category c at 5% 6%")
    == "1: expected the end of the line, but found '6'"
  expect problem_with(parse, "\ncategory c \{\nrest at 5%\n") == "2: this '\{' is never closed"
}

// The statement is on line 2.
fn in_panel(statement: Str) -> Text { "panel Main \{\n{statement}\n}" }

test "a load belongs to the innermost panel that's open" {
  text = """
    panel Main \{
      panel Sub \{ load heat 2 kVA on C A }
      load lights 10 * 58 VA on B
    }
    panel Spare \{}
    """
  expect parse(text) == Description {
    panels: [
      PanelStatement { line: 1, name: "Main" },
      PanelStatement { line: 2, name: "Sub" },
      PanelStatement { line: 5, name: "Spare" },
    ],
    loads: [
      LoadStatement {
        line: 2,
        panel: 1,
        category: "heat",
        power: 2_000,
        connection: Connection { a: true, c: true },
      },
      LoadStatement {
        line: 3,
        panel: 0,
        category: "lights",
        power: 580,
        connection: Connection { b: true },
      },
    ],
    feeds: [FeedStatement { line: 2, panel: 0, subpanel: "Sub" }],
  }
}

test "a load's size is rounded up to a whole volt-ampere" {
  expect parse(in_panel("load c 100 VA / 0.9 on A")).loads[0].power == 112
}

test "a load needs a size and its phases" {
  no_phase = "2: expected phases with spaces between them, as in 'on A B C', but found"
  expect problem_with(parse, in_panel("load c 5 on A"))
    == "2: expected a load's size, such as 1200 VA, but found a plain number"
  expect problem_with(parse, in_panel("load c 5 VA"))
    == "2: expected 'on', but found the end of the line"
  expect problem_with(parse, in_panel("load c 5 VA on")) == "{no_phase} the end of the line"
  expect problem_with(parse, in_panel("load c 5 VA on AB")) == "{no_phase} 'AB'"
  expect problem_with(parse, in_panel("load c 5 VA on A D")) == "{no_phase} 'D'"
  expect problem_with(parse, in_panel("load c 5 VA on A B A")) == "2: phase A is listed twice"
}

test "a statement that's out of place is refused" {
  expect problem_with(parse, "load c 5 VA on A")
    == "1: expected 'let', 'category', 'panel', 'supply' or 'breakers', but found 'load'"
  expect problem_with(parse, "panel Main \{}\n}")
    == "2: expected 'let', 'category', 'panel', 'supply' or 'breakers', but found '}'"
  expect problem_with(parse, in_panel("category c at 5%"))
    == "2: expected 'load', 'feed', 'panel', 'rating' or '}', but found 'category'"
  expect problem_with(parse, in_panel("panel Sub \{")) == "1: this '\{' is never closed"
}

test "a constant can be used in sizes, percentages and later constants" {
  description = parse("""
    let area = 85
    let general = area * 30 VA
    let continuous = 125%
    category c at continuous
    panel Main \{ load c general on A }
    """)
  expect description.categories[0].category.factor == Factor([], rest: percent(125))
  expect description.loads[0].power == 2_550
}

test "a constant has one definition, above its uses" {
  expect problem_with(parse, "let x = 1\nlet x = 2") == "2: 'x' is already defined"
  expect problem_with(parse, "let x = x") == "1: 'x' isn't defined by a 'let' above this line"
}

test "a constant's name can't be mistaken for anything else" {
  name = each("on", "at", "min", "max", "VA", "kVA", "MVA")
  expect problem_with(parse, "let {name} = 1") == "1: '{name}' can't be the name of a constant"
  expect problem_with(parse, "let 2x = 1") == "1: expected the name of a constant, but found '2x'"
}

test "breakers are listed once, in any order" {
  expect parse(each("breakers 30 1 100000 30 A", "breakers 30 1 100000 30A")).breakers
    == BreakersStatement { line: 1, sizes: [30, 1, 100_000, 30] }
  expect problem_with(parse, "breakers A") == "1: expected a whole number of amperes, but found 'A'"
  expect problem_with(parse, "breakers 15\n20 A")
    == "1: expected 'A', but found the end of the line"
  expect problem_with(parse, "breakers 15 A 20 A")
    == "1: expected the end of the line, but found '20'"
  expect problem_with(parse, "breakers 15 A\n\nbreakers 15 A")
    == "3: the breakers are already listed, on line 1"
}

test "a panel has one rating, which may come after its subpanels" {
  text = "panel Main \{\npanel Sub \{ rating 20 A }\npanel Spare \{}\nrating 100 A\n"
  expect parse(text + "}").panels.map(panel => panel.rating?.amperes else 0) == [100, 20, 0]
  expect problem_with(parse, text + "rating 100 A }")
    == "5: this panel already has a rating, on line 4"
}

test "amperes are whole numbers from 1 to 100,000" {
  number = each("0", "100001", "15.5", "20.0", "1.000", "99999999999999999999")
  expect problem_with(parse, each(in_panel("rating {number} A"), "\nbreakers 15 {number} A"))
    == "2: amperes have to be a whole number from 1 to 100,000"
}

test "amperes are one number and its unit, and never a formula" {
  amperes = each("-20 A", "size A", "(20) A", "2 * 10 A", "1,000 A", "20 30 A", "20", "20 VA")
  expect parse("let size = 20\n" + in_panel("rating {amperes}")) fails source.Mistake {
    line: 3,
    ..,
  }
}

test "a rating belongs in a panel, and supplies and breakers at the top level" {
  expect problem_with(parse, "rating 20 A").ends_with("but found 'rating'")
  expect problem_with(parse, in_panel("supply Main at 208/120 V")).ends_with("but found 'supply'")
  expect problem_with(parse, in_panel("breakers 20 A")).ends_with("but found 'breakers'")
}

test "a supply's voltages may come in either order" {
  expect parse("supply \"Plant room\" at " + each("208/120 V", "120/208V", "120 / 208 V")).supplies
    == [
      SupplyStatement {
        line: 1,
        panel: "Plant room",
        voltages: Voltages { between_phases: 208, to_neutral: 120 },
      },
    ]
}

test "the higher voltage is from 1.7 to 2 times the lower" {
  accepted = each("170/100", "100/200", "2/1", "100000/58823")
  expect problem_with(parse, "supply Main at {accepted} V") == "none"

  refused = each("169/100", "100/201", "120/120", "100000/58824")
  expect problem_with(parse, "supply Main at {refused} V")
    == "1: the higher voltage has to be from 1.7 to 2 times the lower"
}

test "volts are whole numbers from 1 to 100,000" {
  volts = each("0/0", "100001/57735", "57735/100001", "207.8/120", "208/120.0")
  expect problem_with(parse, "supply Main at {volts} V")
    == "1: volts have to be a whole number from 1 to 100,000"
}

test "a supply has two voltages and their unit, and never a formula" {
  volts = each("208 V", "208/120", "208/120 VA", "208/low V", "2 * 104/120 V", "416/2/120 V")
  expect parse("let low = 120\nsupply Main at {volts}") fails source.Mistake { line: 2, .. }
}
