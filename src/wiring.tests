import ./building { Connection }
import ./helpers { problem_with }

fn building_of(lines: [Str]) -> Building { connect(parser.parse(lines.join("\n"))) }

test "panels form a tree, and a category may be defined after it's used" {
  built = building_of([
    `category lights at 100%`,
    `panel Main { panel Sub { load heat 5 VA on B } }`,
    `panel Shed {}`,
    `category heat at 100%`,
  ])
  heater = Load { category: 1, power: 5, connection: Connection { b: true } }
  expect built.categories.map(category => category.name) == ["lights", "heat"]
  expect built.main_panels == [
    Panel { name: "Main", subpanels: [Panel { name: "Sub", loads: [heater] }] },
    Panel { name: "Shed" },
  ]
}

test "an undefined category is refused at its first use, even by a load of nothing" {
  expect problem_with(building_of, [
    `category heat at 100%`,
    `panel Main {`,
    `  panel Sub { load Heat 0 VA on A }`,
    `  load lights 5 VA on A`,
    `}`,
  ]) == "3: category 'Heat' isn't defined"
}

test "a name can't be defined twice" {
  expect problem_with(building_of, [`category c at 1%`, `category "c" at 2%`])
    == "2: category 'c' is already defined, on line 1"
  expect problem_with(building_of, [`panel Main {`, `panel Main {}`, `}`])
    == "2: panel 'Main' is already defined, on line 1"
}

test "a file with no panels is refused" {
  expect problem_with(building_of, [each("", "category c at 1%")])
    == "1: this file describes no panels"
}

test "the loads together have to stay in range" {
  expect problem_with(building_of, [
    `category c at 1%`,
    `panel Main { load c 1000000 MVA on A`,
    `  panel Sub { load c 1 VA on B }`,
    `}`,
  ]) == "3: the loads add up to more than 1,000,000,000,000 VA"
}

fn nested(levels: Size) -> Text {
  List.filled_by(levels, level => "panel P{level} \{\n").join("") + "}".repeat(levels)
}

test "panels can't be nested so deep that the stack would overflow" {
  expect problem_with(building_of, [nested(1_000)]) == "none"
  expect problem_with(building_of, [nested(1_001)])
    == "1001: panels can't be nested more than 1,000 deep"
}

test "feeding a panel is the same as writing it in place, wherever it's defined" {
  (main, sub) = (`panel Main { feed Sub }`, `panel Sub {}`)
  expect building_of(each([main, sub], [sub, main])) == building_of([`panel Main { panel Sub {} }`])
}

test "an undefined panel can't be fed" {
  expect problem_with(building_of, [`panel Main {`, `feed Shed`, `}`])
    == "2: panel 'Shed' isn't defined"
}

test "a panel has only one feeder" {
  expect problem_with(building_of, [`panel Main { panel Sub {}`, `feed Sub }`])
    == "2: panel 'Sub' already has a feeder, on line 1"
  expect problem_with(building_of, [`panel X { feed Sub }`, `panel Y { feed Sub }`, `panel Sub {}`])
    == "2: panel 'Sub' already has a feeder, on line 1"
}

test "a panel that contains itself is refused at the line that closes the cycle" {
  expect problem_with(building_of, [`panel X {`, `feed X`, `}`])
    == "2: panel 'X' contains itself: X > X"
  expect problem_with(building_of, [`panel X {`, `panel Y {`, `feed X`, `}`, `}`])
    == "3: panel 'X' contains itself: X > Y > X"
  expect problem_with(building_of, [
    `panel X { feed Z }`,
    `panel Y { feed X }`,
    `panel Z { feed Y }`,
  ]) == "3: panel 'Y' contains itself: Y > X > Z > Y"
}

test "a cycle is found whether or not a main panel leads to it" {
  expect problem_with(building_of, [
    each(`panel Main {}`, `panel Main { feed X }`),
    `panel X { feed Y }`,
    `panel Y { feed X }`,
  ]) == "3: panel 'X' contains itself: X > Y > X"
}

test "the building has the breakers, and each panel has only its own rating" {
  built = building_of([`panel Sub { rating 20 A }`, `panel Main { feed Sub }`, `breakers 30 15 A`])
  expect built.breakers == [30, 15]
  expect built.main_panels
    == [Panel { name: "Main", subpanels: [Panel { name: "Sub", rating: 20 }] }]
}
