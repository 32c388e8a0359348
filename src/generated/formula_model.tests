// Writes out generated formulas, works them out in a plain way, and compares what the parser reads.
// The model calls nothing of the program's.
import big { Integer }
import ../helpers { mistake_in, problem_with }
import ../parser { parse }

pub type Kind = number | percentage | power
pub type Sign = plus | minus | times | over

// Every operation that has a result, and the kind of that result.
const operations: List<(Kind, Sign, Kind, Kind)> = [
  (:number, :plus, :number, :number),
  (:number, :minus, :number, :number),
  (:number, :times, :number, :number),
  (:number, :over, :number, :number),
  (:number, :over, :percentage, :number),
  (:power, :over, :power, :number),
  (:percentage, :plus, :percentage, :percentage),
  (:percentage, :minus, :percentage, :percentage),
  (:percentage, :times, :percentage, :percentage),
  (:percentage, :times, :number, :percentage),
  (:number, :times, :percentage, :percentage),
  (:percentage, :over, :number, :percentage),
  (:percentage, :over, :percentage, :percentage),
  (:power, :plus, :power, :power),
  (:power, :minus, :power, :power),
  (:power, :times, :number, :power),
  (:power, :times, :percentage, :power),
  (:number, :times, :power, :power),
  (:percentage, :times, :power, :power),
  (:power, :over, :number, :power),
  (:power, :over, :percentage, :power),
]

table symbol(sign: Sign) -> Str {
  :plus  => "+"
  :minus => "-"
  :times => "*"
  :over  => "/"
}

// A fraction that's never reduced. Its bottom is positive.
pub data Ratio { top: Integer, bottom: Integer }

pub fn ratio(top: Int, bottom: Int) -> Ratio {
  Ratio { top: Integer.from_int(top), bottom: Integer.from_int(bottom) }
}

pub fn work_out(left: Ratio, sign: Sign, right: Ratio) -> Ratio? {
  (a, b, c, d) = (left.top, left.bottom, right.top, right.bottom)
  (top, bottom) = match sign {
    :plus => (a.mul(d).add(c.mul(b)), b.mul(d))
    :minus => (a.mul(d).sub(c.mul(b)), b.mul(d))
    :times => (a.mul(c), b.mul(d))
    :over => (a.mul(d), b.mul(c))
  }

  if bottom.is_zero() { return none }
  Ratio { top: if bottom.negative { top.neg() } else { top }, bottom: bottom.abs() }
}

fn is_below(left: Ratio, right: Ratio) -> Bool {
  left.top.mul(right.bottom).compare(right.top.mul(left.bottom)) < 0
}

// The fewest steps of 1/`steps` that cover the value, or none if it's negative or needs more than
// `limit`. It searches for them, so that it shares no division with the program.
pub fn Ratio.steps_up(self, steps: Int, limit: Int) -> Int? {
  if @top.negative or is_below(ratio(limit, steps), self) { return none }
  var low = 0, high = limit
  while low < high {
    middle = (low + high) / 2
    if is_below(ratio(middle, steps), self) { low = middle + 1 } else { high = middle }
  }

  low
}

type Digits = Int where 0 <= it <= 2_000
type Places = Int where 0 <= it <= 3
type Choice = Int where 0 <= it < 12

table Unit | suffix: Str | volt_amperes: Int {
  single   | " VA"       | 1
  unspaced | "VA"        | 1
  kilo     | " kVA"      | 1_000
  mega     | " MVA"      | 1_000_000
}

data Literal { digits: Digits, places: Places, unit: Unit }

type Step =
  | minus
  | over
  | plus
  | times
  | least
  | greatest
  | three_arguments
  | constant
  | parentheses

// A formula's shape, which can be written out as any kind. Each part after the first has a step,
// and the largest `rank` says where the formula divides in two, so that any tree can come up.
data Part { step: Step, rank: Choice, kinds: Choice, literal: Literal }
type Parts = List<Part> where it.size <= 10
pub data Formula { first: Literal, rest: Parts }

// How tightly a text holds together, which says whether it needs parentheses.
const sum_level = 0
const product_level = 1
const operand_level = 2

// `lets` are the lines that define its constants. It has no value if it divides by zero.
pub data Written { lets: Text = "", text: Text, level: Int = operand_level, value: Ratio? }

fn Written.text_at(self, level: Int) -> Text {
  if @level < level { "({@text})" } else { @text }
}

fn Literal.write(self, kind: Kind) -> Written {
  scale = 10.pow(@places)
  decimals = if @places == 0 { "" } else { ".{(@digits % scale).zero_pad(@places)}" }
  numeral = "{@digits / scale}{decimals}"

  // Just three decimals are a mistake in VA, so they get a fourth.
  padding = if @places == 3 and @unit.volt_amperes == 1 { "0" } else { "" }
  match kind {
    :number => Written { text: numeral, value: ratio(@digits, scale) }
    :percentage => Written { text: "{numeral}%", value: ratio(@digits, scale * 100) }
    :power => Written {
      text: "{numeral}{padding}{@unit.suffix}",
      value: ratio(@digits * @unit.volt_amperes, scale),
    }
  }
}

// The names of its constants begin with `name`.
pub fn Formula.write(self, kind: Kind, name: Str) -> Written {
  at = @rest.find_max_by(part => part.rank) else return @first.write(kind)
  left = Formula { first: @first, rest: copy @rest[..at] }
  right = Formula { first: @rest[at].literal, rest: copy @rest[at + 1..] }
  match @rest[at].step {
    :plus | :minus | :times | :over => {
      sign = Sign.from_name(@rest[at].step.name) else panic("each sign is a step")
      choices = operations.filter(operation => operation.1 == sign and operation.3 == kind)
      (left_kind, _, right_kind, _) = choices[@rest[at].kinds % choices.size]
      join(left.write(left_kind, "{name}l"), sign, right.write(right_kind, "{name}r"))
    }
    :least => call("min", [left.write(kind, "{name}l"), right.write(kind, "{name}r")])
    :greatest => call("max", [left.write(kind, "{name}l"), right.write(kind, "{name}r")])
    :three_arguments => call(if at % 2 == 0 { "min" } else { "max" }, [
      @rest[at].literal.write(kind),
      left.write(kind, "{name}l"),
      right.write(kind, "{name}r"),
    ])
    :constant => {
      inner = Formula { first: @first, rest: left.rest + right.rest }.write(kind, "{name}_")
      Written { lets: "{inner.lets}let {name} = {inner.text}\n", text: name, value: inner.value }
    }
    :parentheses => {
      inner = Formula { first: @first, rest: left.rest + right.rest }.write(kind, name)
      Written { ..inner, text: "({inner.text})", level: operand_level }
    }
  }
}

// Writes only the parentheses that are needed, so that the parser has to know the precedence.
fn join(left: Written, sign: Sign, right: Written) -> Written {
  level = if sign is :plus | :minus { sum_level } else { product_level }
  Written {
    lets: left.lets + right.lets,
    text: "{left.text_at(level)} {symbol(sign)} {right.text_at(level + 1)}",
    level,
    value: if (left.value, right.value) is (some(a), some(b)) {
      work_out(a, sign, b)
    } else {
      none
    },
  }
}

fn call(function: Str, arguments: [Written]) -> Written {
  var values = arguments.filter_map(argument => argument.value)
  values.sort_with((left, right) => is_below(left, right))
  Written {
    lets: arguments.map(argument => argument.lets).join(""),
    text: "{function}({arguments.map(argument => argument.text).join(", ")})",
    value: if values.size < arguments.size {
      none
    } else if function == "min" {
      values[0]
    } else {
      values[values.size - 1]
    },
  }
}

// The limits that NOTES.md gives. The rate 1 stands for 100%.
const largest_power = 1_000_000_000_000
const largest_rate = 100

fn expected_refusal(written: Written, too_large: Str) -> Text {
  value = written.value else return "can't divide by zero"
  if value.top.negative { "this works out to less than zero" } else { too_large }
}

const power_too_large = "a power can't be above 1,000,000,000,000 VA"

test "a load's size is its formula's exact value, rounded up to a whole VA" (formula: Formula) {
  size = formula.write(:power, "k")
  text = "{size.lets}panel P \{ load c {size.text} on A }"
  if size.value?.steps_up(1, largest_power) is some(power) {
    expect parse(text).loads[0].power == power
  } else {
    expect mistake_in(parse, text)?.message == expected_refusal(size, power_too_large)
  }
}

// Generated formulas seldom compare two negative values and still end up as a valid size.
test "min and max compare negative values too" (formula: Formula) {
  zero = Written { text: "0 VA", value: ratio(0, 1) }
  negated = join(zero, :minus, formula.write(:power, "k"))
  other = join(zero, :minus, formula.first.write(:power))
  size = join(zero, :minus, call(each("min", "max"), each([negated, other], [other, negated])))
  power = size.value?.steps_up(1, largest_power) else return
  expect parse("{size.lets}panel P \{ load c {size.text} on A }").loads[0].power == power
}

test "a percentage is its formula's exact value, and is never rounded" (formula: Formula) {
  percentage = formula.write(:percentage, "k")
  text = "{percentage.lets}category c at {percentage.text}"
  total = each(1_000_000, largest_power)
  if percentage.value?.steps_up(total, largest_rate * total) is some(reduced) {
    expect parse(text).categories[0].category.factor.reduce(total) == reduced
  } else {
    expect mistake_in(parse, text)?.message
      == expected_refusal(percentage, "a percentage can't be above 10,000%")
  }
}

test "a tier's size is its formula's exact value, and is never rounded" (formula: Formula) {
  size = formula.write(:power, "k")
  text = "{size.lets}category c \{\n{each("first", "up to")} {size.text} at 100%\nrest at 0%\n}"
  value = size.value else return
  end = value.steps_up(1, largest_power) else return
  if is_below(value, ratio(end, 1)) {
    expect mistake_in(parse, text)?.message == "a tier's size has to be a whole number of VA"
  } else if end == 0 {
    expect mistake_in(parse, text)?.message == "this tier has to end above 0 VA, where it begins"
  } else {
    expect parse(text).categories[0].category.factor.reduce(largest_power) == end
  }
}

fn sample(kind: Kind) -> Text {
  Literal { digits: 2, places: 0, unit: :single }.write(kind).text
}

// A value is of a kind if it can be added to one of that kind.
test "every operation on every two kinds has the listed kind, or is refused" {
  (left, sign, right, kind) = (each(Kind.all), each(Sign.all), each(Kind.all), each(Kind.all))
  refusal =
    problem_with(parse, "let k = ({sample(left)} {symbol(sign)} {sample(right)}) + {sample(kind)}")
  if operations.has((left, sign, right, kind)) {
    expect refusal == "none"
  } else {
    expect refusal.starts_with("1: can't work out ")
  }
}

test "min and max refuse any two values of different kinds" {
  (left, right) = (each(Kind.all), each(Kind.all))
  refusal = problem_with(parse, "let k = {each("min", "max")}({sample(left)}, {sample(right)})")
  expect if left == right { refusal == "none" } else { refusal.starts_with("1: can't compare ") }
}

// Each way to write the text with one more separator between digits, or with one for a point.
fn with_separator(text: Str, separator: Str) -> List<Text> {
  var spellings = List<Text>()
  for at in 1..text.size {
    if not text[at - 1].is_digit() { continue }
    if text[at].is_digit() { spellings.push("{text[..at]}{separator}{text[at..]}") }
    if text[at] == '.' { spellings.push("{text[..at]}{separator}{text[at + 1..]}") }
  }

  spellings
}

// People group digits and mark decimals in many ways, and a number mustn't be taken for another.
test "a number with a separator in it has the value that was meant, or is refused" (
  formula: Formula,
) {
  (kind, to_power) = each((Kind.number, "1 MVA"), (Kind.percentage, "1 MVA"), (Kind.power, "1"))
  written = formula.write(kind, "k")
  text = "{written.lets}panel P \{ load c ({written.text}) * {to_power} on A }"
  meant = parse(text) catch _ { return }
  for spelling in with_separator(text, each(",", " ", "'", "_", "\u{202f}")) {
    expect mistake_in(parse, spelling) is not none or parse(spelling) == meant
  }
}

// Each place where a power can be written. `@` stands for it.
const places_for_a_power: List<Text> = [
  "panel P \{ load c @ on A }",
  "panel P \{ load c 2 * max(1 VA, (@)) on A }",
  "let k = @\npanel P \{ load c k on A }",
  "category c \{\nfirst @ at 1%\nrest at 2%\n}",
  "category c \{\nfirst 1 VA at 1%\nnext @ at 2%\nrest at 3%\n}",
  "category c \{\nup to @ at 1%\nrest at 2%\n}",
  "category c at @ / 1 MVA * 1%",
]

type Thousands = Int where 1 <= it <= 999
type Group = Int where 0 <= it <= 999

test "VA with their thousands set apart in any way have the value that was meant, or are refused" (
  leading: Thousands,
  groups: [Group; 2],
) {
  digits: List<Text> = ["{leading}"] + groups[..each(1, 2)].map(group => group.zero_pad(3))
  (place, unit) = (each(places_for_a_power), each(" VA", "VA"))
  meant = parse(place.replace("@", digits.join("") + unit))
  for separator in [".", ",", " ", "'", "_", "\u{202f}"] {
    spelling = place.replace("@", digits.join(separator) + unit)
    expect mistake_in(parse, spelling) is not none or parse(spelling) == meant
  }
}
