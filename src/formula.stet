// Reads a formula, such as `24 * 58 VA / 0.9`, and works it out as it goes.
import ./amount { Amount, Operator, Undefined }
import ./fraction { Fraction }
import ./source { Reader }

table Unit | symbol: Str | volt_amperes: Int {
  single   | "VA"        | 1
  kilo     | "kVA"       | 1_000
  mega     | "MVA"       | 1_000_000
}

// The values that `let` has named so far.
pub type Constants = Map<Text, Amount>

type Function = min | max

const max_nesting = 100

// The words that can come straight after a formula.
const following_words: List<Text> = ["at", "on"]

// Whether a word means something in a formula, and so can't be a constant's name.
pub fn is_reserved(word: Str) -> Bool {
  following_words.has(word)
    or Function.from_name(word) is not none
    or Unit.all.any(unit => unit.symbol == word)
}

pub fn read_formula(edit reader: Reader, constants: Constants) -> Amount {
  read_sum(edit reader, constants) catch e {
    fail match e {
      source.Mistake(mistake) => mistake
      Undefined(undefined) => reader.mistake(undefined.reason)
      TooDeep(_) => reader.mistake("this formula is nested more than {max_nesting} deep")
    }
  }
}

fn read_sum(edit reader: Reader, constants: Constants) -> Amount {
  max_depth max_nesting + 1

  var sum = read_product(edit reader, constants)
  while eat_operator(edit reader, [:plus, :minus]) is some(operator) {
    sum = sum.apply(operator, read_product(edit reader, constants))
  }

  sum
}

fn read_product(edit reader: Reader, constants: Constants) -> Amount {
  var product = read_operand(edit reader, constants)
  while eat_operator(edit reader, [:times, :divide]) is some(operator) {
    product = product.apply(operator, read_operand(edit reader, constants))
  }

  product
}

fn eat_operator(edit reader: Reader, operators: [Operator]) -> Operator? {
  for operator in operators {
    if reader.eat(operator.symbol) { return operator }
  }

  none
}

fn read_operand(edit reader: Reader, constants: Constants) -> Amount {
  if reader.eat("(") {
    inner = read_sum(edit reader, constants)
    reader.expect_symbol(")")
    return inner
  }

  if not reader.is_at_identifier() or following_words.has(reader.peek_word()) {
    return read_literal(edit reader)
  }

  name = reader.word()
  if Function.from_name(name) is some(function) {
    return read_call(edit reader, function, constants)
  }

  constants.get(name) else fail reader.mistake("'{name}' isn't defined by a 'let' above this line")
}

fn read_call(edit reader: Reader, function: Function, constants: Constants) -> Amount {
  reader.expect_symbol("(")
  var best = read_sum(edit reader, constants)
  while reader.eat(",") {
    other = read_sum(edit reader, constants)
    is_better = match function {
      :min => other.is_less_than(best)
      :max => best.is_less_than(other)
    }

    if is_better { best = other }
  }

  reader.expect_symbol(")")
  best
}

// Reads a number, and its unit or percent sign if it has one.
fn read_literal(edit reader: Reader) -> Amount {
  numeral = reader.numeral()
  if numeral.is_empty() { fail reader.unexpected("a number") }
  value = Fraction.read(numeral) else fail reader.mistake("can't read '{numeral}' as a number")

  if reader.eat("%") {
    return Amount { kind: :percentage, value }.apply(:divide, Amount {
      kind: :number,
      value: Fraction.whole(100),
    })
  }

  for unit in Unit.all {
    if reader.eat_keyword(unit.symbol) {
      if unit is :single { refuse_doubtful_point(reader, numeral) }
      return Amount { kind: :power, value: value.times(Fraction.whole(unit.volt_amperes)) }
    }
  }

  word = reader.peek_word()
  if not word.is_empty() and not following_words.has(word) {
    fail reader.mistake("'{word}' isn't a unit: use VA, kVA or MVA")
  }

  Amount { kind: :number, value }
}

// Many people write 7500 as 7.500, and reading that as 7.5 VA would leave a cable too small.
fn refuse_doubtful_point(reader: Reader, numeral: Str) {
  if numeral.cut('.') is (units, some(decimals)) and decimals.size == 3 {
    fail reader.mistake(
      "'{numeral} VA' could mean two things: write {units}{decimals} VA if the point separates "
        + "thousands, or {numeral}0 VA if it's a decimal point"
    )
  }
}
