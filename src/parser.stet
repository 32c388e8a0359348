// Reads the statements of a description. Names are looked up later, so they can come in any order.
import ./amount { Kind }
import ./building { Category }
import ./demand { Factor, Power, Rate, Tier, full_rate, max_power, max_rate }
import ./formula
import ./fraction { Fraction }
import ./source { Reader }

pub data CategoryStatement { line: Int, category: Category }

// The statements, in the order that they were written.
pub data Description { categories: List<CategoryStatement> = [] }

type Parser { reader: Reader, description: Description = Description {} }

pub fn parse(text: Str) -> Description {
  var parser = Parser { reader: Reader(text) }
  while parser.reader.start_statement() { parser.read_statement() }
  take parser.description
}

fn Parser.read_statement(edit self) {
  @reader.expect_keyword("category")
  @read_category()
  @reader.end_statement()
}

// category NAME at RATE, or category NAME { TIERS }
fn Parser.read_category(edit self) {
  line = @reader.line
  name = @reader.name("category")
  factor = if @reader.eat("\{") {
    @read_tiers()
  } else if @reader.eat_keyword("at") {
    Factor { tiers: [], rest: @read_rate() }
  } else {
    fail @reader.unexpected("'at' or '\{'")
  }

  @description.categories.push(CategoryStatement { line, category: Category { name, factor } })
}

// The last tier has to be `rest`, so that no load is ever left without a percentage.
fn Parser.read_tiers(edit self) -> Factor {
  opening_line = @reader.line
  var tiers = List<Tier>()
  loop {
    @reader.continue_block(opening_line)
    if @reader.eat_keyword("rest") { break }
    up_to = @read_tier_end(tiers.last()?.up_to)
    tiers.push(Tier { up_to, rate: @read_tier_rate() })
  }

  rest = @read_tier_rate()
  @reader.continue_block(opening_line)
  if not @reader.eat("}") { fail @reader.unexpected("'}' after the 'rest' tier") }
  Factor { tiers, rest }
}

// first SIZE, next SIZE, or up to SIZE
fn Parser.read_tier_end(edit self, previous_end: Power?) -> Power {
  start = previous_end else 0
  width_keyword = if previous_end is none { "first" } else { "next" }
  end = if @reader.eat_keyword(width_keyword) {
    @read_tier_size().plus(Fraction.whole(start))
  } else if @reader.eat_keyword("up") {
    @reader.expect_keyword("to")
    @read_tier_size()
  } else {
    fail @reader.unexpected("'{width_keyword}', 'up to' or 'rest'")
  }

  up_to = @to_power(end)
  if up_to <= start {
    fail @reader.mistake("this tier has to end above {start.with_commas()} VA, where it begins")
  }

  up_to
}

// A tier's size isn't rounded, since the safe direction would depend on the percentages around it.
fn Parser.read_tier_size(edit self) -> Fraction {
  size = @read_value(:power, "a tier's size, such as 3 kVA")
  if not size.is_whole() {
    fail @reader.mistake("a tier's size has to be a whole number of VA")
  }

  size
}

fn Parser.read_tier_rate(edit self) -> Rate {
  @reader.expect_keyword("at")
  rate = @read_rate()
  @reader.end_statement()
  rate
}

// Rounds up to the next 0.0001%.
fn Parser.read_rate(edit self) -> Rate {
  value = @read_value(:percentage, "a percentage, such as 35%")
  if value.times(Fraction.whole(full_rate)).round_up() is some(rate) and rate <= max_rate {
    return rate
  }

  fail @reader.mistake("a percentage can't be above {(max_rate * 100 / full_rate).with_commas()}%")
}

// Reads a formula whose result has to be of the given kind, and can't be negative.
fn Parser.read_value(edit self, kind: Kind, expected: Str) -> Fraction {
  result = formula.read_formula(edit @reader)
  if result.kind != kind {
    fail @reader.mistake("expected {expected}, but found {result.kind.description}")
  }

  if result.value.is_negative() { fail @reader.mistake("this works out to less than zero") }
  result.value
}

// Rounds up to the next volt-ampere.
fn Parser.to_power(self, value: Fraction) -> Power {
  if value.round_up() is some(power) and power <= max_power { return power }
  fail @reader.mistake("a power can't be above {max_power.with_commas()} VA")
}
