// Reads the statements of a description. Panels and categories are looked up later, so they can
// come in any order.
import ./amount { Kind }
import ./building { Amperes, Category, Connection, Voltages, max_volts_or_amperes }
import ./demand { Factor, Power, Rate, Tier, max_percent, max_power }
import ./formula { Constants }
import ./fraction { Fraction }
import ./phases { Phase }
import ./source { Reader }

pub data CategoryStatement { line: Int, category: Category }

pub data PanelStatement { line: Int, name: Text, rating: RatingStatement? = none }

pub data RatingStatement { line: Int, amperes: Amperes }

// `panel` is the name of the panel that's supplied.
pub data SupplyStatement { line: Int, panel: Text, voltages: Voltages }

pub data BreakersStatement { line: Int, sizes: List<Amperes> }

// `panel` is the position of the panel that the statement is in.
pub data LoadStatement {
  line: Int,
  panel: Size,
  category: Text,
  power: Power,
  connection: Connection,
}

// Says that the panel at the position `panel` supplies the one called `subpanel`. It comes from a
// `feed` statement, or from a panel that's written inside another.
pub data FeedStatement { line: Int, panel: Size, subpanel: Text }

// The statements, in the order that they were written.
pub data Description {
  categories: List<CategoryStatement> = [],
  panels: List<PanelStatement> = [],
  loads: List<LoadStatement> = [],
  feeds: List<FeedStatement> = [],
  supplies: List<SupplyStatement> = [],
  breakers: BreakersStatement? = none,
}

type Parser {
  reader: Reader,
  description: Description = Description {},
  constants: Constants = Map(),
  open_panels: List<Size> = [],  // The innermost is last.
}

pub fn parse(text: Str) -> Description {
  var parser = Parser { reader: Reader(text) }
  while parser.reader.start_statement() {
    parser.read_top_statement()
    while parser.open_panels.last() is some(panel) { parser.read_statement_in(panel) }
  }

  take parser.description
}

fn Parser.read_top_statement(edit self) {
  if @reader.eat_keyword("panel") { return @open_panel() }

  if @reader.eat_keyword("category") {
    @read_category()
  } else if @reader.eat_keyword("let") {
    @read_constant()
  } else if @reader.eat_keyword("supply") {
    @read_supply()
  } else if @reader.eat_keyword("breakers") {
    @read_breakers()
  } else {
    fail @reader.unexpected("'let', 'category', 'panel', 'supply' or 'breakers'")
  }

  @reader.end_statement()
}

fn Parser.read_statement_in(edit self, panel: Size) {
  @reader.continue_block(@description.panels[panel].line)
  if @reader.eat_keyword("panel") { return @open_panel() }

  if @reader.eat_keyword("load") {
    @read_load(panel)
  } else if @reader.eat_keyword("feed") {
    @add_feed(panel, subpanel: @reader.name("panel"))
  } else if @reader.eat_keyword("rating") {
    @read_rating(panel)
  } else if @reader.eat("}") {
    _ = @open_panels.pop()
  } else {
    fail @reader.unexpected("'load', 'feed', 'panel', 'rating' or '}'")
  }

  @reader.end_statement()
}

// let NAME = FORMULA
fn Parser.read_constant(edit self) {
  if not @reader.is_at_identifier() { fail @reader.unexpected("the name of a constant") }
  name = @reader.word()
  if formula.is_reserved(name) {
    fail @reader.mistake("'{name}' can't be the name of a constant")
  }

  if @constants.has(name) { fail @reader.mistake("'{name}' is already defined") }

  @reader.expect_symbol("=")
  value = formula.read_formula(edit @reader, @constants)
  @constants[name] = value
}

// panel NAME {
fn Parser.open_panel(edit self) {
  line = @reader.line
  name = @reader.name("panel")
  @reader.expect_symbol("\{")
  if @open_panels.last() is some(panel) { @add_feed(panel, subpanel: name) }

  @open_panels.push(@description.panels.size)
  @description.panels.push(PanelStatement { line, name })
}

fn Parser.add_feed(edit self, panel: Size, subpanel: Str) {
  @description.feeds.push(FeedStatement { line: @reader.line, panel, subpanel })
}

// load CATEGORY SIZE on PHASES
fn Parser.read_load(edit self, panel: Size) {
  line = @reader.line
  category = @reader.name("category")
  power = @to_power(@read_value(:power, "a load's size, such as 1200 VA"))
  @reader.expect_keyword("on")
  connection = @read_connection()
  @description.loads.push(LoadStatement { line, panel, category, power, connection })
}

fn Parser.read_connection(edit self) -> Connection {
  var wired = Set<Phase>()
  while wired.is_empty() or not @reader.is_at_statement_end() {
    phase = @read_phase()
    if not wired.add(phase) { fail @reader.mistake("phase {phase.letter} is listed twice") }
  }

  Connection { a: wired.has(:a), b: wired.has(:b), c: wired.has(:c) }
}

fn Parser.read_phase(edit self) -> Phase {
  for phase in Phase.all {
    if @reader.eat_keyword(phase.letter) { return phase }
  }

  fail @reader.unexpected("phases with spaces between them, as in 'on A B C'")
}

// supply NAME at VOLTS/VOLTS V
fn Parser.read_supply(edit self) {
  panel = @reader.name("panel")
  @reader.expect_keyword("at")
  first = @read_whole_number("volts")
  @reader.expect_symbol("/")
  second = @read_whole_number("volts")
  @reader.expect_keyword("V")

  (higher, lower) = (max(first, second), min(first, second))
  if not (17 * lower <= 10 * higher <= 20 * lower) {
    fail @reader.mistake("the higher voltage has to be from 1.7 to 2 times the lower")
  }

  voltages = Voltages { between_phases: higher, to_neutral: lower }
  @description.supplies.push(SupplyStatement { line: @reader.line, panel, voltages })
}

// rating AMPERES A
fn Parser.read_rating(edit self, panel: Size) {
  if @description.panels[panel].rating is some(first) {
    fail @reader.mistake("this panel already has a rating, on line {first.line}")
  }

  amperes = @read_whole_number("amperes")
  @reader.expect_keyword("A")
  @description.panels[panel].rating = RatingStatement { line: @reader.line, amperes }
}

// breakers AMPERES AMPERES … A
fn Parser.read_breakers(edit self) {
  if @description.breakers is some(first) {
    fail @reader.mistake("the breakers are already listed, on line {first.line}")
  }

  var sizes: List<Amperes> = [@read_whole_number("amperes")]
  while @reader.peek() is some('0'..='9') { sizes.push(@read_whole_number("amperes")) }
  @reader.expect_keyword("A")
  @description.breakers = BreakersStatement { line: @reader.line, sizes }
}

// Reads volts or amperes. They're never formulas, since 208/120 isn't a division.
fn Parser.read_whole_number(edit self, unit: Str) -> Int {
  numeral = @reader.numeral()
  if numeral.is_empty() { fail @reader.unexpected("a whole number of {unit}") }
  if numeral.to_int() is some(number) and 1 <= number <= max_volts_or_amperes { return number }
  fail @reader.mistake(
    "{unit} have to be a whole number from 1 to {max_volts_or_amperes.with_commas()}"
  )
}

// category NAME at RATE, or category NAME { TIERS }
fn Parser.read_category(edit self) {
  line = @reader.line
  name = @reader.name("category")
  (tiers, rest) = if @reader.eat("\{") {
    @read_tiers()
  } else if @reader.eat_keyword("at") {
    (List<Tier>(), @read_rate())
  } else {
    fail @reader.unexpected("'at' or '\{'")
  }

  factor = Factor(tiers, rest) catch _ {
    message: Text = "this category's percentages have too many digits to be worked out exactly"
    fail source.Mistake { line, message }
  }

  @description.categories.push(CategoryStatement { line, category: Category { name, factor } })
}

// The last tier has to be `rest`, so that no load is ever left without a percentage.
fn Parser.read_tiers(edit self) -> (List<Tier>, Rate) {
  opening_line = @reader.line
  var tiers = List<Tier>()
  loop {
    @reader.continue_block(opening_line)
    if @reader.eat_keyword("rest") { break }
    up_to = @read_tier_end(tiers.last()?.up_to)
    tiers.push(Tier { up_to, rate: @read_tier_rate() })
  }

  rest = @read_tier_rate()
  @reader.continue_block(opening_line)
  if not @reader.eat("}") { fail @reader.unexpected("'}' after the 'rest' tier") }
  (tiers, rest)
}

// first SIZE, next SIZE, or up to SIZE
fn Parser.read_tier_end(edit self, previous_end: Power?) -> Power {
  start = previous_end else 0
  width_keyword = if previous_end is none { "first" } else { "next" }
  end = if @reader.eat_keyword(width_keyword) {
    @read_tier_size().plus(Fraction.whole(start))
  } else if @reader.eat_keyword("up") {
    @reader.expect_keyword("to")
    @read_tier_size()
  } else {
    fail @reader.unexpected("'{width_keyword}', 'up to' or 'rest'")
  }

  up_to = @to_power(end)
  if up_to <= start {
    fail @reader.mistake("this tier has to end above {start.with_commas()} VA, where it begins")
  }

  up_to
}

// A tier's size isn't rounded, since the safe direction would depend on the percentages around it.
fn Parser.read_tier_size(edit self) -> Fraction {
  size = @read_value(:power, "a tier's size, such as 3 kVA")
  if not size.is_whole() {
    fail @reader.mistake("a tier's size has to be a whole number of VA")
  }

  size
}

fn Parser.read_tier_rate(edit self) -> Rate {
  @reader.expect_keyword("at")
  rate = @read_rate()
  @reader.end_statement()
  rate
}

fn Parser.read_rate(edit self) -> Rate {
  Rate.of(@read_value(:percentage, "a percentage, such as 35%"))
    else fail @reader.mistake("a percentage can't be above {max_percent.with_commas()}%")
}

// Reads a formula whose result has to be of the given kind, and can't be negative.
fn Parser.read_value(edit self, kind: Kind, expected: Str) -> Fraction {
  result = formula.read_formula(edit @reader, @constants)
  if result.kind != kind {
    fail @reader.mistake("expected {expected}, but found {result.kind.description}")
  }

  if result.value.is_negative() { fail @reader.mistake("this works out to less than zero") }
  result.value
}

// Rounds up to the next volt-ampere.
fn Parser.to_power(self, value: Fraction) -> Power {
  if value.round_up() is some(power) and power <= max_power { return power }
  fail @reader.mistake("a power can't be above {max_power.with_commas()} VA")
}
