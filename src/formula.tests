import ./amount { Kind }
import ./helpers { problem_with }

fn value_of(text: Str) -> Amount {
  var reader = Reader(text)
  amount = read_formula(edit reader, Map.of_pairs([("area", exactly(:number, "85"))]))
  reader.end_statement()
  amount
}

fn exactly(kind: Kind, numeral: Str) -> Amount {
  Amount { kind, value: Fraction.read(numeral) else panic("that's a numeral") }
}

test "a number may have a unit or a percent sign" {
  expect value_of("12") == exactly(:number, "12")
  expect value_of("12.5%") == exactly(:percentage, "0.125")
  expect value_of(each("1500 VA", "1.5kVA", "0.0015 MVA")) == exactly(:power, "1500")
}

test "products come before sums, and each goes from left to right" {
  expect value_of("2 + 3 * 4") == exactly(:number, "14")
  expect value_of("(2 + 3) * 4") == exactly(:number, "20")
  expect value_of("10 - 3 - 2") == exactly(:number, "5")
  expect value_of("24 / 4 / 2") == exactly(:number, "3")
}

test "nothing is rounded along the way" {
  expect value_of("1 kVA / 3 * 3") == exactly(:power, "1000")
  expect value_of("1 VA - 5 VA + 6 VA") == exactly(:power, "2")
}

test "a result's kind follows from its operands" {
  expect value_of(each("12 * 100 VA", "125% * 960 VA", "960 VA / 80%")) == exactly(:power, "1200")
  expect value_of(each("50% * 50%", "50% / 2", "20% / 80%")) == exactly(:percentage, "0.25")
  expect value_of("3 kVA / 500 VA") == exactly(:number, "6")
}

test "kinds that make no sense together are refused" {
  expect problem_with(value_of, "1 kVA + 25%") == "1: can't work out a power + a percentage"
  expect problem_with(value_of, "1 kVA - 200") == "1: can't work out a power - a plain number"
  expect problem_with(value_of, "2 VA * 2 VA") == "1: can't work out a power * a power"
  expect problem_with(value_of, "1/2 kVA") == "1: can't work out a plain number / a power"
}

test "a constant stands for its value" {
  expect value_of("area * 30 VA") == exactly(:power, "2550")
  expect value_of("area-5") == exactly(:number, "80")
  expect problem_with(value_of, "areas") == "1: 'areas' isn't defined by a 'let' above this line"
  expect problem_with(value_of, "on A") == "1: expected a number, but found 'on'"
}

test "min and max choose among values of one kind" {
  expect value_of("max(5 kVA, 4500 VA, 0.0051 MVA)") == exactly(:power, "5100")
  expect value_of("min(35%, 100% / 4, 50%)") == exactly(:percentage, "0.25")
  expect problem_with(value_of, "min(1, 200 VA)") == "1: can't compare a power with a plain number"
  expect problem_with(value_of, "min(".repeat(101))
    == "1: this formula is nested more than 100 deep"
}

test "a comma is only refused between two digits" {
  expect problem_with(value_of, each("1,200 VA", "min(1,200 VA)", "max(2,3)"))
    == "1: a number can't have a comma in it: write 3000 or 0.8, and max(2, 3) with a space"
  expect value_of(each("max(2, 85)", "max(2,area)", "max(area,2)")) == exactly(:number, "85")
  expect value_of("max(2 VA,3 VA)") == exactly(:power, "3")
}

test "three digits after a point are refused just before VA, with two spellings that work" {
  expect problem_with(value_of, each("1.234 VA", "1.234VA", "0 * min(1.234 VA, 1 VA)"))
    == "1: '1.234 VA' could mean two things: write 1234 VA if the point separates thousands, "
      + "or 1.2340 VA if it's a decimal point"
  expect value_of(each("1234 VA", "1.234 kVA", "0.001234 MVA")) == exactly(:power, "1234")
  expect value_of(each("1.2340 VA", "1.234 * 1 VA")) == exactly(:power, "1.234")
}

test "the digits before such a point make no difference" {
  numeral = each(".500", "0.500", "12345.000")
  expect problem_with(value_of, "{numeral} VA")
    .starts_with("1: '{numeral} VA' could mean two things")
}

test "a malformed formula is refused" {
  expect problem_with(value_of, "1 VA / (2 - 2)") == "1: can't divide by zero"
  expect problem_with(value_of, "3 kW") == "1: 'kW' isn't a unit: use VA, kVA or MVA"
  expect problem_with(value_of, "3 mVA") == "1: 'mVA' isn't a unit: use VA, kVA or MVA"
  expect problem_with(value_of, "1.2.3") == "1: can't read '1.2.3' as a number"
  expect problem_with(value_of, "-3 VA") == "1: expected a number, but found '-3'"
  expect problem_with(value_of, "(1 + 2") == "1: expected ')', but found the end of the line"
}

test "a formula can't exhaust the stack or the memory" {
  expect value_of("(".repeat(100) + "1" + ")".repeat(100)) == exactly(:number, "1")
  expect problem_with(value_of, "(".repeat(101)) == "1: this formula is nested more than 100 deep"
  expect problem_with(value_of, "9" + " * 9".repeat(2_000))
    == "1: this has too many digits to be worked out exactly"
}
