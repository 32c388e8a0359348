import tasks

const flats: Str = embed "../examples/flats.panels"
const office: Str = embed "../examples/office.panels"

fn outcome(input: [u8]) -> Text {
  interpret(input) catch mistake { describe(mistake, "f", input) }
}

test "any editor's line endings and byte-order mark are accepted" {
  saved = each("", "\u{feff}") + flats.replace("\n", each("\r\n", "\r"))
  expect interpret(saved) == interpret(flats)
}

test "lines are counted the same way, whatever ends them" {
  input = ["# one", "", "  three  ", ""].join(each("\n", "\r\n", "\r"))
  expect outcome(input)
    == "f:3: expected 'let', 'category', 'panel', 'supply' or 'breakers', but found 'three'\n  3 | three"
}

test "a comment can't hide a load behind a line separator" {
  input = "category c at 100%\npanel Main \{\n# oven\u{2028}load c 9 kVA on A\n}"
  expect interpret(input) fails Mistake { line: 3, .. }
}

test "a name is the same whether its accent is part of the letter or follows it" {
  (joined, apart) = ("K\u{fc}che", "Ku\u{308}che")
  written = each("\"{apart}\"", apart)
  expect interpret("panel {written} \{}\npanel {joined} \{}") fails Mistake {
    line: 2,
    message: "panel 'K\u{fc}che' is already defined, on line 1",
  }

  uses = "category {joined} at 50%\npanel Main \{ load {joined} 1 kVA on A }"
  expect interpret(uses.replace("load {joined}", "load {written}")) == interpret(uses)
}

// U+0958 is one of the few letters whose normal form is two characters.
test "a name needs no quotes for its accents or vowel signs" {
  name = each("रसोई", "ครัว", "\u{958}")
  expect interpret("panel {name} \{}") == interpret("panel \"{name}\" \{}")
}

test "a line that isn't UTF-8 is a mistake" {
  expect outcome(concat(["\n# K", [0xfc], "che"]))
    == "f:2: this line isn't UTF-8\n  2 | # K\u{fffd}che"
}

test "the offending line can't send codes to the terminal" {
  expect outcome("panel\t\u{1b}[8mX").ends_with("\n  1 | panel \u{fffd}[8mX")
}

test "an empty file has no line to show" {
  expect outcome("") == "f:1: this file describes no panels"
}

test "a panel with no loads is still reported" {
  expect interpret(`panel Spare {}`).lines() == [
    "Feeder to Spare, from the supply  VA       A  B  C  Total",
    "  ALL LOADS                       raw      0  0  0      0",
    "                                  reduced  0  0  0      0",
  ]
}

test "a comma in a number doesn't split it into two arguments" {
  size = each("min(4200, 3,000) * 30 VA", "11 kVA / max(0.7, 0,8)")
  expect interpret("category c at 100%\npanel Main \{\nload c {size} on A\n}") fails Mistake {
    line: 3,
    ..,
  }
}

// Changes one byte of a valid input, or truncates the input there.
fn damage(valid: Str, position: u16, new_byte: u8?) -> List<u8> {
  var input = copy valid.bytes
  index = Int(position) % input.size
  if new_byte is some(byte) { input[index] = byte } else { input.truncate(index) }
  input
}

test "damaged input neither hangs nor panics" (position: u16, new_byte: u8?) {
  input = damage(flats, position, new_byte)
  _ = tasks.isolated(
    limits: tasks.Limits { cpu: :total(1s), memory: 1 << 28 },
    () => outcome(input).size,
  )
}

test "damaged input neither hangs nor panics the schedule" (position: u16, new_byte: u8?) {
  input = damage(office, position, new_byte)
  _ = tasks.isolated(limits: tasks.Limits { cpu: :total(1s), memory: 1 << 28 }, () => {
    interpret_amps(input).text catch mistake { describe(mistake, "f", input) }
  })
}

test "no word is reserved for supplies, and the report compares no rating" {
  input = """
    let V = 120
    let A = 20
    supply supply at 208/120 V
    breakers 15 A
    category rating at 100%
    panel supply \{
      rating 15 A
      load rating V * A * 1 VA on A
    }
    """
  expect interpret(input).lines() == [
    "Feeder to supply, from the supply  VA           A  B  C  Total",
    "  rating                           raw      2,400  0  0  2,400",
    "                                   reduced  2,400  0  0  2,400",
    "  ALL LOADS                        raw      2,400  0  0  2,400",
    "                                   reduced  2,400  0  0  2,400",
  ]
}

test "once a file has a supply, a forgotten feed stops the report" {
  input = """
    supply Main at 400/230 V
    category heat at 100%
    panel Main \{
      load heat 2 kVA on A
    }
    panel Kitchen \{
      load heat 30 kVA on A B C
    }
    """
  expect outcome(input)
    == "f:6: panel 'Kitchen' has no supply, and no panel feeds it\n  6 | panel Kitchen \{"
}

test "a wrong or missing supply is only reported if there's no other mistake" {
  supply = each("supply Nowhere at 208/120 V", "supply Shed at 208/120 V")
  fault = each("load heat 1 VA on A", "feed Main", "feed Nowhere", "panel Shed \{}", "rating 0 A")
  input = "{supply}\npanel Shed \{}\npanel Main \{\n{fault}\n}"
  expect interpret(input) fails Mistake { line: 4, .. }
  expect interpret_amps(input) fails Mistake { line: 4, .. }
}
