import tasks
import ./main { flats, office }
import ./messages { outcome }
import ./source { Mistake }

test "a panel with no loads is still reported" {
  expect interpret(`panel Spare {}`).text.lines() == [
    "Feeder to Spare, from the supply  VA       A  B  C  Total",
    "  ALL LOADS                       raw      0  0  0      0",
    "                                  reduced  0  0  0      0",
  ]
}

test "a comma in a number doesn't split it into two arguments" {
  size = each("min(4200, 3,000) * 30 VA", "11 kVA / max(0.7, 0,8)")
  expect interpret("category c at 100%\npanel Main \{\nload c {size} on A\n}") fails Mistake {
    line: 3,
    ..,
  }
}

// Changes one byte of a valid input, or truncates the input there.
fn damage(valid: Str, position: u16, new_byte: u8?) -> List<u8> {
  var input = copy valid.bytes
  index = Int(position) % input.size
  if new_byte is some(byte) { input[index] = byte } else { input.truncate(index) }
  input
}

test "damaged input neither hangs nor panics" (position: u16, new_byte: u8?) {
  input = damage(each(flats, office), position, new_byte)
  view = each(View.all)
  _ = tasks.isolated(
    limits: tasks.Limits { cpu: :total(1s), memory: 1 << 28 },
    () => outcome(input, view).size,
  )
}

test "no word is reserved for supplies, and the report compares no rating" {
  input = """
    let V = 120
    let A = 20
    supply supply at 208/120 V
    breakers 15 A
    category rating at 100%
    panel supply \{
      rating 15 A
      load rating V * A * 1 VA on A
    }
    """
  expect interpret(input).text.lines() == [
    "Feeder to supply, from the supply  VA           A  B  C  Total",
    "  rating                           raw      2,400  0  0  2,400",
    "                                   reduced  2,400  0  0  2,400",
    "  ALL LOADS                        raw      2,400  0  0  2,400",
    "                                   reduced  2,400  0  0  2,400",
  ]
}

test "once a file has a supply, a forgotten feed stops the report" {
  input = """
    supply Main at 400/230 V
    category heat at 100%
    panel Main \{
      load heat 2 kVA on A
    }
    panel Kitchen \{
      load heat 30 kVA on A B C
    }
    """
  expect outcome(input)
    == "f:6: panel 'Kitchen' has no supply, and no panel feeds it\n  6 | panel Kitchen \{"
}

test "a wrong or missing supply is only reported if there's no other mistake" {
  supply = each("supply Nowhere at 208/120 V", "supply Shed at 208/120 V")
  fault = each("load heat 1 VA on A", "feed Main", "feed Nowhere", "panel Shed \{}", "rating 0 A")
  input = "{supply}\npanel Shed \{}\npanel Main \{\n{fault}\n}"
  expect interpret(input, each(View.all)) fails Mistake { line: 4, .. }
}
