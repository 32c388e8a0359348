import ./interpreter { interpret }
import ./main { flats }
import ./messages { outcome }

test "any editor's line endings and byte-order mark are accepted" {
  saved = each("", "\u{feff}") + flats.replace("\n", each("\r\n", "\r"))
  expect interpret(saved) == interpret(flats)
}

test "a comment can't hide a load behind a line separator" {
  input = "category c at 100%\npanel Main \{\n# oven\u{2028}load c 9 kVA on A\n}"
  expect interpret(input) fails Mistake { line: 3, .. }
}

test "a name is the same whether its accent is part of the letter or follows it" {
  (joined, apart) = ("K\u{fc}che", "Ku\u{308}che")
  written = each("\"{apart}\"", apart)
  expect interpret("panel {written} \{}\npanel {joined} \{}") fails Mistake {
    line: 2,
    message: "panel 'K\u{fc}che' is already defined, on line 1",
  }

  uses = "category {joined} at 50%\npanel Main \{ load {joined} 1 kVA on A }"
  expect interpret(uses.replace("load {joined}", "load {written}")) == interpret(uses)
}

// U+0958 is one of the few letters whose normal form is two characters.
test "a name needs no quotes for its accents or vowel signs" {
  name = each("रसोई", "ครัว", "\u{958}")
  expect interpret("panel {name} \{}") == interpret("panel \"{name}\" \{}")
}

test "a line that isn't UTF-8 is a mistake" {
  expect outcome(concat(["\n# K", [0xfc], "che"]))
    == "f:2: this line isn't UTF-8\n  2 | # K\u{fffd}che"
}
