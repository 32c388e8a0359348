fn name_in(text: Str) -> Text {
  var reader = Reader(text)
  reader.name("panel")
}

fn on_first_line(message: Str) -> Mistake { Mistake { line: 1, message } }

test "blank lines and comments are skipped, and counted" {
  var reader = Reader("# heading\n\n  panel # trailing\n}\n# the end")
  expect reader.start_statement() and reader.line == 3
  expect reader.word() == "panel" and reader.is_at_statement_end()
  expect reader.start_statement() and reader.line == 4 and reader.eat("}")
  expect not reader.start_statement()
}

test "a statement doesn't go on to the next line" {
  var reader = Reader("load\non")
  expect reader.eat_keyword("load")
  expect reader.expect_keyword("on") fails Mistake {
    line: 1,
    message: "expected 'on', but found the end of the line",
  }
}

test "a keyword is a whole word" {
  var reader = Reader(each("loads", "load2", "load_", "loadé"))
  expect not reader.eat_keyword("load")
}

test "a name is bare or in quotes" {
  expect name_in("LP-2.1\{") == "LP-2.1"
  expect name_in("Küche 2") == "Küche"
  expect name_in(`"Plant room #2" x`) == "Plant room #2"
}

test "a name that couldn't be read in a report is refused" {
  expect name_in("\"Plant\nroom\"") fails Mistake { message: "this name has no closing quote", .. }
  expect name_in(`" "`) fails Mistake { message: "a name can't be blank", .. }
  expect name_in("\"a\u{1b}b\"") fails Mistake {
    message: "a name can't have a control character in it",
    ..,
  }
}

test "a mistake says what was found, even if it's invisible" {
  var reader = Reader("\u{a0}")
  expect reader.unexpected("a size")
    == on_first_line("expected a size, but found the character U+00A0")
  reader = Reader(" ; x")
  expect reader.unexpected("a size") == on_first_line("expected a size, but found ';'")
  reader = Reader("LP-1 x")
  expect reader.unexpected("a size") == on_first_line("expected a size, but found 'LP-1'")
}
