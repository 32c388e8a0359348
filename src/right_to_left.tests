import ./interpreter { View, interpret }

// Parts of names, from the scripts and the kinds of character that a layout could get wrong.
table Piece    | text: Str          | columns: Int | is_right_to_left: Bool {
  latin        | "x"                | 1            | false
  digit        | "7"                | 1            | false
  spaced       | " -"               | 2            | false
  cyrillic     | "\u{449}"          | 1            | false
  wide         | "\u{53a8}"         | 2            | false
  accented     | "q\u{301}"         | 1            | false
  emoji        | "\u{2764}\u{fe0f}" | 2            | false
  arabic_digit | "\u{663}"          | 1            | false
  hebrew       | "\u{5d0}"          | 1            | true
  pointed      | "\u{5d1}\u{5b8}"   | 1            | true
  arabic       | "\u{644}"          | 1            | true
  arabic_form  | "\u{fedd}"         | 1            | true
  thaana       | "\u{780}"          | 1            | true
  adlam        | "\u{1e900}"        | 1            | true
}

data Name { first: Piece, rest: List<Piece> }

fn Name.pieces(self) -> List<Piece> { [@first] + @rest }

fn Name.written(self) -> Text { @pieces().map(piece => Text(piece.text)).join("") }

// A name that's as wide, made of a symbol that's nowhere else in the output.
fn Name.stand_in(self, symbol: Str) -> Text { symbol.repeat(@pieces().sum(piece => piece.columns)) }

fn Name.printed(self) -> Text {
  if @pieces().any(piece => piece.is_right_to_left) {
    "\u{200e}{@written()}\u{200e}"
  } else {
    @written()
  }
}

// Both reports and the schedule, of a building that has a name in each place that can have one.
fn all_output(upper: Str, lower: Str, category: Str) -> Text {
  input = """
    supply "{upper}" at 400/230 V
    category "{category}" at 50%
    panel "{upper}" \{
      panel "{lower}" \{ load "{category}" 12 kVA on A C }
    }
    """
  View.all.map(view => interpret(input, view).text).join("")
}

test "a name in any script moves no column, and has marks just if it has a right-to-left letter" (
  upper: Name,
  lower: Name,
  category: Name,
) {
  if upper.written() == lower.written() { return }

  plain = all_output(upper.stand_in("@"), lower.stand_in("$"), category.stand_in("&"))
  expect all_output(upper.written(), lower.written(), category.written())
    == plain
      .replace(upper.stand_in("@"), upper.printed())
      .replace(lower.stand_in("$"), lower.printed())
      .replace(category.stand_in("&"), category.printed())
}

// The scripts whose letters have the direction R or AL in Unicode 17.
const right_to_left_scripts = """
  Adlm Arab Armi Avst Chrs Cprt Elym Gara Hatr Hebr Hung Khar Lydi Mand Mani Mend Merc Mero Narb
  Nbat Nkoo Orkh Ougr Palm Phli Phlp Phnx Prti Rohg Samr Sarb Sidt Sogd Sogo Syrc Thaa Yezi
  """

test "the right-to-left letters are those of the right-to-left scripts" {
  tatweel = '\u{640}'  // Several of those scripts share it, so it has none of its own.
  for code in 0..=0x10ffff {
    char = Char.of(u32(code)) else continue
    expect is_right_to_left_letter(char)
      == (unicode.is_letter(char)
        and (char == tatweel or right_to_left_scripts.contains(unicode.script(char).label)))
  }
}
