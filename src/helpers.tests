// Helpers that the tests of several modules share.
import ./fraction { Fraction }
import ./source { Mistake }

pub fn percent(number: Int) -> Fraction {
  Fraction.whole(number).over(Fraction.whole(100)) else panic("100 isn't zero")
}

// Gives the input to one stage of the program, and returns none if it's accepted.
pub fn mistake_in<Input, Result>(
  stage: fn(Input) -> Result fails Mistake,
  input: Input,
) -> Mistake? {
  _ = stage(input) catch mistake { return mistake }
  none
}

// The same, written as "LINE: MESSAGE" or "none".
pub fn problem_with<Input, Result>(stage: fn(Input) -> Result fails Mistake, input: Input) -> Text {
  mistake = mistake_in(stage, input) else return "none"
  "{mistake.line}: {mistake.message}"
}
