// A helper for the tests that build a demand factor.
import ./fraction { Fraction }

pub fn percent(number: Int) -> Fraction {
  Fraction.whole(number).over(Fraction.whole(100)) else panic("100 isn't zero")
}
