// An exact share of a sheet's side. It needn't be in lowest terms until it's printed.
pub data Fraction { numerator: Int, denominator: Int }
  where 0 <= numerator <= denominator, denominator > 0

pub Fraction is Shown {
  fn text(self) -> Text {
    common = @numerator.gcd(@denominator)
    if common == @denominator { return "{@numerator / common}" }
    "{@numerator / common}/{@denominator / common}"
  }
}

pub spec fn Fraction.equals(self, other: Fraction) -> Bool {
  @numerator * other.denominator == other.numerator * @denominator
}

pub fn Fraction.is_inside(self) -> Bool { 0 < @numerator < @denominator }

// One minus this fraction.
pub fn Fraction.complement(self) -> Fraction {
  Fraction { numerator: @denominator - @numerator, denominator: @denominator }
}

expect "{Fraction { numerator: 6, denominator: 8 }}" == "3/4"
expect "{Fraction { numerator: 0, denominator: 8 }}" == "0"
expect "{Fraction { numerator: 0, denominator: 8 }.complement()}" == "1"
