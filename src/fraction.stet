// An exact share of a sheet's side. It needn't be in lowest terms until it's printed.
pub data Fraction { numerator: Int, denominator: Int }
  where 0 <= numerator <= denominator, denominator > 0

pub Fraction is Shown {
  fn text(self) -> Text {
    common = @numerator.gcd(@denominator)
    if common == @denominator { return "{@numerator / common}" }
    "{@numerator / common}/{@denominator / common}"
  }
}

pub spec fn Fraction.equals(self, other: Fraction) -> Bool {
  @numerator * other.denominator == other.numerator * @denominator
}

pub fn Fraction.is_inside(self) -> Bool { 0 < @numerator < @denominator }

pub fn Fraction.to_float(self) -> F64 { F64(@numerator) / F64(@denominator) }

// One minus this fraction.
pub fn Fraction.complement(self) -> Fraction {
  Fraction { numerator: @denominator - @numerator, denominator: @denominator }
}

// The numerator of the equal fraction that has this denominator, if that's a whole number.
pub fn Fraction.numerator_over(self, denominator: Int) -> Int? {
  require denominator > 0
  claim every numerator in 0..=denominator {
    (result == numerator) == (numerator * @denominator == @numerator * denominator)
  }

  product = i128(@numerator) * i128(denominator)
  if product % @denominator == 0 { Int(product / @denominator) } else { none }
}

expect Fraction { numerator: 6, denominator: 8 }.numerator_over(12) == 9
expect Fraction { numerator: 6, denominator: 8 }.numerator_over(10) is none
expect "{Fraction { numerator: 6, denominator: 8 }}" == "3/4"
expect "{Fraction { numerator: 0, denominator: 8 }}" == "0"
expect "{Fraction { numerator: 0, denominator: 8 }.complement()}" == "1"
