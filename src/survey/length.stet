// An exact distance, in sheet widths: a fraction times a square root.
import big

spec fn have_no_common_factor(first: Int, second: Int) -> Bool {
  every factor: i128 {
    if factor > 1 { first % factor != 0 or second % factor != 0 }
  }
}

spec fn has_no_square_factor(number: Int) -> Bool {
  every root: Int {
    if root > 1 { number % (root * root) != 0 }
  }
}

pub type Length { numerator: i128, denominator: i128, radicand: Int }
  claim @numerator >= 0 and @denominator > 0 and @radicand > 0
  claim have_no_common_factor(@numerator, @denominator)
  claim has_no_square_factor(@radicand)

// Whether this is (top / bottom)√square. Both sides are squared, and multiplied out.
pub spec fn Length.is_exactly(self, top: Int, bottom: Int, square: Int) -> Bool {
  @numerator * @numerator * @radicand * bottom * bottom
    == top * top * square * @denominator * @denominator
}

// Returns (top / bottom)√square, in its simplest form.
pub fn Length.new(top: i128, bottom: i128, square: Int) -> Length {
  require top >= 0, bottom > 0, square > 0
  claim result.is_exactly(top, bottom, square)

  (whole, radicand) = split_root(square)
  (numerator, denominator) = lowest_terms(top * whole, bottom)
  Length { numerator, denominator, radicand }
}

// Writes √square as a whole number times a root, as √20 is 2√5.
fn split_root(square: Int) -> (Int, Int) {
  require square > 0
  claim result.0 > 0 and result.1 > 0 and result.0 * result.0 * result.1 == square
  claim has_no_square_factor(result.1)
  decreases square

  for root in 2..square.isqrt() + 1 {
    invariant every smaller in 2..root { square % (smaller * smaller) != 0 }

    if square % (root * root) == 0 {
      (whole, radicand) = split_root(square / (root * root))
      return (root * whole, radicand)
    }
  }

  (1, square)
}

// This is Euclid's algorithm, since `gcd` only takes 64 bits.
fn lowest_terms(top: i128, bottom: i128) -> (i128, i128) {
  require top >= 0, bottom > 0
  claim result.0 >= 0 and result.1 > 0 and result.0 * bottom == top * result.1
  claim have_no_common_factor(result.0, result.1)
  decreases bottom

  if top % bottom == 0 { return (top / bottom, 1) }
  (denominator, remainder) = lowest_terms(bottom, top % bottom)
  (top / bottom * denominator + remainder, denominator)
}

// The square of this length, times the squares of both denominators.
fn Length.scaled_square(self, other: Length) -> big.Integer {
  claim result.value()
    == @numerator * @numerator * @radicand * other.denominator * other.denominator

  scaled = big.Integer.from_i128(@numerator).mul(big.Integer.from_i128(other.denominator))
  scaled.mul(scaled).mul_int(@radicand)
}

pub spec fn Length.is_below(self, other: Length) -> Bool {
  @numerator * @numerator * @radicand * other.denominator * other.denominator
    < other.numerator * other.numerator * other.radicand * @denominator * @denominator
}

pub fn Length.is_shorter_than(self, other: Length) -> Bool {
  claim result == @is_below(other)

  @scaled_square(other).compare(other.scaled_square(self)) < 0
}

pub proof fn shorter_is_transitive(first: Length, second: Length, third: Length) {
  require first.is_below(second), second.is_below(third)
  claim first.is_below(third)

  fractions_are_ordered(
    first.numerator * first.numerator * first.radicand,
    first.denominator * first.denominator,
    second.numerator * second.numerator * second.radicand,
    second.denominator * second.denominator,
    third.numerator * third.numerator * third.radicand,
    third.denominator * third.denominator,
  )
}

// If a/b < c/d < e/f, then a/b < e/f.
proof fn fractions_are_ordered(a: Int, b: Int, c: Int, d: Int, e: Int, f: Int) {
  require b > 0, d > 0, f > 0, a * d < c * b, c * f < e * d
  claim a * f < e * b
}

pub Length is Shown {
  fn text(self) -> Text {
    match (@numerator, @denominator, @radicand) {
      (numerator, 1, 1) => "{numerator}"
      (numerator, denominator, 1) => "{numerator}/{denominator}"
      (1, 1, radicand) => "√{radicand}"
      (numerator, 1, radicand) => "{numerator}√{radicand}"
      (numerator, denominator, radicand) => "({numerator}/{denominator})√{radicand}"
    }
  }
}
