// Places on real paper, as distances from a sheet's left or bottom.
import ./fraction { Fraction }

// A sheet's side, in millimeters.
pub type Width = Int where 1 <= it <= largest_width
pub const largest_width = 1000

// Some whole millimeters, and a part of the next one.
pub type Distance { whole: Int, part: Fraction }
  claim @whole >= 0 and @part.numerator < @part.denominator

// The distance in millimeters, times its part's denominator.
spec fn Distance.scaled(self) -> Int { @whole * @part.denominator + @part.numerator }

pub fn Distance.new(place: Fraction, width: Width) -> Distance {
  claim never panics
  claim result.scaled() * place.denominator == place.numerator * width * result.part.denominator

  // A place that's clear of the corners is never put on one, or off the paper.
  claim place.is_inside() == (0 < result.scaled() < width * result.part.denominator)

  product = i128(place.numerator) * width
  Distance {
    whole: Int(product / place.denominator),
    part: Fraction { numerator: Int(product % place.denominator), denominator: place.denominator },
  }
}

// Where a seam reverses an edge, the two marks meet when it's taped: they add up to the width.
pub proof fn reversed_marks_meet(place: Fraction, width: Width) {
  spec first = Distance.new(place, width)
  spec second = Distance.new(place.complement(), width)
  claim first.scaled() * second.part.denominator + second.scaled() * first.part.denominator
    == width * first.part.denominator * second.part.denominator
}

// Nothing is rounded, so a distance that falls between two tenths keeps its fraction: 66 2/3 mm.
pub Distance is Shown {
  fn text(self) -> Text {
    match @part.numerator_over(10) {
      some(0) => "{@whole} mm"
      some(tenths) => "{@whole}.{tenths} mm"
      none if @whole == 0 => "{@part} mm"
      none => "{@whole} {@part} mm"
    }
  }
}
