// Fractions as a textbook has them, for claims about factors. None of this is compiled.

pub spec data Ratio { top: Int, bottom: Int }

pub spec fn one() -> Ratio { Ratio { top: 1, bottom: 1 } }

// Neither part is zero, so the fraction has a value and an inverse.
pub spec fn Ratio.is_proper(self) -> Bool { @top != 0 and @bottom != 0 }

pub spec fn Ratio.equals(self, other: Ratio) -> Bool { @top * other.bottom == other.top * @bottom }

pub spec fn Ratio.times(self, other: Ratio) -> Ratio {
  claim if @is_proper() and other.is_proper() { result.is_proper() }

  Ratio { top: @top * other.top, bottom: @bottom * other.bottom }
}

pub spec fn Ratio.inverse(self) -> Ratio { Ratio { top: @bottom, bottom: @top } }
