// Why a calculation was refused.
pub type Problem =
  | division_by_zero
  | undecided     // The answer depends on terms that aren't known. Keeping more of them may help.
  | infinite      // An infinitely large number has no ordinary part.
  | not_real      // An even root of a negative number, or the logarithm of one or of 0.
  | irrational    // A coefficient wouldn't be a fraction, as in the square root of 2, or sin 1.
  | too_large     // A coefficient would have more than 2^56 bits.
  | sides_differ  // The limit from above isn't the limit from below.
  | not_ordinary  // A limit's function has a constant that's inexact, or has a power of ε in it.
  | no_series     // No power of ε bounds the result, as with exp(1/ε).

pub Problem is Shown {
  fn text(self) -> LogLine {
    match self {
      :division_by_zero => "division by zero"
      :undecided => "undecided, since the answer depends on terms that aren't known"
      :infinite => "an infinitely large number has no ordinary part"
      :not_real => "the result isn't a real number"
      :irrational => "the result needs a coefficient that isn't a fraction, so it can't be exact"
      :too_large => "the power is too large for any memory"
      :sides_differ => "the limits from above and from below differ"
      :not_ordinary => "a limit's constants have to be ordinary numbers"
      :no_series => "the result can't be written in powers of ε"
    }
  }
}
