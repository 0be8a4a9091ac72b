// Why a calculation was refused.
pub type Problem =
  | division_by_zero
  | undecided  // The answer depends on terms that aren't known. Keeping more of them may help.
  | infinite   // An infinitely large number has no ordinary part.

pub Problem is Shown {
  fn text(self) -> LogLine {
    match self {
      :division_by_zero => "division by zero"
      :undecided => "undecided, since the answer depends on terms that aren't known"
      :infinite => "an infinitely large number has no ordinary part"
    }
  }
}
