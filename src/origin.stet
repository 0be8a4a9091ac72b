// Where a number came from, so that a limit can tell its argument's ε from any other.
//
// A limit marks its argument, and the mark passes to whatever is computed from that. To that limit:
// - A *constant* is a number that wasn't computed from the argument. It's a *bad constant* unless
//   it's *ordinary*, which means exactly a fraction.
// - A number is *varying* if it was computed from the argument and from ordinary constants alone.
// - It's *mixed* if a varying number met a bad constant on the way, even if their terms cancelled.
// - It's *tainted* if it's mixed or a bad constant, and the limit then fails with :not_ordinary.
//
// A limit can't see which marks the limits around it are using, so it runs its function once with
// each of two. An enclosing argument has only one of them, and shows up as a constant in the run
// with the other.

part of number

internal type Mark = first | second

// How a number stands to the arguments that have one mark.
type Role = constant | varying | mixed

data Origin { first: Role = :constant, second: Role = :constant }

fn Origin.of_argument(mark: Mark) -> Origin {
  match mark {
    :first => Origin { first: :varying }
    :second => Origin { second: :varying }
  }
}

fn Origin.role(self, mark: Mark) -> Role {
  match mark {
    :first => @first
    :second => @second
  }
}

// Returns this number as the argument of a limit's function.
internal fn Number.marked(self, mark: Mark) -> Number {
  claim result.series() == @series() and result.end() == @end()
  claim result.chosen_terms == @chosen_terms
  claim every each: Mark {
    result.origin.role(each) == if each == mark { :varying } else { :constant }
  }

  Number { ..self, origin: Origin.of_argument(mark) }
}

// Whether the number is tainted, to a limit whose argument has this mark.
internal fn Number.is_tainted(self, mark: Mark) -> Bool {
  claim result == (@origin.role(mark) is :mixed or @is_bad_constant(mark))

  match @origin.role(mark) {
    :constant => not @is_ordinary()
    :varying => false
    :mixed => true
  }
}

// Whether the number is exactly a fraction, however it was made.
fn Number.is_ordinary(self) -> Bool {
  claim result == @is_a_fraction() by { only_a_fraction_has_no_other_exponent(self) }

  @is_exact() and @known.all(term => term.exponent.is_zero())
}

// The origin that a result inherits from its two operands.
fn Number.joint_origin(self, other: Number) -> Origin {
  claim stems_from(result, self, other)

  // Outside a limit nothing is marked, so there's no need to look at the terms.
  if @origin == Origin {} and other.origin == Origin {} { return @origin }
  (is_ordinary, other_is_ordinary) = (@is_ordinary(), other.is_ordinary())
  Origin {
    first: joint_role(@origin.first, is_ordinary, other.origin.first, other_is_ordinary),
    second: joint_role(@origin.second, is_ordinary, other.origin.second, other_is_ordinary),
  }
}

table joint_role(mine: Role, is_ordinary: Bool, theirs: Role, other_is_ordinary: Bool) -> Role {
  :mixed    | _     | _         | _     => :mixed
  _         | _     | :mixed    | _     => :mixed
  :constant | _     | :constant | _     => :constant
  :constant | false | :varying  | _     => :mixed
  :varying  | _     | :constant | false => :mixed
  _         | _     | _         | _     => :varying
}

// The rest of this file gives the same words to claims. Keep it apart from the code that it judges.

// Whether the number is ordinary: it's exact, and has no term but that in ε^0.
spec fn Number.is_a_fraction(self) -> Bool {
  @is_exactly(Series.constant(@series().at(Ratio.zero())))
}

spec fn Number.is_bad_constant(self, mark: Mark) -> Bool {
  @origin.role(mark) is :constant and not @is_a_fraction()
}

// Whether this is the right origin for a result of the two operands. It's a constant only if both
// are. Otherwise it's mixed exactly when either of them is, or is a bad constant.
spec fn stems_from(origin: Origin, a: Number, b: Number) -> Bool {
  every mark: Mark {
    if a.origin.role(mark) is :constant and b.origin.role(mark) is :constant {
      origin.role(mark) is :constant
    } else if a.origin.role(mark) is :mixed
        or b.origin.role(mark) is :mixed
        or a.is_bad_constant(mark)
        or b.is_bad_constant(mark) {
      origin.role(mark) is :mixed
    } else {
      origin.role(mark) is :varying
    }
  }
}

proof fn only_a_fraction_has_no_other_exponent(number: Number) {
  claim (number.series() == Series.constant(number.series().at(Ratio.zero())))
    == every term in number.known { term.exponent.p() == 0 }

  split_first(number.known)
  if not number.known.is_empty() { split_first(number.known[1..]) }
  described_terms_are_exact(number, number.series(), Ratio.zero())
}

// A number's origin doesn't change when it meets one of the same origin, or a plain fraction.
proof fn keeps_origin(joint: Number, a: Number, b: Number) {
  require stems_from(joint.origin, a, b)
  require a.origin == b.origin or (a.origin == Origin {} and a.is_a_fraction())
  claim joint.origin == b.origin
}
