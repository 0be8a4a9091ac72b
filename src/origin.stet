// Where a number came from, so that a limit can tell its argument's ε from any other.
//
// A limit marks its argument, and the mark passes to whatever is computed from that. It can't see
// which marks the limits around it are using, so it runs its function once with each of two. An
// enclosing argument has only one of them, and shows up as a constant in the run with the other.

internal type Mark = first | second

// How a number stands to the arguments that have one mark.
internal type Role =
  | constant  // It wasn't computed from them.
  | varying   // It was computed from them and from ordinary constants.
  | mixed     // On the way, a varying number met a constant that isn't ordinary.

internal data Origin { first: Role = :constant, second: Role = :constant }

internal fn Origin.of_argument(mark: Mark) -> Origin {
  match mark {
    :first => Origin { first: :varying }
    :second => Origin { second: :varying }
  }
}

internal fn Origin.role(self, mark: Mark) -> Role {
  match mark {
    :first => @first
    :second => @second
  }
}

// The origin of a result, given that of each operand and whether its value is ordinary.
internal fn Origin.joined(
  self,
  is_ordinary: Bool,
  other: Origin,
  other_is_ordinary: Bool,
) -> Origin {
  Origin {
    first: joint_role(@first, is_ordinary, other.first, other_is_ordinary),
    second: joint_role(@second, is_ordinary, other.second, other_is_ordinary),
  }
}

table joint_role(mine: Role, is_ordinary: Bool, theirs: Role, other_is_ordinary: Bool) -> Role {
  :mixed    | _     | _         | _     => :mixed
  _         | _     | :mixed    | _     => :mixed
  :constant | _     | :constant | _     => :constant
  :constant | false | :varying  | _     => :mixed
  :varying  | _     | :constant | false => :mixed
  _         | _     | _         | _     => :varying
}
