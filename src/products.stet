// Multiplying.

part of number

pub fn Number.mul(self, other: Number) -> Number {
  horizon = other.scale(@horizon).nearer(@scale(other.horizon))
  var product = Number.blank(horizon, @joint_choice(other))
  var pending = ProductQueue()
  for term in @known { pending.add(term, other.known) }
  while pending.pop(product.horizon) is some(term) { product.append(term) }
  product
}

// Returns where knowledge ends once the terms beyond a horizon are multiplied by this number.
fn Number.scale(self, horizon: Horizon) -> Horizon {
  if @known.first() is some(leading) { return horizon.shifted(leading.exponent) }
  match @horizon {
    :at(end) => horizon.shifted(end)
    :endless => :endless  // Zero times anything is exactly zero.
  }
}
