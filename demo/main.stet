// Four places where a program might reach for 0.000001 or a billion, and needn't.

import infinitesimal { Fraction, Number, limit }

data Route { name: Str, ferries: Int, minutes: Int, turns: Int }

// No saving in time makes up for a ferry, and turns only matter between routes that are as quick.
fn Route.cost(self) -> Number {
  Number(@ferries)
    .mul(Number.omega())
    .add(Number(@minutes))
    .add(Number(@turns).mul(Number.epsilon()))
}

fn break_ties() {
  var routes = [
    Route { name: "harbor", ferries: 1, minutes: 12, turns: 2 },
    Route { name: "old town", ferries: 0, minutes: 25, turns: 14 },
    Route { name: "highway", ferries: 0, minutes: 26, turns: 1 },
    Route { name: "ring road", ferries: 0, minutes: 25, turns: 3 },
  ]

  routes.sort_with((a, b) => a.cost().is_less(b.cost()))
  Console.print("Routes, best first")
  for route in routes { Console.print("  {route.name.pad_end(10)} {route.cost()}") }
}

fn state_strict_bounds() {
  lowest = Number.just_above(Fraction(0))
  Console.print("\nStrict bounds")
  for bound in [Fraction(1, 1_000_000_000_000), Fraction(0)] {
    is_empty = Number.just_below(bound).is_less(lowest)
    Console.print("  0 < x < {bound} has {if is_empty { "no solution" } else { "solutions" }}")
  }
}

fn take_limits() {
  slope = limit(:near(Fraction(4)), x => x.sqrt().sub(Number(2)).div(x.sub(Number(4))))
  gap = limit(:infinity, x => x.mul(x).add(x).sqrt().sub(x))
  Console.print("\nLimits")
  Console.print("  (√x - 2) / (x - 4) → {slope} as x → 4")
  Console.print("  √(x² + x) - x → {gap} as x → ∞")
}

fn run_out_of_terms() {
  tangent = Number(1).add(Number.epsilon().div(Number(2)))
  Console.print("\nHow does √(1 + ε) compare with {tangent}?")
  for count in [2, 3] {
    root = Number(1).add(Number.epsilon()).keeping(count).sqrt()
    Console.print("  with {count} terms it's {root}: {root.compare(tangent)}")
  }
}

fn main() {
  break_ties()
  state_strict_bounds()
  take_limits()
  run_out_of_terms()
}
