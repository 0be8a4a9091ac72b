// Checks the answers and the times of large calculations. test/timed.sh builds and runs this.
//
// Each subject has a file, and a new timing goes in the one for what makes it large. Some jobs are
// calculations that users have made. Others draw their numbers, and have to reach in good time the
// answer that a quick route gives, so that it doesn't matter much how a calculation is written.

import random
import ./fractions
import ./limits
import ./roots
import ./series
import ./strict_bounds
import ./tie_breakers

// To try other numbers, pass a seed.
fn main() {
  seed = (Env.args().first() else "1").to_u64() else panic("a seed is a whole number")
  var rng = random.new(seed)
  fractions.confirm(edit rng)
  roots.confirm()
  series.confirm()
  strict_bounds.confirm(edit rng)
  limits.confirm(edit rng)
  tie_breakers.confirm(edit rng)
}
