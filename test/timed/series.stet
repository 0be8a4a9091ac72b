// Long Taylor series.

import infinitesimal { Number }
import ./timing { confirm_soon }

pub fn confirm() {
  count = 200
  x = Number.epsilon().add(Number.epsilon().powi(2)).keeping(count)
  confirm_soon("exp", () => x.exp().terms().size == count)
  confirm_soon("ln", () => Number(1).add(x).ln().terms().size == count)
  confirm_soon("sin", () => x.sin().terms().size == count)
  confirm_soon("cos", () => x.cos().terms().size == count)
  confirm_soon("tan", () => x.tan().terms().size == count)
  confirm_soon("atan", () => x.atan().terms().size == count)
}
