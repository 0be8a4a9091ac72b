// Checks that long coefficients don't turn a moment's work into minutes.

import infinitesimal { Fraction, Number, Problem }
import tasks

// No job here should take more than a tenth of this.
const cpu_limit = 5s

data Failed { job: Text, why: Text }

// Runs a job, which returns whether its answer is right.
fn confirm_soon(job: Str, is_right: fn() -> Bool fails Problem) {
  limits = tasks.Limits { cpu: :total(cpu_limit) }
  passed = tasks.isolated(limits: limits, () => is_right()) catch tasks.StopReport(report) {
    fail Failed { job, why: "{report}" }
  }

  if not passed { fail Failed { job, why: "its answer is wrong" } }
}

fn main() {
  confirm_soon("20 years of daily interest", () => {
    rate = Number(10_001, 10_000)
    var balance = Number(1)
    for _ in 0..7_300 { balance = balance.mul(rate) }
    balance.compare(rate.powi(7_300)) is :equal
  })
}
