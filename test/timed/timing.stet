// Runs a job with a limit on its time.

import infinitesimal { Problem }
import tasks

// No job that has this limit should take more than a tenth of it.
const quick_limit = 5s

// This is for jobs that should take under 10 seconds. The rest is for a slow or busy machine.
pub const long_limit = 30s

data Failed { job: Text, why: Text }

// Runs a job, which returns whether its answer is right.
pub fn confirm_soon(job: Str, is_right: fn() -> Bool fails Problem, limit: Duration = quick_limit) {
  limits = tasks.Limits { cpu: :total(limit) }
  passed = tasks.isolated(limits: limits, () => is_right()) catch tasks.StopReport(report) {
    fail Failed { job, why: "{report}" }
  }

  if not passed { fail Failed { job, why: "its answer is wrong" } }
}
