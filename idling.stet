// When it's worth waiting for more of the same kind before a switch.
import ./plan { Plan }
import ./routes { Routes, Span }

// The time since the run's last job, which took `last_work`.
pub data Lull { since: Moment, last_work: Span }

// Returns when to stop idling, or none if the machine should switch now. The plan's first job is of
// another kind than the machine's, and the time now is the plan's `free_at`.
pub fn idle_until(routes: Routes, plan: Plan, lull: Lull, max_idle: Span) -> Moment? {
  claim if result is some(until) { plan.free_at < until <= lull.since + max_idle }
  claim if result is some(until) {
    every i, job in plan.jobs {
      until - plan.free_at <= job.latest_start - plan.start_of(routes, i)
    }
  }

  // If more of the same is already waiting, then the search has found no time for it.
  if plan.jobs.any(job => job.kind == plan.kind) { return none }

  // An arrival could save one trip away and back, so it can't pay to wait for longer than that.
  next_kind = plan.jobs[0].kind
  patience = match routes.between(next_kind, plan.kind) {
    some(back) => min(max_idle, routes.time(plan.kind, next_kind) + back.time)
    none => max_idle
  }

  // An arrival is no use without time to work on it, and the last job is the best guess at that.
  now = plan.free_at
  until = min(lull.since + patience, now + (plan.least_slack(routes) - lull.last_work))
  if until > now { until } else { none }
}
