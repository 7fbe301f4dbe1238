// When it's worth waiting for more of the same kind before a switch.
import ./gaps { Gaps }
import ./plan { Plan }
import ./routes { Routes, Span }

// The time since the run's last job, which took `last_work`.
pub data Lull { since: Moment, last_work: Span }

// Returns when to stop idling, or none if the machine should switch now. The plan's first job is of
// another kind than the machine's, and the time now is the plan's `free_at`.
pub fn idle_until(routes: Routes, plan: Plan, lull: Lull, max_idle: Span) -> Moment? {
  claim if result is some(until) { plan.free_at < until <= lull.since + max_idle }
  claim if result is some(until) {
    plan.stops.have_room(plan.free_at, until - plan.free_at) and every i, job in plan.jobs {
      Plan { ..plan, free_at: until }.start_of(routes, i) <= job.latest_start
    }
  }

  // If more of the same is already waiting, then the search has found no time for it.
  if plan.jobs.any(job => job.kind == plan.kind) { return none }

  // An arrival could save one trip away and back, so it can't pay to wait for longer than that.
  next_kind = plan.jobs[0].kind
  patience = match routes.between(next_kind, plan.kind) {
    some(back) => min(max_idle, routes.time(plan.kind, next_kind) + back.time)
    none => max_idle
  }

  // An arrival is no use without time to work on it, and the last job is the best guess at that.
  now = plan.free_at
  var until = min(lull.since + patience, now + try time_to_spare(routes, plan, lull.last_work))
  if plan.stops.left_at(now).first() is some(stop) { until = min(until, stop.begin) }
  if until <= now or is_last_instant(routes, plan, until, lull.last_work) { return none }

  if not Plan { ..plan, free_at: until }.is_punctual(routes) { panic("an idle broke a promise") }
  until
}

// Returns for how much running time that much work could be put off, and still be done ahead of the
// plan with everyone on time. It's negative or none if that can't be done at all.
fn time_to_spare(routes: Routes, plan: Plan, work: Span) -> Duration? {
  gaps = Gaps.of(plan)
  now = plan.free_at.micros()
  var latest_end = Int.max_value()
  for i, job in reverse plan.jobs {
    limit = min(gaps.deadline(job.latest_start.micros()), latest_end - job.work.micros())
    switching = routes.time(plan.kind_after(i), job.kind)
    latest_end = gaps.last_fit(limit, job.work.micros()) - switching.micros()
    if latest_end < now { return none }
  }

  (gaps.last_fit(latest_end - work.micros(), work.micros()) - now) * 1us
}

// Returns whether an idle until then, and that much work, would leave a job of 0s to start in the
// last microsecond before a stop. A caller whose clock is any coarser could never keep that time.
fn is_last_instant(routes: Routes, plan: Plan, until: Moment, work: Span) -> Bool {
  put_off = Plan { ..plan, free_at: plan.stops.first_fit(until, work) + work }
  put_off.starts(routes).any(start => plan.stops.first_fit(start + 1us, 0s) > start + 1us)
}
